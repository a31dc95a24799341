// A slow, plain audit, which reads only the cells and the entries.
import ./network { Link, Network }
import ./radio { Signal }
import ./sketch { names }

fn signals_of_neighbor(network: Network, cell: Str, other: Str) -> List<Signal> {
  var signals = List<Signal>()
  for link, listed in network.entries {
    if link.from == cell and link.to == other {
      signals.push(listed)
    } else if link.from != other or link.to != cell {
      continue
    }

    if network.cells.get(other) is some(found) { signals.push(found.signal) }
  }

  signals
}

// Returns each cell, two cells that it can't tell apart, and their signal. One of the two may be
// the cell itself, which makes it a collision.
pub fn mix_ups(network: Network) -> Set<(Text, Text, Text, Signal)> {
  var found = Set<(Text, Text, Text, Signal)>()
  for id in names {
    for a in names {
      for signal in signals_of_neighbor(network, id, a) {
        if signal == network.cells.get(id)?.signal { found.add((id, id, a, signal)) }
        for b in names {
          if a != b and signals_of_neighbor(network, id, b).has(signal) {
            found.add((id, a, b, signal))
          }
        }
      }
    }
  }

  found
}
