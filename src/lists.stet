// Repairs neighbor lists, without changing any cell's signal.
import ./audit
import ./network { CellId, Link, Network }
import ./promises { is_safe_change }
import ./radio { Signal }

// Returns the outdated and missing entries that can be made right without a clash, once all of them
// are. The cells in `movable` are expected to get out of any clash, so they're in nobody's way.
pub fn possible_repairs(network: Network, movable: Set<CellId> = Set()) -> List<Link> {
  missing = audit.one_way_links(network).map(link => link.reversed())
  wanted =
    (audit.outdated_entries(network) + missing).filter(link => not network.is_list_fixed(link.from))

  var contested = Map<CellId, Set<Signal>>()
  for link in wanted {
    if not contested.has(link.from) {
      contested[link.from] = contested_signals(network, link.from, movable)
    }
  }

  wanted.filter(
    link => movable.has(link.to) or not contested[link.from].has(network.cells[link.to].signal)
  )
}

// Returns the signals that would be in a clash in this cell's list, however it was repaired.
fn contested_signals(network: Network, cell: CellId, movable: Set<CellId>) -> Set<Signal> {
  holders = lasting_holders(network, cell, movable)
  var pending = holders.filter((_, ids) => ids.size > 1).keys(), contested = Set<Signal>()

  // The entry for a cell with a contested signal stays, so the signal that it gives is contested
  // too.
  while pending.pop() is some(signal) {
    if contested.add(signal) and holders.get(signal) is some(ids) {
      pending.append(ids.keys().filter_map(id => network.entries.get(Link { from: cell, to: id })))
    }
  }

  contested
}

// Groups a cell and its neighbors by the signals that they keep. An unknown cell has its entry's.
fn lasting_holders(
  network: Network,
  cell: CellId,
  movable: Set<CellId>,
) -> Map<Signal, Set<CellId>> {
  var holders = Map<Signal, Set<CellId>>()
  for id in network.neighbors(cell) + [cell] {
    if not movable.has(id) {
      signal = network.signal(id) else network.entries[Link { from: cell, to: id }]
      holders.get_or_insert(signal, Set()).add(id)
    }
  }

  holders
}

// Makes each of these entries give what its cell broadcasts, unless its list is fixed.
pub fn write_entries(edit network: Network, links: [Link]) {
  claim identical(network.cells, old network.cells)
  claim every link: Link {
    network.entries.get(link)
      == if links.has(link) and not network.is_list_fixed(link.from) {
        network.signal(link.to)
      } else {
        (old network).entries.get(link)
      }
  }

  for link in links {
    if not network.is_list_fixed(link.from) {
      network.put_entry(link, network.cells[link.to].signal)
    }
  }
}

// Removes the entries for cells that are in no export, from every list that isn't fixed.
pub fn remove_unknown(edit network: Network) {
  claim is_safe_change(old network, network)
  claim identical(network.cells, old network.cells)
  claim every link: Link {
    if network.cells.has(link.to) or network.is_list_fixed(link.from) {
      network.entries.get(link) == (old network).entries.get(link)
    } else {
      not network.entries.has(link)
    }
  }

  unknown = audit.unknown_entries(network)
  for done, link in unknown {
    invariant every other: Link {
      if unknown[..done].has(other) and not network.is_list_fixed(other.from) {
        not network.entries.has(other)
      } else {
        network.entries.get(other) == (old network).entries.get(other)
      }
    }

    if not network.is_list_fixed(link.from) { network.remove_entry(link) }
  }
}
