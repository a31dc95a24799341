// Repairs neighbor lists, without changing any cell's signal.
import ./audit
import ./clashes { knows_by }
import ./network { CellId, Link, Network }
import ./promises { is_safe_change }
import ./radio { Signal }

// Brings every list that isn't fixed up to date, and gives each one-way link its way back.
pub fn mend(edit network: Network) {
  claim is_mended(old network, network)
  claim is_safe_change(old network, network) by { mending_is_safe(old network, network) }

  missing = audit.one_way_links(network).map(link => link.reversed())
  write_entries(edit network, audit.outdated_entries(network) + missing)
}

spec fn is_mended(before: Network, after: Network) -> Bool {
  identical(after.cells, before.cells) and every link: Link {
    if is_mendable(before, link) {
      after.entries.get(link) == before.signal(link.to)
    } else {
      after.entries.get(link) == before.entries.get(link)
    }
  }
}

proof fn mending_is_safe(before: Network, after: Network) {
  require is_mended(before, after)
  claim is_safe_change(before, after)

  // A mended entry only says what its cell could already hear.
  prove every cell: CellId, other: CellId, signal: Signal {
    if knows_by(after, cell, other, signal) { knows_by(before, cell, other, signal) }
  }
}

spec fn is_mendable(network: Network, link: Link) -> Bool {
  network.cells.has(link.from)
    and network.cells.has(link.to)
    and network.are_neighbors(link.from, link.to)
    and not network.is_list_fixed(link.from)
}

// Makes each of these entries give what its cell broadcasts, unless its list is fixed.
pub fn write_entries(edit network: Network, links: [Link]) {
  claim identical(network.cells, old network.cells)
  claim every link: Link {
    network.entries.get(link)
      == if links.has(link) and not network.is_list_fixed(link.from) {
        network.signal(link.to)
      } else {
        (old network).entries.get(link)
      }
  }

  for link in links {
    if not network.is_list_fixed(link.from) {
      network.put_entry(link, network.cells[link.to].signal)
    }
  }
}

// Removes the entries for cells that are in no export, from every list that isn't fixed.
pub fn remove_unknown(edit network: Network) {
  claim is_safe_change(old network, network)
  claim identical(network.cells, old network.cells)
  claim every link: Link {
    if network.cells.has(link.to) or network.is_list_fixed(link.from) {
      network.entries.get(link) == (old network).entries.get(link)
    } else {
      not network.entries.has(link)
    }
  }

  unknown = audit.unknown_entries(network)
  for done, link in unknown {
    invariant every other: Link {
      if unknown[..done].has(other) and not network.is_list_fixed(other.from) {
        not network.entries.has(other)
      } else {
        network.entries.get(other) == (old network).entries.get(other)
      }
    }

    if not network.is_list_fixed(link.from) { network.remove_entry(link) }
  }
}
