// Compares the stations' views of one another, and collects everything that's wrong.
import ./clashes { Collision, Confusion }
import ./network { CellId, Link, Network }

pub data Findings {
  collisions: Set<Collision>,
  confusions: List<Confusion>,
  outdated: List<Link>,  // The entry doesn't give what its cell broadcasts.
  one_way: List<Link>,   // The entry's cell has no entry that leads back.
  unknown: List<Link>,   // The entry's cell is in no export.
}

pub fn Findings.count(self) -> Int {
  @collisions.size + @confusions.size + @outdated.size + @one_way.size + @unknown.size
}

pub fn audit(network: Network) -> Findings {
  // The spec's first promise, stated without any of the terms or helpers that the code uses.
  claim every cell: CellId, a: CellId, b: CellId {
    if a != b
        and network.entries.has(Link { from: cell, to: a })
        and network.entries.has(Link { from: cell, to: b })
        and network.cells.get(a) is some(first)
        and network.cells.get(b) is some(second)
        and first.signal == second.signal {
      any found in result.confusions {
        found.cell == cell and found.neighbors.has(a) and found.neighbors.has(b)
      }
    }
  }

  Findings {
    collisions: clashes.collisions(network),
    confusions: clashes.confusions(network),
    outdated: outdated_entries(network),
    one_way: one_way_links(network),
    unknown: unknown_entries(network),
  }
}

pub fn outdated_entries(network: Network) -> List<Link> {
  claim every link: Link {
    result.has(link)
      == (network.entries.get(link) is some(listed)
        and network.cells.get(link.to) is some(cell)
        and listed != cell.signal)
  }

  network.entries
    .filter((link, listed) => network.signal(link.to) is some(broadcast) and broadcast != listed)
    .keys()
}

pub fn one_way_links(network: Network) -> List<Link> {
  claim every link: Link {
    result.has(link)
      == (network.cells.has(link.to)
        and network.lists(link.from, link.to)
        and not network.lists(link.to, link.from))
  }

  network.entries
    .filter((link, _) => network.cells.has(link.to) and not network.entries.has(link.reversed()))
    .keys()
}

pub fn unknown_entries(network: Network) -> List<Link> {
  claim every link: Link {
    result.has(link) == (network.entries.has(link) and not network.cells.has(link.to))
  }

  network.entries.filter((link, _) => not network.cells.has(link.to)).keys()
}
