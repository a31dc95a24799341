// Finds the cells whose identifiers could be mistaken for one another.
import ./network { CellId, Link, Network }
import ./radio { Signal }

// Two neighbors with the same signal. A cart on one doesn't notice the other.
pub data Collision { first: CellId, second: CellId, signal: Signal }

// Neighbors of one cell with the same signal. It can't tell which of them a cart has heard.
pub data Confusion { cell: CellId, signal: Signal, neighbors: Set<CellId> }

// A cart hears what the neighbor broadcasts, and the cell looks that up among its entries. The two
// differ when an entry is outdated, and either can send the cart to the wrong cell. An outside cell
// has no neighbors of its own, so it knows nobody.
pub spec fn knows_by(network: Network, cell: CellId, neighbor: CellId, signal: Signal) -> Bool {
  network.entries.get(Link { from: cell, to: neighbor }) == signal
    or (not network.is_outside(cell)
      and network.are_neighbors(cell, neighbor)
      and network.signal(neighbor) == signal)
}

pub spec fn collides(network: Network, cell: CellId, neighbor: CellId, signal: Signal) -> Bool {
  network.signal(cell) == signal and knows_by(network, cell, neighbor, signal)
}

pub spec fn confuses(network: Network, cell: CellId, a: CellId, b: CellId, signal: Signal) -> Bool {
  a != b and knows_by(network, cell, a, signal) and knows_by(network, cell, b, signal)
}

// What the cell really broadcasts is in a collision or a confusion.
pub spec fn is_in_clash(network: Network, id: CellId) -> Bool {
  network.signal(id) is some(signal) and any cell: CellId, other: CellId {
    collides(network, id, other, signal)
      or collides(network, other, id, signal)
      or confuses(network, cell, id, other, signal)
  }
}

// Groups a cell's neighbors by the signals that it knows them by.
pub fn neighbors_by_signal(network: Network, cell: CellId) -> Map<Signal, Set<CellId>> {
  claim every signal: Signal, id: CellId {
    (result.get(signal) is some(ids) and ids.has(id)) == knows_by(network, cell, id, signal)
  }

  if network.is_outside(cell) { return Map() }
  var groups = Map<Signal, Set<CellId>>()
  neighbors = network.neighbors(cell)
  for done, neighbor in neighbors {
    invariant every signal: Signal, id: CellId {
      (groups.get(signal) is some(ids) and ids.has(id))
        == (neighbors[..done].has(id) and knows_by(network, cell, id, signal))
    }

    if network.entries.get(Link { from: cell, to: neighbor }) is some(listed) {
      groups.get_or_insert(listed, Set()).add(neighbor)
    }

    if network.signal(neighbor) is some(broadcast) {
      groups.get_or_insert(broadcast, Set()).add(neighbor)
    }
  }

  groups
}

// Each pair is reported once, with its names in order.
pub spec fn are_the_collisions(network: Network, reported: Set<Collision>) -> Bool {
  every found: Collision {
    reported.has(found)
      == (found.first < found.second
        and (collides(network, found.first, found.second, found.signal)
          or collides(network, found.second, found.first, found.signal)))
  }
}

pub fn collisions(network: Network) -> Set<Collision> {
  claim are_the_collisions(network, result)

  var pairs = Set<Collision>()
  for id, cell in network.cells {
    invariant every found: Collision {
      pairs.has(found)
        == (found.first < found.second
          and ((not _rest.has(found.first)
              and collides(network, found.first, found.second, found.signal))
            or (not _rest.has(found.second)
              and collides(network, found.second, found.first, found.signal))))
    }

    pairs.extend(collisions_at(network, id, cell.signal))
  }

  pairs
}

fn collisions_at(network: Network, cell: CellId, signal: Signal) -> List<Collision> {
  claim every found: Collision {
    result.has(found)
      == (found.first < found.second
        and found.signal == signal
        and ((found.first == cell and knows_by(network, cell, found.second, signal))
          or (found.second == cell and knows_by(network, cell, found.first, signal))))
  }

  groups = neighbors_by_signal(network, cell)
  others = groups.get(signal) else return []
  others.keys().map(other => {
    if cell < other {
      Collision { first: cell, second: other, signal }
    } else {
      Collision { first: other, second: cell, signal }
    }
  })
}

// Two neighbors of one cell that share a signal are always reported, and nothing else is.
pub spec fn are_the_confusions(network: Network, reported: [Confusion]) -> Bool {
  (every found in reported { is_real(network, found) })
    and every cell: CellId, a: CellId, b: CellId, signal: Signal {
      if confuses(network, cell, a, b, signal) {
        any found in reported {
          found.cell == cell
            and found.signal == signal
            and found.neighbors.has(a)
            and found.neighbors.has(b)
        }
      }
    }
}

pub fn confusions(network: Network) -> List<Confusion> {
  claim are_the_confusions(network, result)

  network.linked_cells().flat_map(cell => confusions_at(network, cell))
}

spec fn is_real(network: Network, found: Confusion) -> Bool {
  found.neighbors.size > 1 and every id: CellId {
    found.neighbors.has(id) == knows_by(network, found.cell, id, found.signal)
  }
}

fn confusions_at(network: Network, cell: CellId) -> List<Confusion> {
  claim every a: CellId, b: CellId, signal: Signal {
    if confuses(network, cell, a, b, signal) {
      any found in result {
        found.cell == cell
          and found.signal == signal
          and found.neighbors.has(a)
          and found.neighbors.has(b)
      }
    }
  }

  claim every found in result { is_real(network, found) }

  neighbors_by_signal(network, cell)
    .filter((_, neighbors) => neighbors.size > 1)
    .map((signal, neighbors) => Confusion { cell, signal, neighbors })
}
