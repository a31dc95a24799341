// Finds the signals that a list can't be given, because their entries would be in a clash.
import ./network { CellId, Link, Network }
import ./promises { can_repair_together }
import ./radio { Signal }

// Returns the signals that would be in a clash in this cell's list, however it was repaired. The
// cells in `movable` are expected to get out of the way.
pub fn contested_signals(network: Network, cell: CellId, movable: Set<CellId>) -> Set<Signal> {
  claim are_contested(network, cell, movable, result)

  holders = lasting_holders(network, cell, movable)
  var pending = holders.filter((_, ids) => ids.size > 1).keys(), contested = Set<Signal>()
  prove every signal, ids in holders {
    if ids.size > 1 { is_shared(network, cell, movable, signal) }
  } by {
    spec names = ids.keys()
    prove holds(network, cell, movable, names[0], signal)
      and holds(network, cell, movable, names[1], signal)
  }

  prove every signal: Signal {
    pending.has(signal) == is_shared(network, cell, movable, signal)
  }

  proof shared_are_beyond_repair(network, cell, movable)

  // The entry for a cell with a contested signal stays, so what it gives is contested too.
  while pending.pop() is some(signal) {
    invariant every shared: Signal {
      if is_shared(network, cell, movable, shared) { contested.has(shared) or pending.has(shared) }
    }

    invariant every id: CellId, held: Signal, listed: Signal {
      if contested.has(held)
          and holds(network, cell, movable, id, held)
          and network.entries.get(Link { from: cell, to: id }) == listed {
        contested.has(listed) or pending.has(listed)
      }
    }

    invariant every found: Signal {
      if contested.has(found) or pending.has(found) { is_beyond_repair(network, cell, found) }
    }

    if contested.add(signal) and holders.get(signal) is some(ids) {
      given = ids.keys().filter_map(id => network.entries.get(Link { from: cell, to: id }))
      proof entries_are_beyond_repair(network, cell, movable, signal, given)
      pending.append(given)
    }
  }

  contested
}

// They include each shared signal and what the entries for its holders give, and none that a repair
// could give.
pub spec fn are_contested(
  network: Network,
  cell: CellId,
  movable: Set<CellId>,
  signals: Set<Signal>,
) -> Bool {
  (every shared: Signal {
    if is_shared(network, cell, movable, shared) { signals.has(shared) }
  })
    and (every id: CellId, held: Signal, listed: Signal {
      if signals.has(held)
          and holds(network, cell, movable, id, held)
          and network.entries.get(Link { from: cell, to: id }) == listed {
        signals.has(listed)
      }
    })
    and every signal: Signal {
      if signals.has(signal) { is_beyond_repair(network, cell, signal) }
    }
}

spec fn is_shared(network: Network, cell: CellId, movable: Set<CellId>, signal: Signal) -> Bool {
  any a: CellId, b: CellId {
    a != b and holds(network, cell, movable, a, signal) and holds(network, cell, movable, b, signal)
  }
}

// No repair to this list can give the signal, whichever others are made with it.
spec fn is_beyond_repair(network: Network, cell: CellId, signal: Signal) -> Bool {
  every links: [Link], to: CellId {
    if can_repair_together(network, links) and network.signal(to) == signal {
      not links.has(Link { from: cell, to })
    }
  }
}

proof fn shared_are_beyond_repair(network: Network, cell: CellId, movable: Set<CellId>) {
  claim every signal: Signal {
    if is_shared(network, cell, movable, signal) { is_beyond_repair(network, cell, signal) }
  }
}

proof fn entries_are_beyond_repair(
  network: Network,
  cell: CellId,
  movable: Set<CellId>,
  held: Signal,
  given: [Signal],
) {
  require is_beyond_repair(network, cell, held)
  require every listed in given {
    any id: CellId {
      holds(network, cell, movable, id, held)
        and network.entries.get(Link { from: cell, to: id }) == listed
    }
  }

  claim every listed in given { is_beyond_repair(network, cell, listed) }
}

// The cell or its neighbor `id` has this signal, and will still have it after the repair.
pub spec fn holds(
  network: Network,
  cell: CellId,
  movable: Set<CellId>,
  id: CellId,
  signal: Signal,
) -> Bool {
  not movable.has(id)
    and (id == cell or network.are_neighbors(cell, id))
    and if network.is_known(id) {
      network.signal(id) == signal
    } else {
      network.entries.get(Link { from: cell, to: id }) == signal
    }
}

// Groups a cell and its neighbors by the signals that they keep. An unknown cell has its entry's.
fn lasting_holders(
  network: Network,
  cell: CellId,
  movable: Set<CellId>,
) -> Map<Signal, Set<CellId>> {
  claim every signal: Signal, id: CellId {
    (result.get(signal) is some(ids) and ids.has(id)) == holds(network, cell, movable, id, signal)
  }

  var holders = Map<Signal, Set<CellId>>()
  near = network.neighbors(cell) + [cell]
  for done, id in near {
    invariant every signal: Signal, other: CellId {
      (holders.get(signal) is some(ids) and ids.has(other))
        == (near[..done].has(other) and holds(network, cell, movable, other, signal))
    }

    if not movable.has(id) {
      signal = network.signal(id) else network.entries[Link { from: cell, to: id }]
      holders.get_or_insert(signal, Set()).add(id)
    }
  }

  holders
}
