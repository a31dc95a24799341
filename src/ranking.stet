// Finds the cells that need another PCI, and ranks them by which should move first.
import ./audit { is_off_plan }
import ./clashes { collides, confuses, is_in_clash }
import ./network { CellId, Network }
import ./radio { Signal }

// Returns the cells whose real PCI is in a clash or off-plan, whether or not they may move. A new
// PCI interrupts a cell's service, so those that end the most clashes come first, and those that
// are only off-plan last. A tie goes to the one with fewer neighbors to update, and then by name.
pub fn cells_needing_pcis(network: Network) -> List<CellId> {
  claim every id: CellId {
    result.has(id) == (is_in_clash(network, id) or is_off_plan(network, id))
  }

  var clash_counts = Map.of(audit.off_plan_cells(network), id => (id, 0))
  members = colliding(network) + confused(network)
  for done, (id, signal) in members {
    invariant every cell: CellId {
      clash_counts.has(cell)
        == (is_off_plan(network, cell)
          or (network.signal(cell) is some(own) and members[..done].has((cell, own))))
    }

    if network.signal(id) == signal { clash_counts.increment(id) }
  }

  clash_counts
    .map((id, count) => (-count, network.neighbors(id).size, id))
    .sorted()
    .map(((_, _, id)) => id)
}

// Returns the two cells of each collision, with the signal that they share.
fn colliding(network: Network) -> List<(CellId, Signal)> {
  claim every id: CellId, signal: Signal {
    result.has((id, signal)) == any other: CellId {
      collides(network, id, other, signal) or collides(network, other, id, signal)
    }
  }

  found = clashes.collisions(network).keys()
  found.map(pair => (pair.first, pair.signal)) + found.map(pair => (pair.second, pair.signal))
}

// Returns the neighbors in each confusion, with the signal that they share.
fn confused(network: Network) -> List<(CellId, Signal)> {
  claim every id: CellId, signal: Signal {
    result.has((id, signal))
      == any cell: CellId, other: CellId { confuses(network, cell, id, other, signal) }
  }

  all = clashes.confusions(network)
  var members = List<(CellId, Signal)>()
  for done, found in all {
    invariant every id: CellId, signal: Signal {
      members.has((id, signal))
        == any earlier in all[..done] { earlier.signal == signal and earlier.neighbors.has(id) }
    }

    members.append(found.neighbors.keys().map(id => (id, found.signal)))
  }

  prove every found in all {
    every id: CellId {
      if found.neighbors.has(id) {
        any other: CellId { confuses(network, found.cell, id, other, found.signal) }
      }
    }
  } by {
    spec ids = found.neighbors.keys()
    prove confuses(network, found.cell, ids[0], ids[1], found.signal)
  }

  members
}
