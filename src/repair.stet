// Works out the repaired configuration of a whole network.
import ./clashes
import ./lists
import ./network { CellId, Link, Network }
import ./promises {
  are_lists_mended, is_safe_change, removes_unknown_on_request, safe_changes_add_up,
}
import ./renumber { renumber }

pub fn repair(before: Network, remove_unknown: Bool = false) -> Network {
  claim is_safe_change(before, result)
  claim are_lists_mended(result)
  claim removes_unknown_on_request(before, result, remove_unknown)

  // The lists come first, since a clash that comes from a stale entry needs no new PCI.
  var network = copy before
  if remove_unknown { lists.remove_unknown(edit network) }
  spec pruned = network
  lists.mend(edit network)
  proof safe_changes_add_up(before, pruned, network)
  spec mended = network
  resolve_clashes(edit network)
  proof safe_changes_add_up(before, mended, network)
  network
}

fn resolve_clashes(edit network: Network) {
  claim is_safe_change(old network, network)
  claim every link: Link { network.entries.has(link) == (old network).entries.has(link) }

  var usage = renumber.count_usage(network), has_changed = true

  // One cell's move can free a PCI for a cell that had none, so go round until nothing moves. A
  // cell that has moved is never in a clash again.
  while has_changed {
    has_changed = false
    for id in clashing_cells(network) {
      spec earlier = network
      if renumber(edit network, edit usage, id) { has_changed = true }
      proof safe_changes_add_up(old network, earlier, network)
    }
  }
}

// A new PCI interrupts a cell's service, so the cells that end the most clashes come first. A tie
// goes to the one with fewer neighbors to update.
pub fn clashing_cells(network: Network) -> List<CellId> {
  members = clashes.collisions(network)
      .keys()
      .flat_map(found => [found.first, found.second].map(id => (id, found.signal)))
    + clashes.confusions(network).flat_map(found => found.neighbors.map(id => (id, found.signal)))
  var clash_counts = Map<CellId, Int>()
  for (id, signal) in members {
    if network.signal(id) == signal { clash_counts.increment(id) }
  }

  clash_counts
    .map((id, count) => (-count, network.neighbors(id).size, id))
    .sorted()
    .map(((_, _, id)) => id)
}
