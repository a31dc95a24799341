// Works out the repaired configuration of a whole network.
import ./lists
import ./network { CellId, Link, Network }
import ./promises {
  is_safe_change, leaves_no_repair, removes_unknown_on_request, safe_changes_add_up,
  working_entries_add_up, writes_only_working_entries,
}
import ./ranking
import ./removal { Removal, no_removal }
import ./renumber { can_resolve, renumber }

// In a tight pool, each attempt can leave another cell without a PCI, hundreds of times over. After
// this many, which take a second or two for a thousand cells, repairs stop counting on moves on any
// frequency that has a pool. That may repair less, so don't lower it without need.
const hopeful_attempts = 50

pub fn repair(before: Network, removal: Removal = no_removal) -> Network {
  claim is_safe_change(before, result)
  claim writes_only_working_entries(before, result)
  claim leaves_no_repair(result)
  claim removes_unknown_on_request(before, result, removal)
  claim every id: CellId { not can_resolve(result, id) }

  var pruned = copy before
  lists.prune(edit pruned, removal)

  // The lists come first, since a clash that comes from a stale entry needs no new PCI. So a repair
  // may count on a cell moving out of its way. If that cell then finds no free PCI, start again,
  // counting only on the cells that did move. Just undoing the repair could bring back a PCI that's
  // been handed out.
  var movable = Set.of(pruned.cells.keys().filter(id => renumber.obstacle(pruned, id) is none))
  var repairs = lists.possible_repairs(pruned, movable), attempts = 0
  loop {
    var network = copy pruned
    lists.write_entries(edit network, repairs)
    spec mended = network
    settle(edit network)
    movable.retain(id => network.signal(id) != pruned.signal(id))
    still_possible = lists.possible_repairs(pruned, movable)
    if still_possible == repairs {
      proof lists.mending_is_safe(pruned, mended, repairs)
      proof safe_changes_add_up(pruned, mended, network)
      proof lists.clear_repairs_work(pruned, mended, network, movable, repairs)

      // Each stage is safe, and so the whole repair is.
      proof safe_changes_add_up(before, pruned, network)
      return network
    }

    repairs = still_possible
    attempts += 1
    if attempts == hopeful_attempts {
      movable.retain(id => not pruned.has_pool(pruned.cells[id].signal.frequency()))
      repairs = lists.possible_repairs(pruned, movable)
    }
  }
}

// A move can make room for a repair that was left out, and a repair can free a PCI for a move.
fn settle(edit network: Network) {
  claim is_safe_change(old network, network) and writes_only_working_entries(old network, network)
  claim every link: Link {
    if (old network).entries.has(link) { network.entries.has(link) }
  }

  claim leaves_no_repair(network)
  claim every id: CellId { not can_resolve(network, id) }

  loop {
    // The rounds so far add up to one safe change.
    invariant is_safe_change(old network, network)
      and writes_only_working_entries(old network, network)
    invariant every link: Link {
      if (old network).entries.has(link) { network.entries.has(link) }
    }

    spec start = network
    renumber_cells(edit network)
    proof working_entries_add_up(old network, start, network)
    repairs = lists.possible_repairs(network)
    if repairs.is_empty() { return }
    spec resolved = network
    lists.write_entries(edit network, repairs)
    proof lists.mending_is_safe(resolved, network, repairs)
    proof lists.clear_repairs_work(resolved, network, network, Set(), repairs)
    proof safe_changes_add_up(old network, resolved, network)
  }
}

fn renumber_cells(edit network: Network) {
  claim is_safe_change(old network, network) and writes_only_working_entries(old network, network)
  claim every link: Link { network.entries.has(link) == (old network).entries.has(link) }
  claim every id: CellId { not can_resolve(network, id) }

  var usage = renumber.count_usage(network), has_changed = true

  // One cell's move can free a PCI for a cell that had none, so go round until nothing moves. A
  // cell that has moved is never in a clash or off-plan again.
  while has_changed {
    invariant has_changed or every id: CellId { not can_resolve(network, id) }

    has_changed = false
    spec start = network
    waiting = ranking.cells_needing_pcis(network)
    for done, id in waiting {
      invariant has_changed
        or (identical(network, start)
          and every tried in waiting[..done] { not can_resolve(start, tried) })

      spec earlier = network
      if renumber(edit network, edit usage, id) { has_changed = true }
      proof safe_changes_add_up(old network, earlier, network)
      proof working_entries_add_up(old network, earlier, network)
    }
  }
}
