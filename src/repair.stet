// Works out the repaired configuration of a whole network.
import ./lists
import ./network { CellId, Link, Network }
import ./promises {
  is_safe_change, leaves_no_repair, removes_unknown_on_request, safe_changes_add_up,
  working_entries_add_up, writes_only_working_entries,
}
import ./ranking
import ./removal { Removal, no_removal }
import ./renumber { can_resolve, renumber }

// In a tight pool, each attempt can leave another cell without a PCI, hundreds of times over. After
// this many, which take a second or two for a thousand cells, repairs stop counting on moves on any
// frequency that has a pool. That may repair less, so don't lower it without need.
const hopeful_attempts = 50

// The lists are mended first, since a clash that comes from a stale entry needs no new PCI. So an
// attempt begins with repairs that count on some cells moving out of their way.
data Attempt { expected_to_move: Set<CellId>, repairs: List<Link> }

pub fn repair(before: Network, removal: Removal = no_removal) -> Network {
  claim is_safe_change(before, result)
  claim writes_only_working_entries(before, result)
  claim leaves_no_repair(result)
  claim removes_unknown_on_request(before, result, removal)
  claim every id: CellId { not can_resolve(result, id) }

  var pruned = copy before
  lists.prune(edit pruned, removal)
  repaired = search(pruned)
  proof safe_changes_add_up(before, pruned, repaired)
  repaired
}

// Makes attempts until one works. The first expects every cell to move that may.
fn search(before: Network) -> Network {
  claim is_settled_safely(before, result)

  may_move = before.cells.keys().filter(id => renumber.obstacle(before, id) is none)
  var attempt = Attempt(before, Set.of(may_move))
  for _ in 0..hopeful_attempts {
    if attempt.run(before) is some(repaired) { return repaired }
  }

  // The search is cut short, by no longer counting on a move within any pool.
  unpooled =
    attempt.expected_to_move.filter(id => not before.has_pool(before.cells[id].signal.frequency()))
  attempt = Attempt(before, unpooled)
  loop {
    if attempt.run(before) is some(repaired) { return repaired }
  }
}

fn Attempt.new(before: Network, take expected_to_move: Set<CellId>) -> Attempt {
  claim is_prepared(result, before) and identical(result.expected_to_move, old expected_to_move)

  Attempt { repairs: lists.possible_repairs(before, expected_to_move), expected_to_move }
}

// Returns the repaired network, or none if a repair counted on a cell that then found no free PCI.
// In that case this becomes the next attempt, which counts only on the cells that did move. That
// one starts over, since just undoing the repair could bring back a PCI that's been handed out.
fn Attempt.run(edit self, before: Network) -> Network? {
  proved require is_prepared(self, before)
  claim is_prepared(self, before)
  claim if result is some(repaired) { is_settled_safely(before, repaired) }

  var network = copy before
  lists.write_entries(edit network, @repairs)
  spec mended = network
  settle(edit network)
  moved = @expected_to_move.filter(id => network.signal(id) != before.signal(id))
  next = Attempt(before, moved)
  if next.repairs != @repairs {
    self = next
    return none
  }

  // Each stage is safe, and so the whole repair is.
  proof lists.mending_is_safe(before, mended, @repairs)
  proof safe_changes_add_up(before, mended, network)
  proof lists.clear_repairs_work(before, mended, network, next.expected_to_move, @repairs)
  network
}

// Its repairs are all needed, and none is in a clash if the cells move as expected.
spec fn is_prepared(attempt: Attempt, before: Network) -> Bool {
  lists.are_repairs(before, attempt.repairs)
    and lists.are_clear(before, attempt.expected_to_move, attempt.repairs)
}

// The change is safe, removes no entry, and leaves no entry to repair and no cell to move.
spec fn is_settled_safely(before: Network, after: Network) -> Bool {
  is_safe_change(before, after)
    and writes_only_working_entries(before, after)
    and (every link: Link {
      if before.entries.has(link) { after.entries.has(link) }
    })
    and leaves_no_repair(after)
    and every id: CellId { not can_resolve(after, id) }
}

// A move can make room for a repair that was left out, and a repair can free a PCI for a move.
fn settle(edit network: Network) {
  claim is_settled_safely(old network, network)

  loop {
    // The rounds so far add up to one safe change.
    invariant is_safe_change(old network, network)
      and writes_only_working_entries(old network, network)
    invariant every link: Link {
      if (old network).entries.has(link) { network.entries.has(link) }
    }

    spec start = network
    renumber_cells(edit network)
    proof working_entries_add_up(old network, start, network)
    repairs = lists.possible_repairs(network)
    if repairs.is_empty() { return }
    spec resolved = network
    lists.write_entries(edit network, repairs)
    proof lists.mending_is_safe(resolved, network, repairs)
    proof lists.clear_repairs_work(resolved, network, network, Set(), repairs)
    proof safe_changes_add_up(old network, resolved, network)
  }
}

fn renumber_cells(edit network: Network) {
  claim is_safe_change(old network, network) and writes_only_working_entries(old network, network)
  claim every link: Link { network.entries.has(link) == (old network).entries.has(link) }
  claim every id: CellId { not can_resolve(network, id) }

  var usage = renumber.count_usage(network), has_changed = true

  // One cell's move can free a PCI for a cell that had none, so go round until nothing moves. A
  // cell that has moved is never in a clash or off-plan again.
  while has_changed {
    invariant has_changed or every id: CellId { not can_resolve(network, id) }

    has_changed = false
    spec start = network
    waiting = ranking.cells_needing_pcis(network)
    for done, id in waiting {
      invariant has_changed
        or (identical(network, start)
          and every tried in waiting[..done] { not can_resolve(start, tried) })

      spec earlier = network
      if renumber(edit network, edit usage, id) { has_changed = true }
      proof safe_changes_add_up(old network, earlier, network)
      proof working_entries_add_up(old network, earlier, network)
    }
  }
}
