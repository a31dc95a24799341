// A repair, as the list of changes to make and the audit of the configuration that they lead to.
import ./audit { Findings, are_the_findings, audit, is_sound }
import ./changes { Change, is_difference }
import ./network { CellId, Link, Network }
import ./promises { are_lists_mended, can_hand_over, is_safe_change, removes_unknown_on_request }
import ./removal { Removal, no_removal }
import ./renumber { can_resolve }
import ./repair { repair }

pub data Proposal { changes: List<Change>, after: Network, remaining: Findings }

pub fn propose(before: Network, removal: Removal = no_removal) -> Proposal {
  claim is_safe_change(before, result.after)
  claim promises.writes_only_working_entries(before, result.after)
  claim promises.leaves_no_repair(result.after)
  claim are_lists_mended(result.after) by { promises.no_repair_left_means_mended(result.after) }
  claim removes_unknown_on_request(before, result.after, removal)
  claim every id: CellId { not can_resolve(result.after, id) }
  claim result.changes == changes.between(before, result.after)
  claim result.remaining == audit(result.after)
  claim every change: Change {
    result.changes.has(change) == is_difference(before, result.after, change)
  }

  claim are_the_findings(result.after, result.remaining)
  claim (result.remaining.count() == 0) == is_sound(result.after)

  // A station is never left with two entries that it can't tell apart, unless it had just those.
  claim every cell: CellId, a: CellId, b: CellId {
    (first, second) = (Link { from: cell, to: a }, Link { from: cell, to: b })
    if a != b
        and result.after.entries.get(first) is some(listed)
        and result.after.entries.get(second) == listed {
      before.entries.get(first) == listed and before.entries.get(second) == listed
    }
  }

  // An outside cell is never changed, and no entry for one is removed.
  claim every change in result.changes {
    match change {
      :pci(id, _, _) => not before.is_outside(id)
      :entry(link, _, now) =>
        not before.is_outside(link.from) and not (before.is_outside(link.to) and now is none)
    }
  }

  // No cart loses a way that worked, no entry goes unasked, and a sound network is left alone.
  claim every link: Link {
    if can_hand_over(before, link) { can_hand_over(result.after, link) }
  } by {
    promises.safe_changes_strand_no_cart(before, result.after)
  }

  claim if removal is :retired(cells) {
    every link, _ in before.entries { result.after.entries.has(link) or cells.has(link.to) }
  }

  claim if removal is :retired(cells) {
    every change in result.changes {
      if change is :entry(link, _, none) { cells.has(link.to) }
    }
  }

  claim if is_sound(before) { result.changes.is_empty() and is_sound(result.after) } by {
    promises.safe_changes_leave_sound_networks(before, result.after)
    if result.changes.first() is some(change) { prove is_difference(before, result.after, change) }
  }

  after = repair(before, removal)
  Proposal { changes: changes.between(before, after), remaining: audit(after), after }
}
