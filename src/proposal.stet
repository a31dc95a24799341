// A repair, as the list of changes to make and the audit of the configuration that they lead to.
import ./audit { Findings, are_the_findings, audit, is_sound }
import ./changes { Change, is_difference }
import ./network { CellId, Link, Network }
import ./promises {
  can_hand_over, is_safe_change, leaves_no_repair, removes_unknown_on_request,
  writes_only_working_entries,
}
import ./removal { Removal, no_removal }
import ./renumber { can_resolve }
import ./repair { repair }

pub data Proposal { changes: List<Change>, after: Network, remaining: Findings }

// The claims come in three groups: what the repair promises, how the proposal describes it, and the
// harms that mustn't happen. Those last overlap the promises on purpose. They're in plainer terms,
// so that a slip in a promise can't hide one.
pub fn propose(before: Network, removal: Removal = no_removal) -> Proposal {
  // 1. The promises.

  // Entries follow a new PCI, no clash is new, fixed cells stay, and nothing changes without cause.
  claim is_safe_change(before, result.after)

  // No entry that's added or updated is in a clash.
  claim writes_only_working_entries(before, result.after)

  // Just the unknown entries that were asked for go, unless their lists are fixed.
  claim removes_unknown_on_request(before, result.after, removal)

  // No entry is left that could be repaired, and no cell that should move and could.
  claim leaves_no_repair(result.after)
  claim every id: CellId { not can_resolve(result.after, id) }

  // 2. The description.

  // The changes are exactly the differences, in the order that `between` gives them.
  claim result.changes == changes.between(before, result.after)
  claim every change: Change {
    result.changes.has(change) == is_difference(before, result.after, change)
  }

  // What remains is a full audit of the changed network, which is empty just if that's sound.
  claim result.remaining == audit(result.after)
  claim are_the_findings(result.after, result.remaining)
  claim (result.remaining.count() == 0) == is_sound(result.after)

  // 3. The harms.

  // A station is never left with two entries that it can't tell apart, unless it had just those.
  claim every cell: CellId, a: CellId, b: CellId {
    (first, second) = (Link { from: cell, to: a }, Link { from: cell, to: b })
    if a != b
        and result.after.entries.get(first) is some(listed)
        and result.after.entries.get(second) == listed {
      before.entries.get(first) == listed and before.entries.get(second) == listed
    }
  }

  // An outside cell is never changed, and no entry for one is removed.
  claim every change in result.changes {
    match change {
      :pci(id, _, _) => not before.is_outside(id)
      :entry(link, _, now) =>
        not before.is_outside(link.from) and not (before.is_outside(link.to) and now is none)
    }
  }

  // No cart loses a way that worked.
  claim every link: Link {
    if can_hand_over(before, link) { can_hand_over(result.after, link) }
  } by {
    promises.safe_changes_strand_no_cart(before, result.after)
  }

  // Without --remove-unknown, no entry is removed unless the user named its cell.
  claim if removal is :retired(cells) {
    every change in result.changes {
      if change is :entry(link, _, none) { cells.has(link.to) }
    }
  }

  // A sound network is left alone.
  claim if is_sound(before) { result.changes.is_empty() and is_sound(result.after) } by {
    promises.safe_changes_leave_sound_networks(before, result.after)
    if result.changes.first() is some(change) { prove is_difference(before, result.after, change) }
  }

  after = repair(before, removal)
  Proposal { changes: changes.between(before, after), remaining: audit(after), after }
}
