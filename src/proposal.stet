// A repair, as the list of changes to make and the audit of the configuration that they lead to.
import ./audit { Findings, audit }
import ./changes { Change }
import ./network { Network }
import ./promises { is_safe_change }
import ./repair { repair }

pub data Proposal { changes: List<Change>, after: Network, remaining: Findings }

pub fn propose(before: Network, remove_unknown: Bool = false) -> Proposal {
  claim is_safe_change(before, result.after)
  claim result.changes == changes.between(before, result.after)
  claim result.remaining == audit(result.after)

  after = repair(before, remove_unknown)
  Proposal { changes: changes.between(before, after), remaining: audit(after), after }
}
