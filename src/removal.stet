// Which entries for unknown cells a proposal is asked to remove.
import ./network { CellId }

pub type Removal =
  | all_unknown
  | retired(Set<CellId>)  // Just the entries for these cells.

pub const no_removal = Removal.retired(Set())

// Combines --remove-unknown and --retire. A retired cell is unknown, so the first includes the
// second.
pub fn Removal.new(remove_unknown: Bool, retired: [CellId] = []) -> Removal {
  claim match result {
    :all_unknown => remove_unknown
    :retired(cells) => not remove_unknown and every id: CellId { cells.has(id) == retired.has(id) }
  }

  if remove_unknown { :all_unknown } else { :retired(Set.of(retired)) }
}

pub fn Removal.covers(self, id: CellId) -> Bool {
  match self {
    :all_unknown => true
    :retired(cells) => cells.has(id)
  }
}
