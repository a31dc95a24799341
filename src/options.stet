// The command line. The comments on Options are what --help prints.
import cli
import ./network { CellId }

// Finds clashing cell identifiers and stale neighbor entries in the stations' XML exports.
pub data Options {
  exports: List<cli.File>,  // one XML file for each station
  plan: cli.File?,          // the site's pools of PCIs, and the cells that are someone else's
  propose: cli.File?,       // write a new change file, and audit the changed configuration
  remove_unknown: Bool,     // also propose removing the entries for cells that are in no export
  retire: List<CellId>,     // also propose removing the entries for this cell
}
  where exports.size > 0, "name at least one export",
    propose is not none or not remove_unknown, "--remove-unknown needs --propose",
    propose is not none or retire.is_empty(), "--retire needs --propose"

pub Options is cli.Cli {
  exports as "EXPORT", plan as "--plan FILE", propose as "--propose FILE", retire as "--retire CELL"
}
