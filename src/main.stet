// cell-audit [--propose FILE [--remove-unknown]] EXPORT...
import cli
import io
import system
import ./audit { audit }
import ./change_file
import ./exports
import ./network { Network }
import ./proposal { propose }
import ./report

// No file is ever replaced. That matters for `--propose *.xml`, where the shell would make the
// first export the change file.
claim never uses files except [io.read, io.save_new]

// Finds clashing cell identifiers and stale neighbor entries in the stations' XML exports.
data Options {
  exports: List<cli.File>,  // one XML file for each station
  propose: cli.File?,       // write a new change file, and audit the changed configuration
  remove_unknown: Bool,     // also propose removing the entries for cells that are in no export
}
  where exports.size > 0, "name at least one export",
    propose is not none or not remove_unknown, "--remove-unknown needs --propose"

Options is cli.Cli { exports as "EXPORT", propose as "--propose FILE" }

table Outcome | exit_code: u8 {
  clean       | 0
  findings    | 1
  failed      | 2
  unrepaired  | 3
}

data Failure { message: Text }

fn read_network(files: [cli.File]) -> Network {
  var network = Network.new()
  for file in files {
    document = io.read(file.path()) catch e { fail Failure { message: e.unquoted() } }
    exports.add_export(edit network, document) catch e {
      fail Failure { message: "{file.text()}: {e.message}" }
    }
  }

  network
}

fn print(text: Str) {
  io.write_stdout(text) catch e { fail Failure { message: "the report is incomplete: {e}" } }
}

fn run(options: Options) -> Outcome {
  claim if options.propose is none { io.save_new never called }

  network = read_network(options.exports)
  findings = audit(network)
  print(report.of_audit(network, findings))
  if options.propose is some(file) {
    proposal = propose(network, options.remove_unknown)
    io.save_new(file.path(), change_file.render(network, proposal.changes)) catch e {
      fail Failure { message: "can't write the change file: {e.unquoted()}" }
    }

    print("\n" + report.of_proposal(proposal))
    if proposal.remaining.count() > 0 { return :unrepaired }
  }

  if findings.count() == 0 { :clean } else { :findings }
}

fn main() -> u8 {
  options = cli.read<Options>("cell-audit") catch e { return cli.report(e) }
  outcome = run(options) catch e {
    return io.report(Outcome.failed.exit_code, "cell-audit: {system.unquoted_line(e.message)}")
  }

  outcome.exit_code
}
