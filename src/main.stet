// cell-audit EXPORT...
import cli
import io
import system
import ./audit { audit }
import ./exports
import ./network { Network }
import ./report

// Finds clashing cell identifiers and stale neighbor entries in the stations' XML exports.
data Options {
  exports: List<cli.File>,  // one XML file for each station
} where exports.size > 0, "name at least one export"

Options is cli.Cli { exports as "EXPORT" }

table Outcome | exit_code: u8 {
  clean       | 0
  findings    | 1
  failed      | 2
}

data Failure { message: Text }

fn read_network(files: [cli.File]) -> Network {
  var network = Network.new()
  for file in files {
    document = io.read(file.path()) catch e { fail Failure { message: e.unquoted() } }
    exports.add_export(edit network, document) catch e {
      fail Failure { message: "{file.text()}: {e.message}" }
    }
  }

  network
}

fn print(text: Str) {
  io.write_stdout(text) catch e { fail Failure { message: "the report is incomplete: {e}" } }
}

fn run(options: Options) -> Outcome {
  network = read_network(options.exports)
  findings = audit(network)
  print(report.of_audit(network, findings))
  if findings.count() == 0 { :clean } else { :findings }
}

fn main() -> u8 {
  options = cli.read<Options>("cell-audit") catch e { return cli.report(e) }
  outcome = run(options) catch e {
    return io.report(Outcome.failed.exit_code, "cell-audit: {system.unquoted_line(e.message)}")
  }

  outcome.exit_code
}
