// cell-audit [--plan FILE] [--propose FILE [--remove-unknown] [--retire CELL]...] EXPORT...
import cli
import io
import system
import ./inputs { read_network, with_plan }
import ./options { Options }
import ./runner { Outcome, run }
import ./warnings { warn }

// No file is ever replaced. That matters for `--propose *.xml`, where the shell would make the
// first export the change file.
claim never uses files except [io.read, io.save_new]

// Only `run` saves, so its claims cover all that's saved.
claim never uses io.save_new except [run]

fn main() -> u8 {
  // One run is made, on the options, the exports and the plan that the user gave.
  claim cli.read<Options> called and run.calls.size <= 1
  claim after cli.read<Options>(_, _, _, _, _) returned _ {
    read_network failed _ or with_plan failed _ or run called
  }

  claim before run(given, network) {
    any cli.read<Options>(_, _, _, _, _) returned asked {
      identical(given, asked) and any read_network(files) returned joined {
        identical(files, asked.exports[..]) and any with_plan(exported, file) returned planned {
          identical(exported, joined.network)
            and identical(file, asked.plan)
            and identical(planned, network)
        }
      }
    }
  }

  // A run that isn't stopped gives the warnings for those exports and that plan.
  claim after run(_, _) returned _ { warn called }
  claim before warn(empty_files, plan_name, network) {
    any run(given, audited) returned _ {
      identical(network, audited)
        and plan_name == given.plan?.text()
        and any read_network(_) returned joined { identical(empty_files, joined.empty_files) }
    }
  }

  // The exit codes are README.md's.
  claim if read_network failed _ or with_plan failed _ or run failed _ { result == 2 }
  claim every run(_, _) returned outcome {
    result == match outcome {
      :clean => 0
      :findings => 1
      :failed => 2
      :unrepaired => 3
    }
  }

  options = cli.read<Options>("cell-audit", reject_repeats: true) catch e { return cli.report(e) }
  {
    exported = read_network(options.exports)
    network = with_plan(take exported.network, options.plan)
    outcome = run(options, network)

    // They come last, so that a long report doesn't bury them.
    warn(exported.empty_files, options.plan?.text(), network)
    outcome.exit_code
  } catch e {
    io.report(Outcome.failed.exit_code, "cell-audit: {system.unquoted_line(e.message)}")
  }
}
