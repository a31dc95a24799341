// cell-audit [--plan FILE] [--propose FILE [--remove-unknown] [--retire CELL]...] EXPORT...
import cli
import io
import system
import ./audit { audit, is_sound }
import ./change_file
import ./export_spec { has_cell_element }
import ./exports
import ./go_xml { GoXml }
import ./names
import ./network { CellId, Network }
import ./plan_file
import ./proposal { propose }
import ./removal { Removal }
import ./report
import ./retirement { can_retire }
import ./warnings

// No file is ever replaced. That matters for `--propose *.xml`, where the shell would make the
// first export the change file.
claim never uses files except [io.read, io.save_new]

// Only `run` saves, so its claims cover all that's saved.
claim never uses io.save_new except [run]

// Finds clashing cell identifiers and stale neighbor entries in the stations' XML exports.
data Options {
  exports: List<cli.File>,  // one XML file for each station
  plan: cli.File?,          // the site's pools of PCIs, and the cells that are someone else's
  propose: cli.File?,       // write a new change file, and audit the changed configuration
  remove_unknown: Bool,     // also propose removing the entries for cells that are in no export
  retire: List<CellId>,     // also propose removing the entries for this cell
}
  where exports.size > 0, "name at least one export",
    propose is not none or not remove_unknown, "--remove-unknown needs --propose",
    propose is not none or retire.is_empty(), "--retire needs --propose"

Options is cli.Cli {
  exports as "EXPORT", plan as "--plan FILE", propose as "--propose FILE", retire as "--retire CELL"
}

table Outcome | exit_code: u8 {
  clean       | 0
  findings    | 1
  failed      | 2
  unrepaired  | 3
}

data Failure { message: Text }

data Exported {
  network: Network,
  empty_files: Set<Text>,  // The names of the exports that have no cells.
}

// One export has been parsed for each of these files, and those with no <cell> are in the set.
spec fn notes_empty(files: [cli.File], empty_files: Set<Text>) -> Bool {
  GoXml.parse.calls.size == files.size and every at in 0..files.size {
    GoXml.parse.calls[at].result is some(export)
      and (has_cell_element(export) or empty_files.has(files[at].text()))
  }
}

fn read_network(files: [cli.File]) -> Exported {
  // Each file is read once, and none that's invalid is passed over.
  claim before io.read(path, _) { path == files[io.read.calls.size].path() }
  claim before exports.add_export(_, document) {
    last io.read returned contents and contents == document
  }

  claim if succeeds {
    exports.add_export.calls.size == files.size and exports.add_export never failed
  }

  // No entry can seem to name a cell without being joined to it.
  claim if succeeds { names.are_names_distinct(result.network) }

  // Each export that has no <cell> is noted.
  claim if succeeds { notes_empty(files, result.empty_files) }

  var network = Network.new(), empty_files = Set<Text>()
  for done, file in files {
    invariant io.read.calls.size == done and notes_empty(files[..done], empty_files)

    document = io.read(file.path()) catch e { fail Failure { message: e.unquoted() } }
    cell_count = network.cells.size
    exports.add_export(edit network, document) catch e {
      fail Failure { message: "{file.text()}: {e.message}" }
    }

    if network.cells.size == cell_count { empty_files.add(file.text()) }
  }

  if names.find_lookalikes(network) is some((first, second)) {
    fail Failure { message: names.describe_lookalikes(network, first, second) }
  }

  Exported { network, empty_files }
}

fn with_plan(take network: Network, given: cli.File?) -> Network {
  // It adds the plan in that file, and changes nothing else.
  claim if given is none { succeeds and identical(result, old network) }
  claim before io.read(path, _) { given is some(file) and path == file.path() }
  claim before plan_file.read_plan(_, document) {
    last io.read returned contents and contents == document
  }

  claim if succeeds and given is not none {
    identical(result.cells, old network.cells)
      and identical(result.entries, old network.entries)
      and names.are_names_distinct(result)
      and any plan_file.read_plan(_, _) returned found {
        result.plan is some(plan) and identical(plan, found.plan)
      }
  }

  file = given else return network
  document = io.read(file.path()) catch e { fail Failure { message: e.unquoted() } }
  found = plan_file.read_plan(network, document) catch e {
    fail Failure { message: "{file.text()}: {e.message}" }
  }

  network.set_plan(found.plan)
  if names.find_lookalikes(network) is some((first, second)) {
    // The exports' names have been checked, so at least one of these is the plan's.
    line = found.lines.get(second) else found.lines[first]
    problem = names.describe_lookalikes(network, first, second)
    fail Failure { message: "{file.text()}: line {line}: {problem}" }
  }

  network
}

fn print(text: Str) {
  io.write_stdout(text) catch e { fail Failure { message: "the report is incomplete: {e}" } }
}

fn run(options: Options, network: Network) -> Outcome {
  spec first_report = report.of_audit(network, audit(network))
  spec proposed = propose(network, Removal(options.remove_unknown, options.retire))

  // Nothing is saved but the change file for the proposal that the user asked for.
  claim if options.propose is none { io.save_new never called }
  claim before io.save_new(path, contents, _) {
    options.propose is some(file)
      and path == file.path()
      and any change_file.render(rendered, changes) returned xml {
        contents == xml.bytes and identical(rendered, network) and changes == proposed.changes
      }
  }

  // Without --remove-unknown, no entry is removed unless the user named its cell.
  claim before change_file.render(_, changes) {
    options.remove_unknown or every change in changes {
      if change is :entry(link, _, none) { options.retire.has(link.to) }
    }
  }

  // A name that can't be retired stops the run, with no report and no change file.
  claim if any id in options.retire { not can_retire(network, id) } {
    fails and io.printed() == "".bytes and io.save_new never called
  }

  // A run that ends well has saved it, and has printed the reports and no more.
  claim if succeeds and options.propose is none { io.printed() == first_report.bytes }
  claim if succeeds and options.propose is not none {
    io.save_new returned _ and io.printed() == first_report + "\n" + report.of_proposal(proposed)
  }

  claim if succeeds {
    result
      == if is_sound(network) {
        :clean
      } else if options.propose is none or is_sound(proposed.after) {
        :findings
      } else {
        :unrepaired
      }
  }

  problems = retirement.problems(network, Set.of(options.retire))
  if not problems.is_empty() { fail Failure { message: problems.join("; ") } }

  findings = audit(network)
  print(report.of_audit(network, findings))
  if options.propose is some(file) {
    proposal = propose(network, Removal(options.remove_unknown, options.retire))
    io.save_new(file.path(), change_file.render(network, proposal.changes)) catch e {
      fail Failure { message: "can't write the change file: {e.unquoted()}" }
    }

    print("\n" + report.of_proposal(proposal))
    if proposal.remaining.count() > 0 { return :unrepaired }
  }

  if findings.count() == 0 { :clean } else { :findings }
}

fn warn(empty_files: Set<Text>, plan_file: Str?, network: Network) {
  claim every line in warnings.lines(empty_files, plan_file, network) { log_warning(line) called }

  for line in warnings.lines(empty_files, plan_file, network) { log_warning(line) }
}

fn log_warning(line: Str) {
  Log.line("cell-audit: warning: {system.unquoted_line(line)}")
}

fn main() -> u8 {
  // One run is made, on the options, the exports and the plan that the user gave.
  claim cli.read<Options> called and run.calls.size <= 1
  claim after cli.read<Options>(_, _, _, _, _) returned _ {
    read_network failed _ or with_plan failed _ or run called
  }

  claim before run(given, network) {
    any cli.read<Options>(_, _, _, _, _) returned asked {
      identical(given, asked) and any read_network(files) returned joined {
        identical(files, asked.exports[..]) and any with_plan(exported, file) returned planned {
          identical(exported, joined.network)
            and identical(file, asked.plan)
            and identical(planned, network)
        }
      }
    }
  }

  // A run that isn't stopped gives the warnings for those exports and that plan.
  claim after run(_, _) returned _ { warn called }
  claim before warn(empty_files, plan_file, network) {
    any run(given, audited) returned _ {
      identical(network, audited)
        and plan_file == given.plan?.text()
        and any read_network(_) returned joined { identical(empty_files, joined.empty_files) }
    }
  }

  // The exit codes are README.md's.
  claim if read_network failed _ or with_plan failed _ or run failed _ { result == 2 }
  claim every run(_, _) returned outcome {
    result == match outcome {
      :clean => 0
      :findings => 1
      :failed => 2
      :unrepaired => 3
    }
  }

  options = cli.read<Options>("cell-audit", reject_repeats: true) catch e { return cli.report(e) }
  {
    exported = read_network(options.exports)
    network = with_plan(take exported.network, options.plan)
    outcome = run(options, network)

    // They come last, so that a long report doesn't bury them.
    warn(exported.empty_files, options.plan?.text(), network)
    outcome.exit_code
  } catch e {
    io.report(Outcome.failed.exit_code, "cell-audit: {system.unquoted_line(e.message)}")
  }
}
