// Audits a network that's been loaded, prints the reports, and saves any change file.
import io
import ./audit { audit, is_sound }
import ./change_file
import ./failure { Failure }
import ./network { Network }
import ./options { Options }
import ./proposal { propose }
import ./removal { Removal }
import ./report
import ./retirement { can_retire }

pub table Outcome | exit_code: u8 {
  clean           | 0
  findings        | 1
  failed          | 2
  unrepaired      | 3
}

pub fn run(options: Options, network: Network) -> Outcome {
  spec first_report = report.of_audit(network, audit(network))
  spec proposed = propose(network, Removal(options.remove_unknown, options.retire))

  // Nothing is saved but the change file for the proposal that the user asked for.
  claim if options.propose is none { io.save_new never called }
  claim before io.save_new(path, contents, _) {
    options.propose is some(file)
      and path == file.path()
      and any change_file.render(rendered, changes) returned xml {
        contents == xml.bytes and identical(rendered, network) and changes == proposed.changes
      }
  }

  // Without --remove-unknown, no entry is removed unless the user named its cell.
  claim before change_file.render(_, changes) {
    options.remove_unknown or every change in changes {
      if change is :entry(link, _, none) { options.retire.has(link.to) }
    }
  }

  // A name that can't be retired stops the run, with no report and no change file.
  claim if any id in options.retire { not can_retire(network, id) } {
    fails and io.printed() == "".bytes and io.save_new never called
  }

  // A run that ends well has saved it, and has printed the reports and no more.
  claim if succeeds and options.propose is none { io.printed() == first_report.bytes }
  claim if succeeds and options.propose is not none {
    io.save_new returned _ and io.printed() == first_report + "\n" + report.of_proposal(proposed)
  }

  claim if succeeds {
    result
      == if is_sound(network) {
        :clean
      } else if options.propose is none or is_sound(proposed.after) {
        :findings
      } else {
        :unrepaired
      }
  }

  problems = retirement.problems(network, Set.of(options.retire))
  if not problems.is_empty() { fail Failure { message: problems.join("; ") } }

  findings = audit(network)
  print(report.of_audit(network, findings))
  if options.propose is some(file) {
    proposal = propose(network, Removal(options.remove_unknown, options.retire))
    io.save_new(file.path(), change_file.render(network, proposal.changes)) catch e {
      fail Failure { message: "can't write the change file: {e.unquoted()}" }
    }

    print("\n" + report.of_proposal(proposal))
    if proposal.remaining.count() > 0 { return :unrepaired }
  }

  if findings.count() == 0 { :clean } else { :findings }
}

fn print(text: Str) {
  io.write_stdout(text) catch e { fail Failure { message: "the report is incomplete: {e}" } }
}
