// Runs the command on generated networks.
import server/scenarios { CommandResult, read_file, run_command }
import ./command { with_tool }
import ./model
import ./network { Network }
import ./operator
import ./proposal { propose }
import ./removal { Removal }
import ./sketch { DrawnNetwork, DrawnPlan, Station }

// Returns the files' names, in order.
fn write_exports(network: Network) -> List<Text> {
  Station.all.map(station => {
    scenarios.write_file("{station.name}.xml", operator.export_of(network, station.name))
    "{station.name}.xml"
  })
}

fn expect_as_the_model(
  drawn: DrawnNetwork,
  plan: DrawnPlan?,
  remove_unknown: Bool,
  retired: [Text] = [],
) {
  with_tool(() => {
    before = drawn.build(plan)
    var files = write_exports(before)
    if plan is some(given) {
      scenarios.write_file("plan.xml", operator.plan_of(given.pools(), given.build().outside))
      files.push("--plan plan.xml")
    }

    first_report = model.audit_report(before)
    first_code: u8 = if model.finding_lines(before).is_empty() { 0 } else { 1 }
    stderr = model.warnings(before, plan)
    expect run_command(files.join(" "))
      == CommandResult { exit_code: first_code, stdout: first_report, stderr }

    flag = if remove_unknown { "--remove-unknown" } else { "" }
    files.append(retired.map(id => "--retire {id}"))
    ran = run_command("--propose one {flag} {files.join(" ")}")
    if not retired.all(id => model.can_retire(before, id)) {
      expect ran.exit_code == 2 and ran.stdout.is_empty() and read_file("one") is none
      expect retired.all(id => ran.stderr.contains("\"{id}\"") != model.can_retire(before, id))
      return
    }

    after = operator.apply(before, read_file("one") else panic("no change file"))
    pruned = model.without_retired(before, Set.of(retired))
    expect after == propose(pruned, Removal(remove_unknown)).after
    expect ran == CommandResult {
      exit_code: if model.finding_lines(after).is_empty() { first_code } else { 3 },
      stdout: "{first_report}\n{model.proposal_report(before, after)}",
      stderr,
    }

    expect run_command("--propose two {flag} {files.reversed().join(" ")}") == ran
    expect read_file("two") == read_file("one")
  })
}

test "the report, the warnings, the change file and the exit code are the model's" (
  drawn: DrawnNetwork,
  remove_unknown: Bool,
) with scenarios {
  expect_as_the_model(drawn, none, remove_unknown)
}

test "they're the model's with a plan too" (
  drawn: DrawnNetwork,
  plan: DrawnPlan,
  remove_unknown: Bool,
) with scenarios {
  expect_as_the_model(drawn, plan, remove_unknown)
}

test "they're the model's with retired cells too" (
  drawn: DrawnNetwork,
  plan: DrawnPlan?,
  remove_unknown: Bool,
) with scenarios {
  retired = each("gone", "lost gone lost", "gone a").words().map(name => "{name}")
  expect_as_the_model(drawn, plan, remove_unknown, retired)
}

test "following the report's advice costs no entry for a cell whose export is missing" (
  drawn: DrawnNetwork,
  missing: Station,
) with scenarios {
  with_tool(() => {
    real = drawn.build()
    files = write_exports(real).filter(file => file != "{missing.name}.xml").join(" ")
    report = run_command("--propose one {files}").stdout

    // Every option that the report names is used, and --retire names the cells that are gone.
    gone = real.entries.keys()
      .filter(link => real.cells[link.from].station != missing.name and not real.cells.has(link.to))
    advice = report.words().filter(word => word.starts_with("--")).flat_map(option => {
      if option == "--retire" { gone.map(link => "--retire {link.to}") } else { ["{option}"] }
    })

    expect run_command("--propose two {advice.join(" ")} {files}").exit_code != 2
    after = operator.apply(real, read_file("two") else panic("no change file"))
    expect real.entries.all((link, _) => after.entries.has(link) or not real.cells.has(link.to))
  })
}
