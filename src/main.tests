// These tests run the real main, and the real Go code, on a simulated machine.
import server/scenarios { CommandResult, read_file, run_command }
import ./command {
  expect_proposal, export, outside, refusal, with_exports, with_tool, write_sketch,
}
import ./model
import ./operator
import ./sketch { DrawnNetwork, DrawnPlan, Station }

const clash_report = """
  Audit of 2 cells and 2 neighbor entries: 2 findings
    collision: neighbors a and b share PCI 1 on NR 1
    outdated: a lists b with PCI 2 on NR 1, but it has PCI 1 on NR 1

  """

test "a sound network exits with 0" with scenarios {
  with_exports(() => {
    expect run_command("a.xml b.xml")
      == CommandResult { stdout: "Audit of 2 cells and 2 neighbor entries: 0 findings\n" }
  })
}

test "findings exit with 1, whatever the order of the exports" with scenarios {
  with_exports(() => {
    expect run_command("a.xml b-clash.xml") == CommandResult { exit_code: 1, stdout: clash_report }
    expect run_command("b-clash.xml a.xml") == CommandResult { exit_code: 1, stdout: clash_report }
  })
}

test "a proposal is saved, and audited again" with scenarios {
  with_exports(() => {
    stdout = """
      {clash_report}
      Proposal: 3 changes
        a: change its PCI from 1 to 0
        a: update the entry for b to PCI 1 on NR 1
        b: update the entry for a to PCI 0 on NR 1

      Audit after the changes: 0 findings

      """
    expect run_command("--propose one a.xml b-clash.xml") == CommandResult { exit_code: 1, stdout }
    expect run_command("--propose two b-clash.xml a.xml") == CommandResult { exit_code: 1, stdout }
    expect read_file("one")?.contains(`<set-pci pci="0" old-pci="1">`) == true
    expect read_file("one") == read_file("two")
  })
}

test "findings that the proposal leaves exit with 3" with scenarios {
  with_exports(() => {
    scenarios.write_file("b-fixed.xml", export("b", 1, "a", 1, fixed: "true"))
    expect run_command("--propose one a.xml b-fixed.xml").exit_code == 3
    expect run_command("--propose two a.xml b.xml").exit_code == 0
  })
}

test "unknown entries are removed only on request" with scenarios {
  with_exports(() => {
    expect run_command("--propose one a.xml").exit_code == 3
    expect run_command("--propose two --remove-unknown a.xml").exit_code == 1
    expect read_file("one")?.contains("<remove-neighbor") == false
    expect read_file("two")?.contains("<remove-neighbor") == true
    expect run_command("--remove-unknown a.xml").exit_code == 2
  })
}

test "an export that's taken for the change file isn't overwritten" with scenarios {
  with_exports(() => {
    ran = run_command("--propose a.xml b.xml")
    expect ran.exit_code == 2
    expect ran.stderr == "cell-audit: can't write the change file: a.xml: it already exists\n"
    expect read_file("a.xml") == export("a", 1, "b", 2)
  })
}

test "whatever fails, the change file is whole or absent" with scenarios {
  with_exports(() => scenarios.check_all_or_nothing("--propose out a.xml b.xml"))
}

test "of two runs that write one change file, one is refused" with scenarios {
  with_exports(
    () => scenarios.check_concurrent("--propose out a.xml b.xml", "--propose out a.xml b-clash.xml")
  )
}

// Returns the files' names, in order.
fn write_exports(network: Network) -> List<Text> {
  Station.all.map(station => {
    scenarios.write_file("{station.name}.xml", operator.export_of(network, station.name))
    "{station.name}.xml"
  })
}

fn expect_as_the_model(
  drawn: DrawnNetwork,
  plan: DrawnPlan?,
  remove_unknown: Bool,
  retired: [Text] = [],
) {
  with_tool(() => {
    before = drawn.build(plan)
    var files = write_exports(before)
    if plan is some(given) {
      scenarios.write_file("plan.xml", operator.plan_of(given.pools(), given.build().outside))
      files.push("--plan plan.xml")
    }

    first_report = model.audit_report(before)
    first_code: u8 = if model.finding_lines(before).is_empty() { 0 } else { 1 }
    stderr = model.warnings(before, plan)
    expect run_command(files.join(" "))
      == CommandResult { exit_code: first_code, stdout: first_report, stderr }

    flag = if remove_unknown { "--remove-unknown" } else { "" }
    files.append(retired.map(id => "--retire {id}"))
    ran = run_command("--propose one {flag} {files.join(" ")}")
    if not retired.all(id => model.can_retire(before, id)) {
      expect ran.exit_code == 2 and ran.stdout.is_empty() and read_file("one") is none
      expect retired.all(id => ran.stderr.contains("\"{id}\"") != model.can_retire(before, id))
      return
    }

    after = operator.apply(before, read_file("one") else panic("no change file"))
    expect after == propose(model.without_retired(before, Set.of(retired)), remove_unknown).after
    expect ran == CommandResult {
      exit_code: if model.finding_lines(after).is_empty() { first_code } else { 3 },
      stdout: "{first_report}\n{model.proposal_report(before, after)}",
      stderr,
    }

    expect run_command("--propose two {flag} {files.reversed().join(" ")}") == ran
    expect read_file("two") == read_file("one")
  })
}

test "the report, the warnings, the change file and the exit code are the model's" (
  drawn: DrawnNetwork,
  remove_unknown: Bool,
) with scenarios {
  expect_as_the_model(drawn, none, remove_unknown)
}

test "they're the model's with a plan too" (
  drawn: DrawnNetwork,
  plan: DrawnPlan,
  remove_unknown: Bool,
) with scenarios {
  expect_as_the_model(drawn, plan, remove_unknown)
}

test "they're the model's with retired cells too" (
  drawn: DrawnNetwork,
  plan: DrawnPlan?,
  remove_unknown: Bool,
) with scenarios {
  retired = each("gone", "lost gone lost", "gone a").words().map(name => "{name}")
  expect_as_the_model(drawn, plan, remove_unknown, retired)
}

test "following the report's advice costs no entry for a cell whose export is missing" (
  drawn: DrawnNetwork,
  missing: Station,
) with scenarios {
  with_tool(() => {
    real = drawn.build()
    files = write_exports(real).filter(file => file != "{missing.name}.xml").join(" ")
    report = run_command("--propose one {files}").stdout

    // Every option that the report names is used, and --retire names the cells that are gone.
    gone = real.entries.keys()
      .filter(link => real.cells[link.from].station != missing.name and not real.cells.has(link.to))
    advice = report.words().filter(word => word.starts_with("--")).flat_map(option => {
      if option == "--retire" { gone.map(link => "--retire {link.to}") } else { ["{option}"] }
    })

    expect run_command("--propose two {advice.join(" ")} {files}").exit_code != 2
    after = operator.apply(real, read_file("two") else panic("no change file"))
    expect real.entries.all((link, _) => after.entries.has(link) or not real.cells.has(link.to))
  })
}

test "a second --plan or --propose stops the run, so no file is passed over" with scenarios {
  (flags, option) = each(
    ("--plan outside.xml --plan pools.xml --propose out --remove-unknown a.xml", "--plan"),
    ("--plan=outside.xml a.xml --plan pools.xml", "--plan"),
    ("--plan pools.xml --plan pools.xml a.xml", "--plan"),
    ("--propose out --propose other a.xml", "--propose"),
    ("--propose=out a.xml --propose=out", "--propose"),
  )
  with_exports(() => {
    scenarios.write_file("outside.xml", "<plan>{outside("b")}</plan>")
    scenarios.write_file("pools.xml", "<plan><pool radio='nr' arfcn='1' from='0' to='9'/></plan>")
    ran = run_command(flags)
    expect ran.exit_code == 2 and ran.stdout.is_empty()
    expect ran.stderr.contains("{option} was given twice")
    expect read_file("out") is none and read_file("other") is none
  })
}

const lists_old_and_yard = "nr:650688 A=1 B=2 A-B A>Old=7 B>Old=7 B>Yard=8"

test "when a live cell's export is missing, the report advises --retire" with scenarios {
  expect_proposal("H=1 H>Old=2 H>Live=3", "H=1 H>Live=3", "--retire Old", 3, """
    Audit of 1 cell and 2 neighbor entries: 2 findings
      unknown: H lists Live, which is in no export
      unknown: H lists Old, which is in no export

    Proposal: 1 change
      H: remove the entry for Old

    Audit after the changes: 1 finding
      unknown: H lists Live, which is in no export

    Why they remain:
      H keeps its unknown entries: add the missing exports, or use --retire for each cell that's gone

    """)
}

test "a retired cell's entries go, and another unknown cell's stay" with scenarios {
  after = "nr:650688 A=1 B=2 A-B B>Yard=8"
  expect_proposal(lists_old_and_yard, after, "--retire Old", 3, """
    Audit of 2 cells and 5 neighbor entries: 3 findings
      unknown: A lists Old, which is in no export
      unknown: B lists Old, which is in no export
      unknown: B lists Yard, which is in no export

    Proposal: 2 changes
      A: remove the entry for Old
      B: remove the entry for Old

    Audit after the changes: 1 finding
      unknown: B lists Yard, which is in no export

    Why they remain:
      B keeps its unknown entries: add the missing exports, or use --retire for each cell that's gone

    """)
}

test "a cell that listed a retired cell can move, even to its PCI" with scenarios {
  before = "nr:650688 A=5 B=5* A-B A>Old=0"
  after = "nr:650688 A=0 B=5* A-B"
  expect_proposal(before, after, "--retire Old", 1, """
    Audit of 2 cells and 3 neighbor entries: 2 findings
      collision: neighbors A and B share PCI 5 on NR 650688
      unknown: A lists Old, which is in no export

    Proposal: 3 changes
      A: change its PCI from 5 to 0
      A: remove the entry for Old
      B: update the entry for A to PCI 0 on NR 650688

    Audit after the changes: 0 findings

    """)
}

test "a retired cell's entry goes before its replacement's is added" with scenarios {
  with_tool(() => {
    files = write_sketch("H=1 New=2 H>Old=2 New>H")
    stdout = """
      Audit of 2 cells and 2 neighbor entries: 3 findings
        confusion: H's neighbors New and Old (as listed) share PCI 2 on NR 1
        one-way: New lists H, but H doesn't list New
        unknown: H lists Old, which is in no export

      Proposal: 2 changes
        H: add an entry for New with PCI 2 on NR 1
        H: remove the entry for Old

      Audit after the changes: 0 findings

      """
    expect run_command("--propose out --retire Old {files}")
      == CommandResult { exit_code: 1, stdout }
    expect read_file("out") == """
      <?xml version="1.0" encoding="UTF-8"?>
      <changes>
        <station id="hall">
          <cell id="H">
            <remove-neighbor cell="Old" old-radio="nr" old-arfcn="1" old-pci="2"></remove-neighbor>
            <add-neighbor cell="New" radio="nr" arfcn="1" pci="2"></add-neighbor>
          </cell>
        </station>
      </changes>

      """
  })
}

test "a cell that lists another unknown cell still keeps its PCI" with scenarios {
  before = "nr:650688 A=5 B=5* A-B A>Old=7 A>Yard=8"
  after = "nr:650688 A=5 B=5* A-B A>Yard=8"
  expect_proposal(before, after, "--retire Old", 3, """
    Audit of 2 cells and 4 neighbor entries: 3 findings
      collision: neighbors A and B share PCI 5 on NR 650688
      unknown: A lists Old, which is in no export
      unknown: A lists Yard, which is in no export

    Proposal: 1 change
      A: remove the entry for Old

    Audit after the changes: 2 findings
      collision: neighbors A and B share PCI 5 on NR 650688
      unknown: A lists Yard, which is in no export

    Why they remain:
      A keeps its PCI, because the unknown cell Yard may list it
      B keeps its PCI, because it's fixed
      A keeps its unknown entries: add the missing exports, or use --retire for each cell that's gone

    """)
}

test "all unknown entries go if each cell is named, or with --remove-unknown" with scenarios {
  flags = each(
    "--retire Yard --retire Old --retire Yard",
    "--retire Old --retire Yard",
    "--remove-unknown --retire Old",
  )
  expect_proposal(lists_old_and_yard, "nr:650688 A=1 B=2 A-B", flags, 1, """
    Audit of 2 cells and 5 neighbor entries: 3 findings
      unknown: A lists Old, which is in no export
      unknown: B lists Old, which is in no export
      unknown: B lists Yard, which is in no export

    Proposal: 3 changes
      A: remove the entry for Old
      B: remove the entry for Old
      B: remove the entry for Yard

    Audit after the changes: 0 findings

    """)
}

test "a cell can be retired under a plan" with scenarios {
  rest = "B=91 C=92* A-B C>B C>Yard=95 90..119 lte:1300 Macro=77^ A>Macro"
  before = "nr:650688 A=89 {rest} nr:650688 A>Old=93 B>Old=92"
  after = "nr:650688 A=90 {rest} B>C"
  expect_proposal(before, after, "--retire Old", 3, """
    Audit of 3 cells and 7 neighbor entries: 6 findings
      confusion: B's neighbors C and Old (as listed) share PCI 92 on NR 650688
      one-way: C lists B, but B doesn't list C
      unknown: A lists Old, which is in no export
      unknown: B lists Old, which is in no export
      unknown: C lists Yard, which is in no export
      off-plan: A has PCI 89 on NR 650688, which is in no pool

    Proposal: 5 changes
      A: change its PCI from 89 to 90
      A: remove the entry for Old
      B: update the entry for A to PCI 90 on NR 650688
      B: add an entry for C with PCI 92 on NR 650688
      B: remove the entry for Old

    Audit after the changes: 1 finding
      unknown: C lists Yard, which is in no export

    Why they remain:
      C keeps its unknown entries: add the missing exports, or use --retire for each cell that's gone

    """)
}

test "a fixed list keeps its entry for a retired cell, and the report says why" with scenarios {
  expect_proposal("A=1 K=2! A>Old=7 K>Old=7", "A=1 K=2! K>Old=7", "--retire Old", 3, """
    Audit of 2 cells and 2 neighbor entries: 2 findings
      unknown: A lists Old, which is in no export
      unknown: K lists Old, which is in no export

    Proposal: 1 change
      A: remove the entry for Old

    Audit after the changes: 1 finding
      unknown: K lists Old, which is in no export

    Why they remain:
      K keeps its neighbor list, because it's fixed

    """)
}

test "a name that can't be retired stops the run, with no report or change file" with scenarios {
  (typo, exported) = (
    `can't retire "yard": no entry gives that name`,
    `can't retire "B": it's still in station hall's export`,
  )
  (flags, message) = each(
    ("--retire Old --retire yard", typo),
    ("--remove-unknown --retire yard --retire yard", typo),
    ("--retire B", exported),
    ("--retire yard --retire B", "{exported}; {typo}"),
    ("--plan plan.xml --retire Yard", `can't retire "Yard": it's an outside cell in the plan`),
  )
  with_tool(() => {
    files = write_sketch(lists_old_and_yard)
    scenarios.write_file("plan.xml", "<plan>{outside("Yard")}</plan>")
    expect run_command("--propose out {flags} {files}") == refusal(message)
    expect read_file("out") is none
  })
}

test "--retire needs --propose, and is in the help" with scenarios {
  with_tool(() => {
    files = write_sketch(lists_old_and_yard)
    ran = run_command("--retire Old {files}")
    expect ran.exit_code == 2 and ran.stdout.is_empty()
    expect ran.stderr.contains("--retire needs --propose")
    expect run_command("--help").stdout.contains("--retire CELL")
  })
}
