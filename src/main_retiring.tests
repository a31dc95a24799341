// Removing the entries for unknown cells, with --retire and --remove-unknown.
import server/scenarios { CommandResult, read_file, run_command }
import ./command { expect_proposal, outside, refusal, with_exports, with_tool, write_sketch }

const lists_old_and_yard = "nr:650688 A=1 B=2 A-B A>Old=7 B>Old=7 B>Yard=8"

test "unknown entries are removed only on request" with scenarios {
  with_exports(() => {
    expect run_command("--propose one a.xml").exit_code == 3
    expect run_command("--propose two --remove-unknown a.xml").exit_code == 1
    expect read_file("one")?.contains("<remove-neighbor") == false
    expect read_file("two")?.contains("<remove-neighbor") == true
    expect run_command("--remove-unknown a.xml").exit_code == 2
  })
}

test "when a live cell's export is missing, the report advises --retire" with scenarios {
  expect_proposal("H=1 H>Old=2 H>Live=3", "H=1 H>Live=3", "--retire Old", 3, """
    Audit of 1 cell and 2 neighbor entries: 2 findings
      unknown: H lists Live, which is in no export
      unknown: H lists Old, which is in no export

    Proposal: 1 change
      H: remove the entry for Old

    Audit after the changes: 1 finding
      unknown: H lists Live, which is in no export

    Why they remain:
      H keeps its unknown entries: add the missing exports, or use --retire for each cell that's gone

    """)
}

test "a retired cell's entries go, and another unknown cell's stay" with scenarios {
  after = "nr:650688 A=1 B=2 A-B B>Yard=8"
  expect_proposal(lists_old_and_yard, after, "--retire Old", 3, """
    Audit of 2 cells and 5 neighbor entries: 3 findings
      unknown: A lists Old, which is in no export
      unknown: B lists Old, which is in no export
      unknown: B lists Yard, which is in no export

    Proposal: 2 changes
      A: remove the entry for Old
      B: remove the entry for Old

    Audit after the changes: 1 finding
      unknown: B lists Yard, which is in no export

    Why they remain:
      B keeps its unknown entries: add the missing exports, or use --retire for each cell that's gone

    """)
}

test "a cell that listed a retired cell can move, even to its PCI" with scenarios {
  before = "nr:650688 A=5 B=5* A-B A>Old=0"
  after = "nr:650688 A=0 B=5* A-B"
  expect_proposal(before, after, "--retire Old", 1, """
    Audit of 2 cells and 3 neighbor entries: 2 findings
      collision: neighbors A and B share PCI 5 on NR 650688
      unknown: A lists Old, which is in no export

    Proposal: 3 changes
      A: change its PCI from 5 to 0
      A: remove the entry for Old
      B: update the entry for A to PCI 0 on NR 650688

    Audit after the changes: 0 findings

    """)
}

test "a retired cell's entry goes before its replacement's is added" with scenarios {
  with_tool(() => {
    files = write_sketch("H=1 New=2 H>Old=2 New>H")
    stdout = """
      Audit of 2 cells and 2 neighbor entries: 3 findings
        confusion: H's neighbors New and Old (as listed) share PCI 2 on NR 1
        one-way: New lists H, but H doesn't list New
        unknown: H lists Old, which is in no export

      Proposal: 2 changes
        H: add an entry for New with PCI 2 on NR 1
        H: remove the entry for Old

      Audit after the changes: 0 findings

      """
    expect run_command("--propose out --retire Old {files}")
      == CommandResult { exit_code: 1, stdout }
    expect read_file("out") == """
      <?xml version="1.0" encoding="UTF-8"?>
      <changes>
        <station id="hall">
          <cell id="H">
            <remove-neighbor cell="Old" old-radio="nr" old-arfcn="1" old-pci="2"></remove-neighbor>
            <add-neighbor cell="New" radio="nr" arfcn="1" pci="2"></add-neighbor>
          </cell>
        </station>
      </changes>

      """
  })
}

test "a cell that lists another unknown cell still keeps its PCI" with scenarios {
  before = "nr:650688 A=5 B=5* A-B A>Old=7 A>Yard=8"
  after = "nr:650688 A=5 B=5* A-B A>Yard=8"
  expect_proposal(before, after, "--retire Old", 3, """
    Audit of 2 cells and 4 neighbor entries: 3 findings
      collision: neighbors A and B share PCI 5 on NR 650688
      unknown: A lists Old, which is in no export
      unknown: A lists Yard, which is in no export

    Proposal: 1 change
      A: remove the entry for Old

    Audit after the changes: 2 findings
      collision: neighbors A and B share PCI 5 on NR 650688
      unknown: A lists Yard, which is in no export

    Why they remain:
      A keeps its PCI, because the unknown cell Yard may list it
      B keeps its PCI, because it's fixed
      A keeps its unknown entries: add the missing exports, or use --retire for each cell that's gone

    """)
}

test "all unknown entries go if each cell is named, or with --remove-unknown" with scenarios {
  flags = each(
    "--retire Yard --retire Old --retire Yard",
    "--retire Old --retire Yard",
    "--remove-unknown --retire Old",
  )
  expect_proposal(lists_old_and_yard, "nr:650688 A=1 B=2 A-B", flags, 1, """
    Audit of 2 cells and 5 neighbor entries: 3 findings
      unknown: A lists Old, which is in no export
      unknown: B lists Old, which is in no export
      unknown: B lists Yard, which is in no export

    Proposal: 3 changes
      A: remove the entry for Old
      B: remove the entry for Old
      B: remove the entry for Yard

    Audit after the changes: 0 findings

    """)
}

test "a cell can be retired under a plan" with scenarios {
  rest = "B=91 C=92* A-B C>B C>Yard=95 90..119 lte:1300 Macro=77^ A>Macro"
  before = "nr:650688 A=89 {rest} nr:650688 A>Old=93 B>Old=92"
  after = "nr:650688 A=90 {rest} B>C"
  expect_proposal(before, after, "--retire Old", 3, """
    Audit of 3 cells and 7 neighbor entries: 6 findings
      confusion: B's neighbors C and Old (as listed) share PCI 92 on NR 650688
      one-way: C lists B, but B doesn't list C
      unknown: A lists Old, which is in no export
      unknown: B lists Old, which is in no export
      unknown: C lists Yard, which is in no export
      off-plan: A has PCI 89 on NR 650688, which is in no pool

    Proposal: 5 changes
      A: change its PCI from 89 to 90
      A: remove the entry for Old
      B: update the entry for A to PCI 90 on NR 650688
      B: add an entry for C with PCI 92 on NR 650688
      B: remove the entry for Old

    Audit after the changes: 1 finding
      unknown: C lists Yard, which is in no export

    Why they remain:
      C keeps its unknown entries: add the missing exports, or use --retire for each cell that's gone

    """)
}

test "a fixed list keeps its entry for a retired cell, and the report says why" with scenarios {
  expect_proposal("A=1 K=2! A>Old=7 K>Old=7", "A=1 K=2! K>Old=7", "--retire Old", 3, """
    Audit of 2 cells and 2 neighbor entries: 2 findings
      unknown: A lists Old, which is in no export
      unknown: K lists Old, which is in no export

    Proposal: 1 change
      A: remove the entry for Old

    Audit after the changes: 1 finding
      unknown: K lists Old, which is in no export

    Why they remain:
      K keeps its neighbor list, because it's fixed

    """)
}

test "a fixed list keeps that entry even when its neighbor's goes" with scenarios {
  after = "nr:650688 A=1 K=2! A-K K>Old=7"
  expect_proposal("{after} A>Old=7", after, "--retire Old", 3, """
    Audit of 2 cells and 4 neighbor entries: 2 findings
      unknown: A lists Old, which is in no export
      unknown: K lists Old, which is in no export

    Proposal: 1 change
      A: remove the entry for Old

    Audit after the changes: 1 finding
      unknown: K lists Old, which is in no export

    Why they remain:
      K keeps its neighbor list, because it's fixed

    """)
}

test "an exported cell can't be retired, even from a sound network" with scenarios {
  with_tool(() => {
    files = write_sketch("nr:650688 A=1 B=2 A-B")
    expect run_command("--propose out --retire B {files}")
      == refusal(`can't retire "B": it's still in station hall's export`)
    expect read_file("out") is none
  })
}

test "a name that can't be retired stops the run, with no report or change file" with scenarios {
  (typo, exported) = (
    `can't retire "yard": no entry gives that name`,
    `can't retire "B": it's still in station hall's export`,
  )
  (flags, message) = each(
    ("--retire Old --retire yard", typo),
    ("--remove-unknown --retire yard --retire yard", typo),
    ("--retire B", exported),
    ("--retire yard --retire B", "{exported}; {typo}"),
    ("--plan plan.xml --retire Yard", `can't retire "Yard": it's an outside cell in the plan`),
  )
  with_tool(() => {
    files = write_sketch(lists_old_and_yard)
    scenarios.write_file("plan.xml", "<plan>{outside("Yard")}</plan>")
    expect run_command("--propose out {flags} {files}") == refusal(message)
    expect read_file("out") is none
  })
}

test "--retire needs --propose, and is in the help" with scenarios {
  with_tool(() => {
    files = write_sketch(lists_old_and_yard)
    ran = run_command("--retire Old {files}")
    expect ran.exit_code == 2 and ran.stdout.is_empty()
    expect ran.stderr.contains("--retire needs --propose")
    expect run_command("--help").stdout.contains("--retire CELL")
  })
}
