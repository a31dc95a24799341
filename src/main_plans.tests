// What a plan's pools and outside cells do to an audit and a proposal.
import server/scenarios { CommandResult, run_command }
import ./command { expect_proposal, with_tool, write_sketch }

test "cells that list an outside cell can audit clean" with scenarios {
  with_tool(() => {
    files = write_sketch("nr:650688 90..119 A=90 B=90 lte:1300 Macro=77^ A>Macro B>Macro")
    expect run_command(files)
      == CommandResult { stdout: "Audit of 2 cells and 2 neighbor entries: 0 findings\n" }
  })
}

test "an entry for an outside cell is kept and repaired, and stops no move" with scenarios {
  rest = "B=91 H=90 A-H B-H 90..119 lte:1300 Macro=77^ A>Macro H>Macro"
  before = "nr:650688 A=91 {rest} B>Macro=70 nr:650688 H>Gone=99"
  after = "nr:650688 A=92 {rest} B>Macro"
  expect_proposal(before, after, "--remove-unknown", 1, """
    Audit of 3 cells and 8 neighbor entries: 3 findings
      confusion: H's neighbors A and B share PCI 91 on NR 650688
      outdated: B lists Macro with PCI 70 on LTE 1300, but it has PCI 77 on LTE 1300
      unknown: H lists Gone, which is in no export

    Proposal: 4 changes
      A: change its PCI from 91 to 92
      B: update the entry for Macro to PCI 77 on LTE 1300
      H: update the entry for A to PCI 92 on NR 650688
      H: remove the entry for Gone

    Audit after the changes: 0 findings

    """)
}

test "a new PCI avoids the remainders of the neighbors on its frequency" with scenarios {
  rest = "B=90* C=91 Far=92 90..94 lte:1300 D=2 A-B A-C A-D"
  before = "nr:650688 A=90 {rest}"
  after = "nr:650688 A=92 {rest}"
  expect_proposal(before, after, "", 1, """
    Audit of 5 cells and 6 neighbor entries: 1 finding
      collision: neighbors A and B share PCI 90 on NR 650688

    Proposal: 4 changes
      A: change its PCI from 90 to 92
      B: update the entry for A to PCI 92 on NR 650688
      C: update the entry for A to PCI 92 on NR 650688
      D: update the entry for A to PCI 92 on NR 650688

    Audit after the changes: 0 findings

    """)
}

test "even an empty plan makes a new PCI avoid its neighbors' remainders" with scenarios {
  rest = "B=0* C=1 Far=2 A-B A-C plan"
  expect_proposal("nr:650688 A=0 {rest}", "nr:650688 A=5 {rest}", "", 1, """
    Audit of 4 cells and 4 neighbor entries: 1 finding
      collision: neighbors A and B share PCI 0 on NR 650688

    Proposal: 3 changes
      A: change its PCI from 0 to 5
      B: update the entry for A to PCI 5 on NR 650688
      C: update the entry for A to PCI 5 on NR 650688

    Audit after the changes: 0 findings

    """)
}

test "off-plan cells move last, unless they're fixed" with scenarios {
  rest = "B=92 C=100 D=102* Z=90* A-B Y-Z 90..92 100..101 lte:1300 E=7"
  before = "nr:650688 A=89 Y=90 {rest}"
  after = "nr:650688 A=90 Y=91 {rest}"
  expect_proposal(before, after, "", 3, """
    Audit of 7 cells and 4 neighbor entries: 3 findings
      collision: neighbors Y and Z share PCI 90 on NR 650688
      off-plan: A has PCI 89 on NR 650688, which is in no pool
      off-plan: D has PCI 102 on NR 650688, which is in no pool

    Proposal: 4 changes
      A: change its PCI from 89 to 90
      B: update the entry for A to PCI 90 on NR 650688
      Y: change its PCI from 90 to 91
      Z: update the entry for Y to PCI 91 on NR 650688

    Audit after the changes: 1 finding
      off-plan: D has PCI 102 on NR 650688, which is in no pool

    Why they remain:
      D keeps its PCI, because it's fixed

    """)
}

test "cells stay if their pools have no free PCI" with scenarios {
  before = "nr:650688 90..91 A=91 B=91* H=90 X=5 H-A H-B H-X"
  expect_proposal(before, before, "", 3, """
    Audit of 4 cells and 6 neighbor entries: 2 findings
      confusion: H's neighbors A and B share PCI 91 on NR 650688
      off-plan: X has PCI 5 on NR 650688, which is in no pool

    Proposal: 0 changes

    Audit after the changes: 2 findings
      confusion: H's neighbors A and B share PCI 91 on NR 650688
      off-plan: X has PCI 5 on NR 650688, which is in no pool

    Why they remain:
      A keeps its PCI, because its pools have no free one
      B keeps its PCI, because it's fixed
      X keeps its PCI, because its pools have no free one

    """)
}

test "an outside cell can be in a clash, and uses its PCI even if nobody lists it" with scenarios {
  rest = "H=31 Mast=30^ Yard=0^ A>Mast H>Mast H-B"
  before = "nr:650688 A=30* B=30 {rest}"
  after = "nr:650688 A=30* B=2 {rest}"
  expect_proposal(before, after, "", 3, """
    Audit of 3 cells and 4 neighbor entries: 2 findings
      collision: neighbors A and Mast share PCI 30 on NR 650688
      confusion: H's neighbors B and Mast share PCI 30 on NR 650688

    Proposal: 2 changes
      B: change its PCI from 30 to 2
      H: update the entry for B to PCI 2 on NR 650688

    Audit after the changes: 1 finding
      collision: neighbors A and Mast share PCI 30 on NR 650688

    Why they remain:
      A keeps its PCI, because it's fixed
      Mast keeps its PCI, because it's an outside cell

    """)
}
