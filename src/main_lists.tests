// Which entries a proposal repairs, and which it leaves because they would clash.
import server/scenarios
import ./command { expect_proposal }

test "an entry isn't added if its list couldn't tell it from another" with scenarios {
  before = "H=1 A=5* B=5* H-A B>H"
  expect_proposal(before, before, "", 3, """
    Audit of 3 cells and 3 neighbor entries: 2 findings
      confusion: H's neighbors A and B share PCI 5 on NR 1
      one-way: B lists H, but H doesn't list B

    Proposal: 0 changes

    Audit after the changes: 2 findings
      confusion: H's neighbors A and B share PCI 5 on NR 1
      one-way: B lists H, but H doesn't list B

    Why they remain:
      A keeps its PCI, because it's fixed
      B keeps its PCI, because it's fixed
      H gets no entry for B, because it would clash

    """)
}

test "an entry stays outdated if the right one would clash, and no cell gets its PCI"
    with scenarios {
  before = "H=1 A=5* B=5* C=3 D=3* H-A H>B=0 B>H H-C H-D"
  after = "H=1 A=5* B=5* C=2 D=3* H-A H>B=0 B>H H-C H-D"
  expect_proposal(before, after, "", 3, """
    Audit of 5 cells and 8 neighbor entries: 3 findings
      confusion: H's neighbors A and B share PCI 5 on NR 1
      confusion: H's neighbors C and D share PCI 3 on NR 1
      outdated: H lists B with PCI 0 on NR 1, but it has PCI 5 on NR 1

    Proposal: 2 changes
      C: change its PCI from 3 to 2
      H: update the entry for C to PCI 2 on NR 1

    Audit after the changes: 2 findings
      confusion: H's neighbors A and B share PCI 5 on NR 1
      outdated: H lists B with PCI 0 on NR 1, but it has PCI 5 on NR 1

    Why they remain:
      A keeps its PCI, because it's fixed
      B keeps its PCI, because it's fixed
      H keeps its outdated entry for B, because the right one would clash

    """)
}

test "no entry is added with its list's own PCI, and neither of two that would share one"
    with scenarios {
  before = "H=5* B=5* G=2 A=7* C=7* B>H A>G C>G"
  expect_proposal(before, before, "", 3, """
    Audit of 5 cells and 3 neighbor entries: 5 findings
      collision: neighbors B and H share PCI 5 on NR 1
      confusion: G's neighbors A and C share PCI 7 on NR 1
      one-way: A lists G, but G doesn't list A
      one-way: B lists H, but H doesn't list B
      one-way: C lists G, but G doesn't list C

    Proposal: 0 changes

    Audit after the changes: 5 findings
      collision: neighbors B and H share PCI 5 on NR 1
      confusion: G's neighbors A and C share PCI 7 on NR 1
      one-way: A lists G, but G doesn't list A
      one-way: B lists H, but H doesn't list B
      one-way: C lists G, but G doesn't list C

    Why they remain:
      A keeps its PCI, because it's fixed
      B keeps its PCI, because it's fixed
      C keeps its PCI, because it's fixed
      H keeps its PCI, because it's fixed
      G gets no entry for A, because it would clash
      G gets no entry for C, because it would clash
      H gets no entry for B, because it would clash

    """)
}

test "an entry is added if a new PCI ends its clash" with scenarios {
  before = "H=1 A=5* B=5 H-A B>H"
  after = "H=1 A=5* B=0 H-A H-B"
  expect_proposal(before, after, "", 1, """
    Audit of 3 cells and 3 neighbor entries: 2 findings
      confusion: H's neighbors A and B share PCI 5 on NR 1
      one-way: B lists H, but H doesn't list B

    Proposal: 2 changes
      B: change its PCI from 5 to 0
      H: add an entry for B with PCI 0 on NR 1

    Audit after the changes: 0 findings

    """)
}

test "a cell moves out of a clash with an entry that stays outdated" with scenarios {
  before = "H=1 A=5* B=5* C=9 H-A H>B=9 B>H C>H"
  after = "H=1 A=5* B=5* C=0 H-A H>B=9 B>H H-C"
  expect_proposal(before, after, "", 3, """
    Audit of 4 cells and 5 neighbor entries: 4 findings
      confusion: H's neighbors A and B share PCI 5 on NR 1
      confusion: H's neighbors B (as listed) and C share PCI 9 on NR 1
      outdated: H lists B with PCI 9 on NR 1, but it has PCI 5 on NR 1
      one-way: C lists H, but H doesn't list C

    Proposal: 2 changes
      C: change its PCI from 9 to 0
      H: add an entry for C with PCI 0 on NR 1

    Audit after the changes: 2 findings
      confusion: H's neighbors A and B share PCI 5 on NR 1
      outdated: H lists B with PCI 9 on NR 1, but it has PCI 5 on NR 1

    Why they remain:
      A keeps its PCI, because it's fixed
      B keeps its PCI, because it's fixed
      H keeps its outdated entry for B, because the right one would clash

    """)
}

test "two entries that have each other's PCIs are both updated" with scenarios {
  before = "H=1 A=5* B=6* H>A=6 H>B=5 A>H B>H"
  after = "H=1 A=5* B=6* H-A H-B"
  expect_proposal(before, after, "", 1, """
    Audit of 3 cells and 4 neighbor entries: 4 findings
      confusion: H's neighbors A (as listed) and B share PCI 6 on NR 1
      confusion: H's neighbors A and B (as listed) share PCI 5 on NR 1
      outdated: H lists A with PCI 6 on NR 1, but it has PCI 5 on NR 1
      outdated: H lists B with PCI 5 on NR 1, but it has PCI 6 on NR 1

    Proposal: 2 changes
      H: update the entry for A to PCI 5 on NR 1
      H: update the entry for B to PCI 6 on NR 1

    Audit after the changes: 0 findings

    """)
}

test "an entry isn't added if it would clash with an unknown one" with scenarios {
  before = "H=1 K=2! B=5* H>X=5 B>H B>K"
  expect_proposal(before, before, "", 3, """
    Audit of 3 cells and 3 neighbor entries: 4 findings
      confusion: H's neighbors B and X (as listed) share PCI 5 on NR 1
      one-way: B lists H, but H doesn't list B
      one-way: B lists K, but K doesn't list B
      unknown: H lists X, which is in no export

    Proposal: 0 changes

    Audit after the changes: 4 findings
      confusion: H's neighbors B and X (as listed) share PCI 5 on NR 1
      one-way: B lists H, but H doesn't list B
      one-way: B lists K, but K doesn't list B
      unknown: H lists X, which is in no export

    Why they remain:
      B keeps its PCI, because it's fixed
      H keeps its unknown entries: add the missing exports, or use --retire for each cell that's gone
      K keeps its neighbor list, because it's fixed
      H gets no entry for B, because it would clash

    """)
}

test "an entry is added if --remove-unknown ends its clash" with scenarios {
  before = "H=1 B=5* H>X=5 B>H"
  after = "H=1 B=5* H-B"
  expect_proposal(before, after, "--remove-unknown", 1, """
    Audit of 2 cells and 2 neighbor entries: 3 findings
      confusion: H's neighbors B and X (as listed) share PCI 5 on NR 1
      one-way: B lists H, but H doesn't list B
      unknown: H lists X, which is in no export

    Proposal: 2 changes
      H: add an entry for B with PCI 5 on NR 1
      H: remove the entry for X

    Audit after the changes: 0 findings

    """)
}
