import ./model
import ./network { Cell }
import ./proposal { propose }
import ./removal { Removal }
import ./sketch { DrawnNetwork, DrawnPlan, nr, sketch }

test "each kind of finding has its line" {
  network = sketch("d=4 c=2 b=2 a=1 a>d=2 d>a a-c a-b b>c c>gone=7 2..3")
  expect of_audit(network, audit.audit(network)) == """
    Audit of 4 cells and 8 neighbor entries: 7 findings
      collision: neighbors b and c share PCI 2 on NR 1
      confusion: a's neighbors b, c and d (as listed) share PCI 2 on NR 1
      outdated: a lists d with PCI 2 on NR 1, but it has PCI 4 on NR 1
      one-way: b lists c, but c doesn't list b
      unknown: c lists gone, which is in no export
      off-plan: a has PCI 1 on NR 1, which is in no pool
      off-plan: d has PCI 4 on NR 1, which is in no pool

    """
}

test "each kind of change has its line" {
  expect of_proposal(propose(sketch("a=0 b=0 b>a b>gone=7"), :all_unknown)) == """
    Proposal: 4 changes
      a: change its PCI from 0 to 1
      a: add an entry for b with PCI 0 on NR 1
      b: update the entry for a to PCI 1 on NR 1
      b: remove the entry for gone

    Audit after the changes: 0 findings

    """
}

test "what remains is explained" {
  expect of_proposal(propose(sketch("a=0! b=0 c=0 a-b c>a c>gone=7"))).ends_with("""
    Why they remain:
      a keeps its PCI, because it's fixed
      b keeps its PCI, because the fixed cell a lists it
      c keeps its PCI, because the unknown cell gone may list it
      a keeps its neighbor list, because it's fixed
      c keeps its unknown entries: add the missing exports, or use --retire for each cell that's gone

    """)
}

test "the repairs that are left out come last, by their list and then their neighbor" {
  network = sketch("z=5! g=5* g2=5* c=5* b=5* a=5* c>g2 g>b=9 b>g c>g a>g a>z g2>gone=7")
  expect list_reasons(network, audit.audit(network)) == [
    "g2 keeps its unknown entries: add the missing exports, or use --retire for each cell that's gone",
    "z keeps its neighbor list, because it's fixed",
    "g gets no entry for a, because it would clash",
    "g keeps its outdated entry for b, because the right one would clash",
    "g gets no entry for c, because it would clash",
    "g2 gets no entry for c, because it would clash",
  ]
}

test "running out of PCIs is explained" {
  var network = sketch("a=0 hub=0* a-hub")
  for pci in 1..=1007 {
    network.put_entry(Link { from: "hub", to: "gone{pci}" }, nr(pci))
  }

  expect of_proposal(propose(network))
    .contains("a keeps its PCI, because every other one is taken nearby")
}

test "the reason names pools only on a frequency that has one" {
  var network = sketch("a=0 0..0")
  network.put_cell("b", Cell { station: "hall", signal: Signal { ..nr(0), arfcn: 2 } })
  expect kept_pci_line(network, "a") == "a keeps its PCI, because its pools have no free one"
  expect kept_pci_line(network, "b") == "b keeps its PCI, because every other one is taken nearby"
}

test "both reports are the model's" (drawn: DrawnNetwork, plan: DrawnPlan, remove_unknown: Bool) {
  network = each(drawn.build(), drawn.build(plan))
  proposal = propose(network, Removal(remove_unknown))
  expect of_audit(network, audit.audit(network)) == model.audit_report(network)
  expect of_proposal(proposal) == model.proposal_report(network, proposal.after)
}
