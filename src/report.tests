import ./sketch { sketch }

test "each kind of finding has its line" {
  network = sketch("d=4 c=2 b=2 a=1 a>d=2 d>a a-c a-b b>c c>gone=7")
  expect of_audit(network, audit.audit(network)) == """
    Audit of 4 cells and 8 neighbor entries: 5 findings
      collision: neighbors b and c share PCI 2 on NR 1
      confusion: a's neighbors b, c and d (as listed) share PCI 2 on NR 1
      outdated: a lists d with PCI 2 on NR 1, but it has PCI 4 on NR 1
      one-way: b lists c, but c doesn't list b
      unknown: c lists gone, which is in no export

    """
}
