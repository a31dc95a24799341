import ./model
import ./network { Cell }
import ./radio { Signal }
import ./sketch { DrawnNetwork, nr, sketch }

const a_to_b = Link { from: "a", to: "b" }

expect audit(sketch("")).count() == 0
expect audit(sketch("a=1 b=2 c=3 a-b b-c")).count() == 0

test "a link with no way back is one-way" {
  findings = audit(sketch("a=1 b=2 a>b"))
  expect findings.one_way == [a_to_b] and findings.count() == 1
}

test "an entry is outdated if its PCI, channel or radio is wrong" {
  var network = sketch("a=1 b=2 a-b")
  network.put_entry(
    a_to_b,
    each(nr(3), Signal { ..nr(2), arfcn: 2 }, Signal { ..nr(2), radio: :lte }),
  )
  findings = audit(network)
  expect findings.outdated == [a_to_b] and findings.count() == 1
}

test "an entry for a cell that's in no export is unknown, and nothing else" {
  findings = audit(sketch("a=1 a>b=2"))
  expect findings.unknown == [a_to_b] and findings.count() == 1
}

test "an entry for an outside cell is neither unknown nor one-way, but can be outdated" {
  expect audit(sketch("a=1 b=2^ a>b")).count() == 0
  findings = audit(sketch("a=1 b=2^ a>b=3"))
  expect findings.outdated == [a_to_b] and findings.count() == 1
}

test "two cells don't clash just because both list an outside cell" {
  expect audit(sketch("a=1 b=1 m=2^ a>m b>m")).count() == 0
}

test "pools include both ends, add up and may overlap" {
  pci = each(0..10)
  findings = audit(sketch("a={pci} 7..7 2..4 3..5"))
  expect findings.count() == findings.off_plan.size
  expect findings.off_plan.has("a") == [0, 1, 6, 8, 9].has(pci)
}

test "pools apply only to exported cells on their own frequency" {
  var network = sketch("a=1007 m=1^ a>m a>gone=2 1007..1007")
  signal = each(Signal { ..nr(3), arfcn: 2 }, Signal { ..nr(3), radio: :lte })
  network.put_cell("b", Cell { station: "hall", signal })
  expect audit(network).off_plan.is_empty()
}

test "the clashes are the model's" (drawn: DrawnNetwork) {
  network = drawn.build()
  var collisions = Set<Collision>(), groups = Map<(Text, Signal), Set<Text>>()
  for (cell, a, b, signal) in model.mix_ups(network) {
    if a == cell {
      pair = [a, b].sorted()
      collisions.add(Collision { first: pair[0], second: pair[1], signal })
    } else {
      groups.get_or_insert((cell, signal), Set()).add(a)
    }
  }

  findings = audit(network)
  expect findings.collisions == collisions
  expect findings.confusions.size == groups.size
  for (cell, signal), neighbors in groups {
    expect findings.confusions.has(Confusion { cell, signal, neighbors })
  }
}
