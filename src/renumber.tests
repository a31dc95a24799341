import ./model
import ./plan { Plan }
import ./radio { Radio }
import ./sketch { DrawnNetwork, DrawnPlan, nr, sketch }

fn renumbered(take network: Network, id: CellId) -> Network? {
  var usage = count_usage(network)
  if renumber(edit network, edit usage, id) { network } else { none }
}

test "every entry follows the new PCI, even one with no way back" {
  expect renumbered(sketch("a=0 b=0 c=1* a-b c>a=9"), "a") == sketch("a=2 b=0 c=1* a-b c>a")
}

test "a cell that's in no clash keeps its PCI" {
  expect renumbered(sketch("a=0 b=1 c=1 a-b a-c"), "a") is none
}

test "the new PCI isn't one that a neighbor has in a stale entry" {
  network = sketch("a=0 b=0! c=9 a>b b>c=1 b>gone=2")
  expect renumbered(network, "a")?.signal("a") == nr(3)
}

test "an unused PCI is preferred to one that's used far away" {
  expect renumbered(sketch("a=0 b=0 far=1 a-b"), "a")?.signal("a") == nr(2)
}

test "with any plan, a remainder that no neighbor has is preferred to an unused PCI" {
  var network = sketch("a=0 b=0 c=1 far=2 a-b a-c")
  expect renumbered(network, "a")?.signal("a") == nr(3)
  network.set_plan(Plan.new())
  expect renumbered(network, "a")?.signal("a") == nr(5)
  expect renumbered(sketch("a=0 b=0 c=1 far=2 a-b a-c 0..4"), "a")?.signal("a") == nr(2)
}

test "remainders are those really broadcast, by outside and one-way neighbors too" {
  expect renumbered(sketch("a=99 b=30 m=31^ b>a a>m=32 0..5"), "a")?.signal("a") == nr(2)
}

test "a shared remainder is no reason to move" {
  expect renumbered(sketch("a=0 b=3 a-b 0..5"), "a") is none
}

test "with a plan, a cell moves when and where the model says" (
  drawn: DrawnNetwork,
  plan: DrawnPlan,
) {
  network = drawn.build(plan)
  for id, _ in network.cells {
    has_cause = model.is_mixed_up(network, id) or model.is_off_plan(network, id)
    expected = if has_cause and obstacle(network, id) is none {
      model.best_signal(network, id)
    } else {
      none
    }

    expect renumbered(network, id)?.signal(id) == expected
  }
}

test "a cell counts once for a PCI, however many entries give it" {
  expect count_usage(sketch("a=0 b=1 c=1 a-b c>a=9 a>gone=7 b>gone=7 c>gone=0"))
    == Map.of_pairs([(nr(0), 2), (nr(1), 2), (nr(7), 1)])
}

test "an outside cell counts once, with its real PCI, even if nobody lists it" {
  expect count_usage(sketch("a=0 b=0 m=1^ far=2^ a>m b>m=9"))
    == Map.of_pairs([(nr(0), 2), (nr(1), 1), (nr(2), 1)])
}

test "each obstacle stops a renumbering" {
  (text, expected) = each(
    ("a=0^ b=0 b>a", Obstacle.outside),
    ("a=0! b=0 a-b", Obstacle.fixed),
    ("a=0* b=0 a-b", Obstacle.fixed),
    ("a=0 b=0! a-b", Obstacle.listed_by_fixed("b")),
    ("a=0 b=0 a-b a>gone=7", Obstacle.lists_unknown("gone")),
  )
  expect obstacle(sketch(text), "a") == expected
  expect renumbered(sketch(text), "a") is none
}

test "a radio's last PCI can be chosen, and then there are none" {
  (radio, last) = each((Radio.lte, 503), (Radio.nr, 1007))
  current = Signal { radio, arfcn: 1, pci: 0 }
  var network = Network.new()
  network.put_cell("a", Cell { station: "hall", signal: current })
  var taken = Set.of(List.filled_by(last, pci => Signal { ..current, pci }))
  expect choose_signal(network, "a", taken, Map())?.pci == last
  taken.add(Signal { ..current, pci: last })
  expect choose_signal(network, "a", taken, Map()) is none
}
