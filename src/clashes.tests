import ./network { Cell }
import ./sketch { nr, sketch }

fn confusion(cell: CellId, pci: Int, neighbors: [CellId]) -> Confusion {
  Confusion { cell, signal: nr(pci), neighbors: Set.of(neighbors) }
}

test "neighbors with one PCI collide once, whichever lists the other" {
  network = sketch("a=1 b=1 {each("a-b", "a>b", "b>a")}")
  expect collisions(network).keys() == [Collision { first: "a", second: "b", signal: nr(1) }]
  expect confusions(network).is_empty()
}

test "two neighbors of a cell are confused, whichever way the entries point" {
  network = sketch("a=1 b=2 c=2 {each("a-b", "a>b", "b>a")} {each("a-c", "a>c", "c>a")}")
  expect confusions(network) == [confusion("a", 2, ["b", "c"])]
  expect collisions(network).is_empty()
}

test "three neighbors with one PCI are one finding" {
  expect confusions(sketch("a=1 b=2 c=2 d=2 a-b a-c a-d")) == [confusion("a", 2, ["b", "c", "d"])]
}

test "an outdated entry doesn't hide a confusion, and can cause one" {
  expect confusions(sketch("a=1 b=2 c=2 a-b a>c=9")) == [confusion("a", 2, ["b", "c"])]
  expect confusions(sketch("a=1 b=2 c=9 a-b a>c=2")) == [confusion("a", 2, ["b", "c"])]
  expect confusions(sketch("a=1 b=2 a-b a>gone=2")) == [confusion("a", 2, ["b", "gone"])]
}

test "a cell that's in no export can be confused too" {
  expect confusions(sketch("b=2 c=2 b>gone=1 c>gone=1")) == [confusion("gone", 2, ["b", "c"])]
}

test "a PCI may be used again three cells away" {
  network = sketch("a=1 b=2 c=3 d=1 a-b b-c c-d")
  expect collisions(network).is_empty() and confusions(network).is_empty()
}

test "a PCI may be used again on another channel or radio" {
  var network = sketch("a=1 b=2 c=2 a-b c>a c>b")
  signal = each(Signal { ..nr(2), arfcn: 2 }, Signal { ..nr(2), radio: :lte })
  network.put_cell("c", Cell { station: "hall", signal })
  expect collisions(network).is_empty() and confusions(network).is_empty()
}

test "a cell is confused by neighbors on a frequency other than its own" {
  var network = sketch("a=1 b=2 c=2 a>b a>c")
  network.put_cell("a", Cell { station: "hall", signal: Signal { ..nr(1), arfcn: 2 } })
  expect confusions(network) == [confusion("a", 2, ["b", "c"])]
}
