import ./network { Cell }
import ./removal { Removal }
import ./repair { repair }
import ./sketch { DrawnNetwork, nr, sketch }

test "each kind of difference is a change" {
  expect between(sketch("b=2 a=1 b>gone=7 b>a"), sketch("a=3 b=2 a-b")) == [
    :pci("a", nr(1), nr(3)),
    :entry(Link { from: "a", to: "b" }, none, nr(2)),
    :entry(Link { from: "b", to: "a" }, nr(1), nr(3)),
    :entry(Link { from: "b", to: "gone" }, nr(7), none),
  ]
}

test "making the changes gives the repaired network" (drawn: DrawnNetwork, remove_unknown: Bool) {
  var network = drawn.build()
  after = repair(network, Removal(remove_unknown))
  changes = between(network, after)
  expect Set.of(changes.map(change => change.place())).size == changes.size
  for change in changes {
    match change {
      :pci(id, _, signal) => network.put_cell(id, Cell { ..network.cells[id], signal })
      :entry(link, _, some(now)) => network.put_entry(link, now)
      :entry(link, _, none) => network.remove_entry(link)
    }
  }

  expect network == after
}
