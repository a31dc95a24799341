const signal = Signal { radio: :nr, arfcn: 1, pci: 7 }

test "one entry makes two cells neighbors of each other" {
  var network = Network.new()
  for id in ["a", "b", "c"] { network.put_cell(id, Cell { station: "hall", signal }) }
  network.put_entry(Link { from: "a", to: "b" }, signal)
  expect network.lists("a", "b") and not network.lists("b", "a")
  expect network.neighbors("a") == ["b"] and network.neighbors("b") == ["a"]
  expect network.neighbors("c").is_empty()
}

test "an entry may name a cell that's in no export" {
  var network = Network.new()
  network.put_cell("a", Cell { station: "hall", signal })
  network.put_entry(Link { from: "a", to: "gone" }, signal)
  expect network.neighbors("a") == ["gone"]
  expect network.signal("a") == signal and network.signal("gone") is none
}

test "two cells are neighbors until both entries are removed" {
  var network = Network.new()
  link = Link { from: "a", to: "b" }
  for id in ["a", "b"] { network.put_cell(id, Cell { station: "hall", signal }) }
  network.put_entry(link, signal)
  network.put_entry(link.reversed(), signal)
  network.remove_entry(link)
  expect network.neighbors("a") == ["b"]
  network.remove_entry(link.reversed())
  expect network.neighbors("a").is_empty() and network.neighbors("b").is_empty()
}
