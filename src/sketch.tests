// Builds networks for the other tests.
import ./network { Cell, CellId, Fixed, Link, Network }
import ./radio { Signal }

pub fn nr(pci: Int) -> Signal { Signal { radio: :nr, arfcn: 1, pci } }

// Reads a sketch such as "a=1! b=2 a-b a>c=3", whose cells are all on one frequency.
//   a=1    cell a has PCI 1. With ! it's fixed, and with * only its PCI is.
//   a-b    a and b list each other.
//   a>b    a lists b.
//   a>b=3  a lists b with PCI 3.
pub fn sketch(text: Str) -> Network {
  var network = Network.new()
  for word in text.words() {
    (names, value) = word.cut('=')
    given = value.map(pci => nr(pci.trim_chars(ascii_set("!*")).to_int() else panic("a bad PCI")))
    if names.cut('-') is (a, some(b)) {
      network.put_entry(Link { from: a, to: b }, network.cells[b].signal)
      network.put_entry(Link { from: b, to: a }, network.cells[a].signal)
    } else if names.cut('>') is (from, some(to)) {
      network.put_entry(Link { from, to }, given else network.cells[to].signal)
    } else {
      fixed: Fixed = if word.has('!') {
        :everything
      } else if word.has('*') {
        :pci
      } else {
        :nothing
      }

      network.put_cell(names, Cell { station: "hall", signal: given else panic("no PCI"), fixed })
    }
  }

  network
}
