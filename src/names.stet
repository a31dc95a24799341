// Cells are joined by their names, so two names that a reader can't tell apart would pass for one
// cell in the report, while the entries for one of them were treated as unknown.
import unicode
import ./network { CellId, Network }

// Leaves out what can't be seen: invisible characters, the kind and number of spaces, and whether å
// is one character or two.
fn appearance(name: Str) -> Text {
  var visible = ""
  for char in name.chars {
    if not unicode.is_default_ignorable(char) { visible.push_char(char) }
  }

  unicode.words(unicode.nfc(visible)).join(" ")
}

spec fn is_named(network: Network, id: CellId) -> Bool {
  network.cells.has(id) or any link, _ in network.entries { link.to == id }
}

pub spec fn are_names_distinct(network: Network) -> Bool {
  every a: CellId, b: CellId {
    if a != b and is_named(network, a) and is_named(network, b) { appearance(a) != appearance(b) }
  }
}
