// Cells are joined by their names, so two names that a reader can't tell apart would pass for one
// cell in the report, while the entries for one of them were treated as unknown.
import unicode
import ./audit
import ./network { CellId, Network }

// Leaves out what can't be seen: invisible characters, the kind and number of spaces, and whether å
// is one character or two.
fn appearance(name: Str) -> Text {
  var visible = ""
  for char in name.chars {
    if not unicode.is_default_ignorable(char) { visible.push_char(char) }
  }

  unicode.words(unicode.nfc(visible)).join(" ")
}

spec fn is_named(network: Network, id: CellId) -> Bool {
  network.is_known(id) or any link, _ in network.entries { link.to == id }
}

pub spec fn are_names_distinct(network: Network) -> Bool {
  every a: CellId, b: CellId {
    if a != b and is_named(network, a) and is_named(network, b) { appearance(a) != appearance(b) }
  }
}

// Returns two names that differ but look the same, if there are any.
pub fn find_lookalikes(network: Network) -> (CellId, CellId)? {
  claim (result is none) == are_names_distinct(network)

  ids = all_names(network)
  var seen = Map<Text, CellId>()
  for done, id in ids {
    invariant every earlier in ids[..done] { seen.get(appearance(earlier)) == earlier }
    invariant every look, earlier in seen { ids.has(earlier) and appearance(earlier) == look }

    look = appearance(id)
    if seen.get(look) is some(earlier) and earlier != id { return (earlier, id) }
    seen[look] = id
  }

  none
}

// They're sorted, so the order of the exports doesn't matter.
fn all_names(network: Network) -> List<CellId> {
  claim every id: CellId { result.has(id) == is_named(network, id) }

  (network.known_cells() + audit.unknown_entries(network).map(link => link.to)).sorted()
}

pub fn describe_lookalikes(network: Network, first: CellId, second: CellId) -> Text {
  both = "{describe(network, first)} and {describe(network, second)}"
  "{both} look the same, but are spelled differently"
}

// Spells a name out with XML's character references, and says where to find it.
fn describe(network: Network, id: CellId) -> Text {
  spelling =
    id.char_list().map(char => if Int(char) < 128 { "{char}" } else { "&#x{Int(char).hex(1)};" })
  if network.is_outside(id) { return "{spelling.join("")} in the plan" }
  holder = if network.cells.has(id) { id } else { network.neighbors(id).sorted()[0] }
  "{spelling.join("")} in station {network.cells[holder].station}"
}
