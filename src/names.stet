// The rules on names. Each has to be printable and not garbled, and no two cells' may look alike.
import unicode
import ./audit
import ./name_spec { shows_garbling }
import ./network { CellId, Network }

// Names go into the report as they are, so they mustn't be able to forge one of its lines. Nor may
// one be empty, or have space around it.
pub fn is_printable(name: Str) -> Bool {
  not name.is_empty()
    and unicode.trim(name) == name
    and not name.chars.any(char => char.is_unsafe_to_print())
}

// Whether the name shows any sign of having been read in the wrong encoding. Such a name wouldn't
// match its cell's in the other files.
pub fn is_garbled(name: Str) -> Bool {
  claim if shows_garbling(name) { result }

  has_utf8_read_as_windows(name) or has_latin1_read_as_utf8(name) or is_utf8_read_as_latin1(name)
}

// Read as Windows-1252, UTF-8's Western letters and signs begin with Ã or Â, and its dashes and
// quotes with â€.
fn has_utf8_read_as_windows(name: Str) -> Bool {
  claim result == shows_garbling(name)

  chars = name.char_list()
  for at in 1..chars.size {
    if chars[at - 1] is 'Ã' | 'Â' and Int(chars[at]) > 127 { return true }
  }

  name.contains("â€")
}

// Latin-1's å isn't valid UTF-8, so it turns into the replacement character.
fn has_latin1_read_as_utf8(name: Str) -> Bool { name.contains("\u{fffd}") }

// The name's Latin-1 bytes are UTF-8 for another name, as those of GÃ¥rd are for Gård.
fn is_utf8_read_as_latin1(name: Str) -> Bool {
  if name.is_ascii() { return false }
  var latin1 = List<u8>()
  for char in name.chars { latin1.push(u8.of(Int(char)) else return false) }
  latin1.utf8() is not none
}

pub data Lookalikes { first: CellId, second: CellId, message: Text }

// Cells are joined by their names, so two names that a reader can't tell apart would pass for one
// cell in the report, while the entries for one of them were treated as unknown.
pub fn refuse_lookalikes(network: Network) {
  claim succeeds == are_names_distinct(network)

  (first, second) = find_lookalikes(network) else return
  both = "{describe(network, first)} and {describe(network, second)}"
  fail Lookalikes { first, second, message: "{both} look the same, but are spelled differently" }
}

// Leaves out what can't be seen: invisible characters, the kind and number of spaces, and whether å
// is one character or two.
fn appearance(name: Str) -> Text {
  var visible = ""
  for char in name.chars {
    if not unicode.is_default_ignorable(char) { visible.push_char(char) }
  }

  unicode.words(unicode.nfc(visible)).join(" ")
}

spec fn is_named(network: Network, id: CellId) -> Bool {
  network.is_known(id) or any link, _ in network.entries { link.to == id }
}

pub spec fn are_names_distinct(network: Network) -> Bool {
  every a: CellId, b: CellId {
    if a != b and is_named(network, a) and is_named(network, b) { appearance(a) != appearance(b) }
  }
}

// Returns two names that differ but look the same, if there are any.
fn find_lookalikes(network: Network) -> (CellId, CellId)? {
  claim (result is none) == are_names_distinct(network)

  ids = all_names(network)
  var seen = Map<Text, CellId>()
  for done, id in ids {
    invariant every earlier in ids[..done] { seen.get(appearance(earlier)) == earlier }
    invariant every look, earlier in seen { ids.has(earlier) and appearance(earlier) == look }

    look = appearance(id)
    if seen.get(look) is some(earlier) and earlier != id { return (earlier, id) }
    seen[look] = id
  }

  none
}

// They're sorted, so the order of the exports doesn't matter.
fn all_names(network: Network) -> List<CellId> {
  claim every id: CellId { result.has(id) == is_named(network, id) }

  (network.known_cells() + audit.unknown_entries(network).map(link => link.to)).sorted()
}

// Spells a name out with XML's character references, and says where to find it.
fn describe(network: Network, id: CellId) -> Text {
  spelling =
    id.char_list().map(char => if Int(char) < 128 { "{char}" } else { "&#x{Int(char).hex(1)};" })
  if network.is_outside(id) { return "{spelling.join("")} in the plan" }
  holder = if network.cells.has(id) { id } else { network.neighbors(id).sorted()[0] }
  "{spelling.join("")} in station {network.cells[holder].station}"
}
