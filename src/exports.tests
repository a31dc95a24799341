import ./sketch { sketch }
import ./attributes

const export_a = """
  <station id="hall">
    <cell id="a" radio="nr" arfcn="1" pci="1" fixed="true">
      <neighbor cell="b" radio="nr" arfcn="1" pci="9"/>
    </cell>
    <cell id="c" radio="nr" arfcn="1" pci="3" fixed="pci">
      <neighbor cell="a" radio="nr" arfcn="1" pci="1"/>
    </cell>
  </station>
  """

fn station(cells: Str) -> Text { "<station id='hall'>{cells}</station>" }

fn problem(cells: Str) -> Text {
  var network = Network.new()
  _ = add_export(edit network, station(cells)) catch e { return e.message.trim_prefix("line 1: ") }
  "accepted"
}

const cell_a = "<cell id='a' radio='nr' arfcn='1' pci='1'"
const entry_b = "<neighbor cell='b' radio='nr' arfcn='1' pci='1'/>"

test "two exports are joined" {
  var network = Network.new()
  expect add_export(edit network, export_a) == 2
  expect add_export(edit network, station("<cell id='b' radio='nr' arfcn='1' pci='2'/>")) == 1
  expect network == sketch("a=1! b=2 c=3* a>b=9 c>a")
}

test "numbers have to be in their radio's range" {
  expect problem("<cell id='a' radio='lte' arfcn='262143' pci='503'/>") == "accepted"
  expect problem("<cell id='a' radio='nr' arfcn='3279165' pci='1007'/>") == "accepted"
  expect problem("<cell id='a' radio='lte' arfcn='0' pci='{each("504", "-1", "", "1.0")}'/>")
    == "<cell> needs a number from 0 to 503 for pci"
  expect problem("<cell id='a' radio='nr' arfcn='0' pci='1008'/>")
    == "<cell> needs a number from 0 to 1007 for pci"
  expect problem("<cell id='a' radio='lte' arfcn='262144' pci='0'/>")
    == "<cell> needs a number from 0 to 262143 for arfcn"
}

test "a misspelling is refused, with its line" {
  expect problem("\n{cell_a} fixd='true'/>") == "line 2: <cell> has an unknown attribute, fixd"
  expect problem("{cell_a} fixed='yes'/>") == "<cell> needs true, pci or false for fixed"
  expect problem("{cell_a}><neighbour/></cell>") == "<neighbour> isn't expected here"
  expect problem("{cell_a}/>{entry_b}") == "<neighbor> isn't expected here"
  expect problem("<cell id='a' radio='5g'/>") == "<cell> needs lte or nr for radio"
  expect problem("<cell id='a' radio='nr' arfcn='1'/>") == "<cell> has no pci"
}

test "an export that contradicts itself is refused" {
  expect problem("{cell_a}/>{cell_a}/>") == "<cell> repeats a, which station hall already has"
  expect problem("{cell_a}>{entry_b}{entry_b}</cell>") == "<neighbor> repeats a's entry for b"
  expect problem("{cell_a}><neighbor cell='a'/></cell>") == "<neighbor> names its own cell, a"
}

test "a name has to be safe to print" {
  expect problem("<cell id='{each("", "a ", "a&#10;b", "a&#x202e;b")}'/>")
    == "<cell> needs a printable name with no space around it for id"
}

type Letter = plain | space | ring | capital_ring | dots | capital_dots | acute

table spelled(letter: Letter) -> Str {
  :plain        => "r"
  :space        => " "
  :ring         => "å"
  :capital_ring => "Å"
  :dots         => "ö"
  :capital_dots => "Ä"
  :acute        => "é"
}

fn latin1(text: Str) -> List<u8> { text.char_list().map(char => u8(Int(char))) }

fn read_as_latin1(bytes: [u8]) -> Text { bytes.map(byte => "{Char(byte)}").join("") }

// Returns the station's name, the cell's and its neighbor's, or none if the export is refused.
fn names_in(encoding: Str, station: [u8], cell: [u8], neighbor: [u8]) -> List<Text>? {
  signal = "radio='nr' arfcn='1' pci='1'"
  document = concat([
    "<?xml version='1.0' encoding='{encoding}'?><station id='",
    station,
    "'><cell {signal} id='",
    cell,
    "'><neighbor {signal} cell='",
    neighbor,
    "'/></cell></station>",
  ])
  var network = Network.new()
  _ = add_export(edit network, document) catch attributes.InvalidFile(_) { return none }
  link = network.entries.keys()[0]
  [network.cells[link.from].station, link.from, link.to]
}

test "a name is read as it was meant, or refused if the encoding was mixed up" (
  letters: List<Letter>,
) {
  middle = letters.map(letter => "{spelled(letter)}").join("")
  meant: List<Text> = ["s{middle}1", "c{middle}2", "n{middle}3"]

  // One name is mishandled, and the other two are written in the file's own encoding.
  encoding = each("UTF-8", "ISO-8859-1")
  var written = meant.map(name => if encoding == "UTF-8" { copy name.bytes } else { latin1(name) })
  expect names_in(encoding, written[0], written[1], written[2]) == meant

  at = each(0..3)
  name = meant[at]
  written[at] = if encoding == "UTF-8" {
    // It's left in Latin-1, or an earlier tool has read it in the wrong encoding and saved that.
    each(latin1(name), latin1(name).utf8_lossy().into_bytes(), read_as_latin1(name).into_bytes())
  } else {
    copy name.bytes
  }

  expect names_in(encoding, written[0], written[1], written[2])
    == if name.is_ascii() { meant } else { none }
}

// Windows-1252's characters for the bytes from 0x80 to 0x9f. The rest are Latin-1's.
const windows_row = "€\u{81}‚ƒ„…†‡ˆ‰Š‹Œ\u{8d}Ž\u{8f}\u{90}‘’“”•–—˜™š›œ\u{9d}žŸ"

fn read_as_windows(bytes: [u8]) -> Text {
  row = windows_row.char_list()
  bytes.map(byte => "{row.get(Int(byte) - 0x80) else Char(byte)}").join("")
}

// Latin-1's letters and signs, and the dashes and quotes from U+2010 on.
type Unusual = Int where 0xa1 <= it <= 0xff or 0x2010 <= it <= 0x2027

test "a name is refused wherever, and however often, Windows-1252 has garbled it" (
  before: List<Letter>,
  code: Unusual,
  after: List<Letter>,
) {
  meant = "{Char.of(u32(code)) else panic("not a character")}"
  once = read_as_windows(meant)
  parts = [before, after].map(letters => letters.map(letter => "{spelled(letter)}").join(""))
  var names: List<Text> = ["s", "c", "n"]
  names[each(0..3)] = "x{parts[0]}{each(once, read_as_windows(once))}{parts[1]}1"
  expect names_in("UTF-8", names[0], names[1], names[2]) is none
}

test "Ã, Â and â are fine in a name that isn't garbled" {
  name = each("SÃO", "ÂNGELO Väst", "IRMÃ", "åÃ", "Ã 1–2", "Château–1", "â–€", "UMEÅ–1", "G†rd")
  expect names_in("UTF-8", name, name, "n") == [name, name, "n"]
}

test "a damaged export is read or refused, with no panic" (position: u16, byte: u8) {
  var document = copy export_a.bytes, network = Network.new()
  document[Int(position) % export_a.size] = byte
  _ = add_export(edit network, document) catch attributes.InvalidFile(_) {}
}

test "an export that's cut short is always refused" {
  for size in 0..export_a.size {
    var network = Network.new()
    expect add_export(edit network, export_a.bytes[..size]) fails attributes.InvalidFile { .. }
  }
}
