import ./sketch { sketch }

const export_a = """
  <station id="hall">
    <cell id="a" radio="nr" arfcn="1" pci="1" fixed="true">
      <neighbor cell="b" radio="nr" arfcn="1" pci="9"/>
    </cell>
    <cell id="c" radio="nr" arfcn="1" pci="3" fixed="pci">
      <neighbor cell="a" radio="nr" arfcn="1" pci="1"/>
    </cell>
  </station>
  """

fn station(cells: Str) -> Text { "<station id='hall'>{cells}</station>" }

fn problem(cells: Str) -> Text {
  var network = Network.new()
  add_export(edit network, station(cells)) catch e { return e.message.trim_prefix("line 1: ") }
  "accepted"
}

const cell_a = "<cell id='a' radio='nr' arfcn='1' pci='1'"
const entry_b = "<neighbor cell='b' radio='nr' arfcn='1' pci='1'/>"

test "two exports are joined" {
  var network = Network.new()
  add_export(edit network, export_a)
  add_export(edit network, station("<cell id='b' radio='nr' arfcn='1' pci='2'/>"))
  expect network == sketch("a=1! b=2 c=3* a>b=9 c>a")
}

test "numbers have to be in their radio's range" {
  expect problem("<cell id='a' radio='lte' arfcn='262143' pci='503'/>") == "accepted"
  expect problem("<cell id='a' radio='nr' arfcn='3279165' pci='1007'/>") == "accepted"
  expect problem("<cell id='a' radio='lte' arfcn='0' pci='{each("504", "-1", "", "1.0")}'/>")
    == "<cell> needs a number from 0 to 503 for pci"
  expect problem("<cell id='a' radio='nr' arfcn='0' pci='1008'/>")
    == "<cell> needs a number from 0 to 1007 for pci"
  expect problem("<cell id='a' radio='lte' arfcn='262144' pci='0'/>")
    == "<cell> needs a number from 0 to 262143 for arfcn"
}

test "a misspelling is refused, with its line" {
  expect problem("\n{cell_a} fixd='true'/>") == "line 2: <cell> has an unknown attribute, fixd"
  expect problem("{cell_a} fixed='yes'/>") == "<cell> needs true, pci or false for fixed"
  expect problem("{cell_a}><neighbour/></cell>") == "<neighbour> isn't expected here"
  expect problem("{cell_a}/>{entry_b}") == "<neighbor> isn't expected here"
  expect problem("<cell id='a' radio='5g'/>") == "<cell> needs lte or nr for radio"
  expect problem("<cell id='a' radio='nr' arfcn='1'/>") == "<cell> has no pci"
}

test "an export that contradicts itself is refused" {
  expect problem("{cell_a}/>{cell_a}/>") == "<cell> repeats a, which station hall already has"
  expect problem("{cell_a}>{entry_b}{entry_b}</cell>") == "<neighbor> repeats a's entry for b"
  expect problem("{cell_a}><neighbor cell='a'/></cell>") == "<neighbor> names its own cell, a"
}

test "a name has to be safe to print" {
  expect problem("<cell id='{each("", "a ", "a&#10;b", "a&#x202e;b")}'/>")
    == "<cell> needs a printable name with no space around it for id"
}

test "a damaged export is read or refused, with no panic" (position: u16, byte: u8) {
  var document = copy export_a.bytes, network = Network.new()
  document[Int(position) % export_a.size] = byte
  add_export(edit network, document) catch InvalidExport(_) {}
}

test "an export that's cut short is always refused" {
  for size in 0..export_a.size {
    var network = Network.new()
    expect add_export(edit network, export_a.bytes[..size]) fails InvalidExport { .. }
  }
}
