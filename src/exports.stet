// Reads a station's export. It refuses whatever it doesn't know, since a misspelled `fixed` or
// <neighbor> that was skipped would lead to a wrong proposal.
import unicode
import ./formats { adds_exactly, gives_signal, is_cell, is_entry, open_id }
import ./go_xml { Element, GoXml, Located }
import ./network { Cell, CellId, Fixed, Link, Network }
import ./radio { Radio, Signal }

pub data InvalidExport { message: Text }

// Adds the export's cells and entries to the network. After a failure, it may hold some of them.
pub fn add_export(edit network: Network, document: [u8]) {
  claim if succeeds {
    any GoXml.parse(parsed) returned export {
      parsed == document and adds_exactly(export, old network, network)
    }
  }

  elements = GoXml.parse(document) catch e { fail InvalidExport { message: e.message } }
  add_elements(edit network, elements)
}

fn add_elements(edit network: Network, elements: [Located]) {
  claim if succeeds { adds_exactly(elements, old network, network) }

  // An element comes after its parent, so these are set before they're used.
  var station = "", cell = ""
  for done, located in elements {
    invariant station == open_id(elements[..done], 0) and cell == open_id(elements[..done], 1)
    invariant adds_exactly(elements[..done], old network, network)

    element = located.element
    {
      match (element.depth, element.name[..]) {
        (0, "station") => station = read_station(element)
        (1, "cell") => cell = add_cell(edit network, station, element)
        (2, "neighbor") => add_entry(edit network, cell, element)
        else => fail invalid(element, "isn't expected here")
      }
    } catch e {
      fail InvalidExport { message: "line {located.line}: {e.message}" }
    }
  }
}

fn read_station(element: Element) -> Text {
  allow_only(element, ["id"])
  read_name(element, "id")
}

fn add_cell(edit network: Network, station: Str, element: Element) -> CellId {
  claim identical(network.entries, old network.entries)
  claim if succeeds {
    formats.value(element, "id") == result and every id: CellId, cell: Cell {
      (network.cells.get(id) == cell)
        == ((old network).cells.get(id) == cell
          or (cell.station == station and is_cell(element, id, cell)))
    }
  }

  allow_only(element, ["id", "radio", "arfcn", "pci", "fixed"])
  id = read_name(element, "id")
  if network.cells.get(id) is some(earlier) {
    fail invalid(element, "repeats {id}, which station {earlier.station} already has")
  }

  network.put_cell(id, Cell { station, signal: read_signal(element), fixed: read_fixed(element) })
  id
}

fn add_entry(edit network: Network, cell: CellId, element: Element) {
  claim identical(network.cells, old network.cells)
  claim if succeeds {
    every link: Link, signal: Signal {
      (network.entries.get(link) == signal)
        == ((old network).entries.get(link) == signal
          or (link.from == cell and is_entry(element, link.to, signal)))
    }
  }

  allow_only(element, ["cell", "radio", "arfcn", "pci"])
  link = Link { from: cell, to: read_name(element, "cell") }
  if link.to == cell { fail invalid(element, "names its own cell, {cell}") }
  if network.entries.has(link) {
    fail invalid(element, "repeats {cell}'s entry for {link.to}")
  }

  network.put_entry(link, read_signal(element))
}

fn read_signal(element: Element) -> Signal {
  claim if succeeds { gives_signal(element, "radio", "arfcn", "pci", result) }

  radio = Radio.from_name(required(element, "radio"))
    else fail invalid(element, "needs lte or nr for radio")
  Signal {
    radio,
    arfcn: read_number(element, "arfcn", radio.max_arfcn),
    pci: read_number(element, "pci", radio.max_pci),
  }
}

fn read_fixed(element: Element) -> Fixed {
  match optional(element, "fixed") else "false" {
    "false" => :nothing
    "pci" => :pci
    "true" => :everything
    else => fail invalid(element, "needs true, pci or false for fixed")
  }
}

fn read_number(element: Element, name: Str, highest: Int) -> Int {
  if required(element, name).to_int() is some(number) and 0 <= number <= highest { return number }
  fail invalid(element, "needs a number from 0 to {highest} for {name}")
}

// Names go into the report as they are, so they mustn't be able to forge one of its lines.
fn read_name(element: Element, name: Str) -> Text {
  value = required(element, name)
  if is_garbled(value) {
    fail invalid(element, "has {value} for {name}, which a wrong encoding has garbled")
  }

  if value.is_empty()
      or unicode.trim(value) != value
      or value.chars.any(char => char.is_unsafe_to_print()) {
    fail invalid(element, "needs a printable name with no space around it for {name}")
  }

  value
}

// UTF-8 that's read as Latin-1 turns å into Ã¥, and Latin-1 that's read as UTF-8 turns it into
// U+FFFD. Such a name wouldn't match its cell's in the other exports.
fn is_garbled(name: Str) -> Bool {
  if name.is_ascii() { return false }
  if name.contains("\u{fffd}") { return true }
  var latin1 = List<u8>()
  for char in name.chars { latin1.push(u8.of(Int(char)) else return false) }
  latin1.utf8() is not none
}

fn optional(element: Element, name: Str) -> Text? {
  element.attributes.first_where(attribute => attribute.name == name)?.value
}

fn required(element: Element, name: Str) -> Text {
  optional(element, name) else fail invalid(element, "has no {name}")
}

fn allow_only(element: Element, names: [Str]) {
  for attribute in element.attributes {
    if not names.has(attribute.name) {
      fail invalid(element, "has an unknown attribute, {attribute.name}")
    }
  }
}

fn invalid(element: Element, problem: Str) -> InvalidExport {
  InvalidExport { message: "<{element.name}> {problem}" }
}
