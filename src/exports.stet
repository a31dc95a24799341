// Reads a station's export. It refuses whatever it doesn't know, since a misspelled `fixed` or
// <neighbor> that was skipped would lead to a wrong proposal.
import ./attributes { InvalidFile, allow_only, invalid, optional, read_name, read_signal }
import ./element_spec { gives_cell_and_signal }
import ./export_spec { adds_just_the_export, element_gives_cell, has_cell_element, open_id }
import ./go_xml { Element, GoXml, Located }
import ./name_spec { has_garbled_name }
import ./network { Cell, CellId, Fixed, Link, Network }
import ./radio { Signal }

// Adds the export's cells and entries to the network, and returns how many cells it had. After a
// failure, the network may hold some of them.
pub fn add_export(edit network: Network, document: [u8]) -> Size {
  claim if succeeds {
    any GoXml.parse(parsed) returned export {
      parsed == document and adds_just_the_export(export, old network, network)
    }
  }

  claim every GoXml.parse(_) returned export { fails or not has_garbled_name(export) }
  claim if succeeds {
    GoXml.parse.calls.size == 1
      and GoXml.parse.calls[0].result is some(export)
      and (result > 0) == has_cell_element(export)
      and (result > 0 or network.cells.size == (old network).cells.size)
  }

  elements = GoXml.parse(document) catch e { fail InvalidFile { message: e.message } }
  add_elements(edit network, elements)
  elements.count(located => located.element.name == "cell")
}

fn add_elements(edit network: Network, elements: [Located]) {
  claim if succeeds { adds_just_the_export(elements, old network, network) }
  claim if has_garbled_name(elements) { fails }
  claim has_cell_element(elements) or network.cells.size == (old network).cells.size

  // An element comes after its parent, so these are set before they're used.
  var station = "", cell = ""
  for done, located in elements {
    invariant station == open_id(elements[..done], 0) and cell == open_id(elements[..done], 1)
    invariant adds_just_the_export(elements[..done], old network, network)
    invariant not has_garbled_name(elements[..done])
    invariant has_cell_element(elements[..done]) or network.cells.size == (old network).cells.size

    element = located.element
    {
      match (element.depth, element.name[..]) {
        (0, "station") => station = read_station(element)
        (1, "cell") => cell = add_cell(edit network, station, element)
        (2, "neighbor") => add_entry(edit network, cell, element)
        else => fail invalid(element, "isn't expected here")
      }
    } catch e {
      fail InvalidFile { message: "line {located.line}: {e.message}" }
    }
  }
}

fn read_station(element: Element) -> Text {
  allow_only(element, ["id"])
  read_name(element, "id")
}

fn add_cell(edit network: Network, station: Str, element: Element) -> CellId {
  claim identical(network.entries, old network.entries)
  claim if succeeds {
    element_spec.value(element, "id") == result and every id: CellId, cell: Cell {
      (network.cells.get(id) == cell)
        == ((old network).cells.get(id) == cell
          or (cell.station == station and element_gives_cell(element, id, cell)))
    }
  }

  allow_only(element, ["id", "radio", "arfcn", "pci", "fixed"])
  id = read_name(element, "id")
  if network.cells.get(id) is some(earlier) {
    fail invalid(element, "repeats {id}, which station {earlier.station} already has")
  }

  network.put_cell(id, Cell { station, signal: read_signal(element), fixed: read_fixed(element) })
  id
}

fn add_entry(edit network: Network, cell: CellId, element: Element) {
  claim identical(network.cells, old network.cells)
  claim if succeeds {
    every link: Link, signal: Signal {
      (network.entries.get(link) == signal)
        == ((old network).entries.get(link) == signal
          or (link.from == cell and gives_cell_and_signal(element, link.to, signal)))
    }
  }

  allow_only(element, ["cell", "radio", "arfcn", "pci"])
  link = Link { from: cell, to: read_name(element, "cell") }
  if link.to == cell { fail invalid(element, "names its own cell, {cell}") }
  if network.entries.has(link) {
    fail invalid(element, "repeats {cell}'s entry for {link.to}")
  }

  network.put_entry(link, read_signal(element))
}

fn read_fixed(element: Element) -> Fixed {
  match optional(element, "fixed") else "false" {
    "false" => :nothing
    "pci" => :pci
    "true" => :everything
    else => fail invalid(element, "needs true, pci or false for fixed")
  }
}
