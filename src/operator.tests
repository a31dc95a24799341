// Does what the user does around a run: exports a network, and makes the changes in a change file.
import ./go_xml { Element, GoXml }
import ./network { Cell, CellId, Link, Network }
import ./radio { Radio, Signal }
import ./sketch { Pool }

fn escaped(name: Str) -> Text {
  name.replace("&", "&amp;").replace("<", "&lt;").replace("'", "&apos;")
}

fn attributes(signal: Signal) -> Text {
  "radio='{signal.radio.name}' arfcn='{signal.arfcn}' pci='{signal.pci}'"
}

pub fn export_of(network: Network, station: Str) -> Text {
  var xml = "<station id='{station}'>\n"
  for id, cell in network.cells {
    if cell.station != station { continue }
    fixed = match cell.fixed {
      :nothing => ""
      :pci => "fixed='pci'"
      :everything => "fixed='true'"
    }

    xml.add("<cell id='{escaped(id)}' {attributes(cell.signal)} {fixed}>\n")
    for link, signal in network.entries {
      if link.from == id {
        xml.add("<neighbor cell='{escaped(link.to)}' {attributes(signal)}/>\n")
      }
    }

    xml.add("</cell>\n")
  }

  xml + "</station>\n"
}

pub fn plan_of(pools: [Pool], outside: Map<CellId, Signal>) -> Text {
  var xml = "<plan>\n"
  for pool in pools {
    frequency = "radio='{pool.frequency.radio.name}' arfcn='{pool.frequency.arfcn}'"
    xml.add("<pool {frequency} from='{pool.from}' to='{pool.to}'/>\n")
  }

  for id, signal in outside {
    xml.add("<outside cell='{escaped(id)}' {attributes(signal)}/>\n")
  }

  xml + "</plan>\n"
}

fn value(element: Element, name: Str) -> Text? {
  element.attributes.first_where(attribute => attribute.name == name)?.value
}

fn number(element: Element, name: Str) -> Int? { (try value(element, name)).to_int() }

fn signal(element: Element, prefix: Str) -> Signal? {
  Signal {
    radio: try Radio.from_name(try value(element, "{prefix}radio")),
    arfcn: try number(element, "{prefix}arfcn"),
    pci: try number(element, "{prefix}pci"),
  }
}

// A cell's removals come first, then its own PCI, and then its other entries.
table rank(edit_name: Str) -> Int {
  "remove-neighbor" => 0
  "set-pci"         => 1
  else              => 2
}

// Expects each change to be under its own station, in order, and to give the values that it
// replaces.
pub fn apply(take network: Network, change_file: Str) -> Network {
  var station = "", id = "", order = List<(Text, Text, Int, Text)>()
  for located in GoXml.parse(change_file) {
    element = located.element
    if element.depth == 3 {
      order.push((station, id, rank(element.name), value(element, "cell") else ""))
    }

    match (element.depth, element.name[..]) {
      (0, "changes") => {}
      (1, "station") => station = value(element, "id") else panic("a station has no id")
      (2, "cell") => {
        id = value(element, "id") else panic("a cell has no id")
        expect network.cells[id].station == station
      }
      (3, "set-pci") => {
        cell = network.cells[id]
        expect number(element, "old-pci") == cell.signal.pci
        pci = number(element, "pci") else panic("no PCI to set")
        network.put_cell(id, Cell { ..cell, signal: Signal { ..cell.signal, pci } })
      }
      (3, "add-neighbor" | "update-neighbor" | "remove-neighbor") => {
        link = Link { from: id, to: value(element, "cell") else panic("an entry has no cell") }
        expect network.entries.has(link) == (element.name != "add-neighbor")
        expect network.entries.get(link) == signal(element, "old-")
        if element.name == "remove-neighbor" {
          network.remove_entry(link)
        } else {
          network.put_entry(link, signal(element, "") else panic("an entry has no signal"))
        }
      }
      else => panic("an unexpected element")
    }
  }

  expect order.is_sorted()
  network
}
