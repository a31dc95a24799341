// Writes changes as XML, grouped by the station and cell where they have to be made.
import ./change_file_spec {
  edit_makes_change, element_gives_change, has_removals_first, holds_just_the_changes,
  read_change_file,
}
import ./changes { Change }
import ./go_xml { Attribute, Element, GoXml }
import ./network { CellId, Network }
import ./radio { Signal }

pub fn render(network: Network, changes: [Change]) -> Text {
  claim any GoXml.render(elements) returned xml {
    xml == result
      and holds_just_the_changes(elements, network, changes)
      and has_removals_first(elements)
  }

  GoXml.render(document(network, changes))
}

fn document(network: Network, changes: [Change]) -> List<Element> {
  claim holds_just_the_changes(result, network, changes)
  claim has_removals_first(result)

  var elements: List<Element> = [Element { depth: 0, name: "changes", attributes: [] }]
  var open_station: Text? = none, open_cell: Text? = none
  ordered = changes.sorted_by(change => sort_key(network, change))
  for done, change in ordered {
    invariant read_change_file(elements).is_valid and read_change_file(elements).edits.size == done
    invariant read_change_file(elements).station == open_station
      and read_change_file(elements).cell == open_cell
    invariant every at in 0..done {
      edit_makes_change(read_change_file(elements).edits[at], network, ordered[at])
    }

    cell = change.place().0
    station = network.cells[cell].station
    if open_station != station {
      elements.push(Element { depth: 1, name: "station", attributes: [attribute("id", station)] })
      (open_station, open_cell) = (station, none)
    }

    if open_cell != cell {
      elements.push(Element { depth: 2, name: "cell", attributes: [attribute("id", cell)] })
      open_cell = cell
    }

    elements.push(change_element(change))
  }

  elements
}

// A cell's removals come first, since a new entry may have a removed one's PCI. The sort is stable,
// so the edits are otherwise in the report's order.
fn sort_key(network: Network, change: Change) -> (Text, CellId, Bool) {
  cell = change.place().0
  (network.cells[cell].station, cell, change is not :entry(_, some(_), none))
}

// Each change has the old values too, so that whoever makes it can tell if the export was stale.
fn change_element(change: Change) -> Element {
  claim result.depth == 3 and element_gives_change(result, change)

  match change {
    :pci(_, was, now) => Element {
      depth: 3,
      name: "set-pci",
      attributes: [attribute("pci", "{now.pci}"), attribute("old-pci", "{was.pci}")],
    }
    :entry(link, was, now) => {
      action = if was is none { "add" } else if now is none { "remove" } else { "update" }
      var attributes: List<Attribute> = [attribute("cell", link.to)]
      if now is some(signal) { attributes.append(signal_attributes("", signal)) }
      if was is some(signal) { attributes.append(signal_attributes("old-", signal)) }
      Element { depth: 3, name: "{action}-neighbor", attributes }
    }
  }
}

fn signal_attributes(prefix: Str, signal: Signal) -> List<Attribute> {
  [
    attribute("{prefix}radio", signal.radio.name),
    attribute("{prefix}arfcn", "{signal.arfcn}"),
    attribute("{prefix}pci", "{signal.pci}"),
  ]
}

fn attribute(name: Str, value: Str) -> Attribute { Attribute { name, value } }
