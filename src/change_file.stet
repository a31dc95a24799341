// Writes changes as XML, grouped by the station and cell where they have to be made.
import ./changes { Change }
import ./go_xml { Attribute, Element, GoXml }
import ./network { Network }
import ./radio { Signal }

pub fn render(network: Network, changes: [Change]) -> Text {
  var elements: List<Element> = [Element { depth: 0, name: "changes", attributes: [] }]
  by_station = changes.group_by(change => network.cells[change.place().0].station)
  for station in by_station.keys().sorted() {
    elements.push(Element { depth: 1, name: "station", attributes: [attribute("id", station)] })
    for cell, cell_changes in by_station[station].group_by(change => change.place().0) {
      elements.push(Element { depth: 2, name: "cell", attributes: [attribute("id", cell)] })
      elements.append(cell_changes.map(change_element))
    }
  }

  GoXml.render(elements)
}

// Each change has the old values too, so that whoever makes it can tell if the export was stale.
fn change_element(change: Change) -> Element {
  match change {
    :pci(_, was, now) => Element {
      depth: 3,
      name: "set-pci",
      attributes: [attribute("pci", "{now.pci}"), attribute("old-pci", "{was.pci}")],
    }
    :entry(link, was, now) => {
      action = if was is none { "add" } else if now is none { "remove" } else { "update" }
      var attributes: List<Attribute> = [attribute("cell", link.to)]
      if now is some(signal) { attributes.append(signal_attributes("", signal)) }
      if was is some(signal) { attributes.append(signal_attributes("old-", signal)) }
      Element { depth: 3, name: "{action}-neighbor", attributes }
    }
  }
}

fn signal_attributes(prefix: Str, signal: Signal) -> List<Attribute> {
  [
    attribute("{prefix}radio", signal.radio.name),
    attribute("{prefix}arfcn", "{signal.arfcn}"),
    attribute("{prefix}pci", "{signal.pci}"),
  ]
}

fn attribute(name: Str, value: Str) -> Attribute { Attribute { name, value } }
