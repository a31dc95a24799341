// What a change file tells the person who reads it, as README.md describes. Only claims use this.
import ./changes { Change }
import ./go_xml { Element }
import ./network { Network }
import ./radio { Signal }

// There's one edit for each change, under the right station and cell, and nothing else.
pub spec fn holds_exactly(elements: [Element], network: Network, changes: [Change]) -> Bool {
  edits = read(elements).edits
  read(elements).is_valid
    and edits.size == changes.size
    and (every change in changes {
      any found in edits { makes(found, network, change) }
    })
    and every found in edits {
      any change in changes { makes(found, network, change) }
    }
}

pub spec data Edit { station: Text?, cell: Text?, element: Element }

// The edits so far, and the ids of the <station> and <cell> that are still open.
pub spec data Reading { is_valid: Bool, station: Text?, cell: Text?, edits: List<Edit> }

pub spec fn read(elements: [Element]) -> Reading {
  last = elements.last()
    else return Reading { is_valid: false, station: none, cell: none, edits: [] }
  so_far = read(elements[..elements.size - 1])
  if last.depth == 0 {
    Reading { ..so_far, is_valid: elements.size == 1 and last.name == "changes" }
  } else if last.depth == 1 and last.name == "station" {
    Reading { ..so_far, station: value(last, "id"), cell: none }
  } else if last.depth == 2 and last.name == "cell" {
    Reading { ..so_far, cell: value(last, "id") }
  } else if last.depth == 3 {
    found = Edit { station: so_far.station, cell: so_far.cell, element: last }
    Reading { ..so_far, edits: so_far.edits + [found] }
  } else {
    Reading { ..so_far, is_valid: false }
  }
}

pub spec fn makes(found: Edit, network: Network, change: Change) -> Bool {
  id = match change {
    :pci(cell, _, _) => cell
    :entry(link, _, _) => link.from
  }

  network.cells.get(id) is some(cell)
    and found.station == cell.station
    and found.cell == id
    and says(found.element, change)
}

pub spec fn says(element: Element, change: Change) -> Bool {
  match change {
    :pci(_, was, now) => element.name == "set-pci"
      and gives_number(element, "pci", now.pci)
      and gives_number(element, "old-pci", was.pci)
    :entry(link, was, now) => element.name == (match (was, now) {
      (none, _) => "add-neighbor"
      (some(_), some(_)) => "update-neighbor"
      (some(_), none) => "remove-neighbor"
    })
      and value(element, "cell") == link.to
      and gives_signal(element, "radio", "arfcn", "pci", now)
      and gives_signal(element, "old-radio", "old-arfcn", "old-pci", was)
  }
}

spec fn gives_signal(element: Element, radio: Str, arfcn: Str, pci: Str, given: Signal?) -> Bool {
  if given is some(signal) {
    value(element, radio) == (if signal.radio is :lte { "lte" } else { "nr" })
      and gives_number(element, arfcn, signal.arfcn)
      and gives_number(element, pci, signal.pci)
  } else {
    value(element, radio) is none and value(element, arfcn) is none and value(element, pci) is none
  }
}

spec fn gives_number(element: Element, name: Str, number: Int) -> Bool {
  value(element, name) is some(digits) and parsed_int(digits) == number
}

spec fn value(element: Element, name: Str) -> Text? {
  element.attributes.first_where(attribute => attribute.name == name)?.value
}
