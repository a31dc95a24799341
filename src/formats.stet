// What change files, exports and plans mean, as README.md describes them. Only claims use this.
import ./changes { Change }
import ./go_xml { Element, Located }
import ./network { Cell, CellId, Link, Network }
import ./plan { Plan }
import ./radio { Frequency, Signal }

// There's one edit for each change, under the right station and cell, and nothing else.
pub spec fn holds_exactly(elements: [Element], network: Network, changes: [Change]) -> Bool {
  edits = read(elements).edits
  read(elements).is_valid
    and edits.size == changes.size
    and (every change in changes {
      any found in edits { makes(found, network, change) }
    })
    and every found in edits {
      any change in changes { makes(found, network, change) }
    }
}

// Whatever comes before a removal, among the edits of its cell, is a removal too.
pub spec fn has_removals_first(elements: [Element]) -> Bool {
  edits = read(elements).edits
  every later in 0..edits.size, earlier in 0..later {
    if edits[earlier].cell == edits[later].cell and edits[later].element.name == "remove-neighbor" {
      edits[earlier].element.name == "remove-neighbor"
    }
  }
}

pub spec data Edit { station: Text?, cell: Text?, element: Element }

// The edits so far, and the ids of the <station> and <cell> that are still open.
pub spec data Reading { is_valid: Bool, station: Text?, cell: Text?, edits: List<Edit> }

pub spec fn read(elements: [Element]) -> Reading {
  last = elements.last()
    else return Reading { is_valid: false, station: none, cell: none, edits: [] }
  so_far = read(elements[..elements.size - 1])
  if last.depth == 0 {
    Reading { ..so_far, is_valid: elements.size == 1 and last.name == "changes" }
  } else if last.depth == 1 and last.name == "station" {
    Reading { ..so_far, station: value(last, "id"), cell: none }
  } else if last.depth == 2 and last.name == "cell" {
    Reading { ..so_far, cell: value(last, "id") }
  } else if last.depth == 3 {
    found = Edit { station: so_far.station, cell: so_far.cell, element: last }
    Reading { ..so_far, edits: so_far.edits + [found] }
  } else {
    Reading { ..so_far, is_valid: false }
  }
}

pub spec fn makes(found: Edit, network: Network, change: Change) -> Bool {
  id = match change {
    :pci(cell, _, _) => cell
    :entry(link, _, _) => link.from
  }

  network.cells.get(id) is some(cell)
    and found.station == cell.station
    and found.cell == id
    and says(found.element, change)
}

pub spec fn says(element: Element, change: Change) -> Bool {
  match change {
    :pci(_, was, now) => element.name == "set-pci"
      and gives_number(element, "pci", now.pci)
      and gives_number(element, "old-pci", was.pci)
    :entry(link, was, now) => element.name == (match (was, now) {
      (none, _) => "add-neighbor"
      (some(_), some(_)) => "update-neighbor"
      (some(_), none) => "remove-neighbor"
    })
      and value(element, "cell") == link.to
      and gives_signal(element, "radio", "arfcn", "pci", now)
      and gives_signal(element, "old-radio", "old-arfcn", "old-pci", was)
  }
}

// The second network has the first one's cells and entries, and the export's, and no others.
pub spec fn adds_exactly(export: [Located], before: Network, after: Network) -> Bool {
  (every id: CellId, cell: Cell {
    (after.cells.get(id) == cell) == (before.cells.get(id) == cell or has_cell(export, id, cell))
  })
    and every link: Link, signal: Signal {
      (after.entries.get(link) == signal)
        == (before.entries.get(link) == signal or has_entry(export, link, signal))
    }
}

spec fn has_cell(export: [Located], id: CellId, cell: Cell) -> Bool {
  last = export.last()?.element else return false
  earlier = export[..export.size - 1]
  has_cell(earlier, id, cell)
    or (last.depth == 1 and cell.station == open_id(earlier, 0) and is_cell(last, id, cell))
}

spec fn has_entry(export: [Located], link: Link, signal: Signal) -> Bool {
  last = export.last()?.element else return false
  earlier = export[..export.size - 1]
  has_entry(earlier, link, signal)
    or (last.depth == 2 and link.from == open_id(earlier, 1) and is_entry(last, link.to, signal))
}

pub spec fn has_cells(export: [Located]) -> Bool {
  any found in export { found.element.name == "cell" }
}

// The id of the latest element at that depth, which is the one that later ones are inside.
pub spec fn open_id(export: [Located], depth: Int) -> Text {
  last = export.last()?.element else return ""
  if last.depth == depth {
    value(last, "id") else ""
  } else {
    open_id(export[..export.size - 1], depth)
  }
}

pub spec fn is_cell(element: Element, id: CellId, cell: Cell) -> Bool {
  value(element, "id") == id
    and gives_signal(element, "radio", "arfcn", "pci", cell.signal)
    and match cell.fixed {
      :nothing => value(element, "fixed") is none or value(element, "fixed") == "false"
      :pci => value(element, "fixed") == "pci"
      :everything => value(element, "fixed") == "true"
    }
}

pub spec fn is_entry(element: Element, to: CellId, signal: Signal) -> Bool {
  value(element, "cell") == to and gives_signal(element, "radio", "arfcn", "pci", signal)
}

// Whether any station, cell, neighbor or outside cell in the file has a garbled name.
pub spec fn has_garbled_name(file: [Located]) -> Bool {
  any found in file {
    match found.element.name[..] {
      "station" | "cell" => gives_garbled_name(found.element, "id")
      "neighbor" | "outside" => gives_garbled_name(found.element, "cell")
      else => false
    }
  }
}

pub spec fn gives_garbled_name(element: Element, attribute: Str) -> Bool {
  value(element, attribute) is some(name) and shows_garbling(name)
}

// The name has â€ in it, or Ã or Â directly before a character outside ASCII.
pub spec fn shows_garbling(name: Str) -> Bool {
  chars = name.chars.remaining()
  name.contains("â€")
    or any at in 1..chars.size { chars[at - 1] is 'Ã' | 'Â' and Int(chars[at]) > 127 }
}

// The plan has the file's outside cells and pools, and no others.
pub spec fn states_exactly(file: [Located], plan: Plan) -> Bool {
  (every id: CellId, signal: Signal {
    (plan.outside.get(id) == signal) == any found in file {
      found.element.name == "outside" and is_entry(found.element, id, signal)
    }
  })
    and (every frequency: Frequency {
      plan.has_pool(frequency) == any found in file {
        found.element.name == "pool" and is_pool_on(found.element, frequency)
      }
    })
    and every signal: Signal {
      plan.is_pooled(signal) == any found in file {
        found.element.name == "pool" and is_pool_of(found.element, signal)
      }
    }
}

pub spec fn is_pool_on(element: Element, frequency: Frequency) -> Bool {
  value(element, "radio") == (if frequency.radio is :lte { "lte" } else { "nr" })
    and gives_number(element, "arfcn", frequency.arfcn)
}

pub spec fn is_pool_of(element: Element, signal: Signal) -> Bool {
  is_pool_on(element, Frequency { radio: signal.radio, arfcn: signal.arfcn })
    and value(element, "from") is some(first)
    and value(element, "to") is some(last)
    and parsed_int(first) is some(from)
    and parsed_int(last) is some(to)
    and from <= signal.pci <= to
}

pub spec fn gives_signal(
  element: Element,
  radio: Str,
  arfcn: Str,
  pci: Str,
  given: Signal?,
) -> Bool {
  if given is some(signal) {
    value(element, radio) == (if signal.radio is :lte { "lte" } else { "nr" })
      and gives_number(element, arfcn, signal.arfcn)
      and gives_number(element, pci, signal.pci)
  } else {
    value(element, radio) is none and value(element, arfcn) is none and value(element, pci) is none
  }
}

spec fn gives_number(element: Element, name: Str, number: Int) -> Bool {
  value(element, name) is some(digits) and parsed_int(digits) == number
}

pub spec fn value(element: Element, name: Str) -> Text? {
  element.attributes.first_where(attribute => attribute.name == name)?.value
}
