// What a change file means, as README.md describes it. Only claims use this.
import ./changes { Change }
import ./element_spec { gives_number, gives_signal, value }
import ./go_xml { Element }
import ./network { Network }

// There's one edit for each change, under the right station and cell, and nothing else.
pub spec fn holds_just_the_changes(
  elements: [Element],
  network: Network,
  changes: [Change],
) -> Bool {
  edits = read_change_file(elements).edits
  read_change_file(elements).is_valid
    and edits.size == changes.size
    and (every change in changes {
      any found in edits { edit_makes_change(found, network, change) }
    })
    and every found in edits {
      any change in changes { edit_makes_change(found, network, change) }
    }
}

// Whatever comes before a removal, among the edits of its cell, is a removal too.
pub spec fn has_removals_first(elements: [Element]) -> Bool {
  edits = read_change_file(elements).edits
  every later in 0..edits.size, earlier in 0..later {
    if edits[earlier].cell == edits[later].cell and edits[later].element.name == "remove-neighbor" {
      edits[earlier].element.name == "remove-neighbor"
    }
  }
}

pub spec data Edit { station: Text?, cell: Text?, element: Element }

// The edits so far, and the ids of the <station> and <cell> that are still open.
pub spec data Reading { is_valid: Bool, station: Text?, cell: Text?, edits: List<Edit> }

pub spec fn read_change_file(elements: [Element]) -> Reading {
  last = elements.last()
    else return Reading { is_valid: false, station: none, cell: none, edits: [] }
  so_far = read_change_file(elements[..elements.size - 1])
  if last.depth == 0 {
    Reading { ..so_far, is_valid: elements.size == 1 and last.name == "changes" }
  } else if last.depth == 1 and last.name == "station" {
    Reading { ..so_far, station: value(last, "id"), cell: none }
  } else if last.depth == 2 and last.name == "cell" {
    Reading { ..so_far, cell: value(last, "id") }
  } else if last.depth == 3 {
    found = Edit { station: so_far.station, cell: so_far.cell, element: last }
    Reading { ..so_far, edits: so_far.edits + [found] }
  } else {
    Reading { ..so_far, is_valid: false }
  }
}

pub spec fn edit_makes_change(found: Edit, network: Network, change: Change) -> Bool {
  id = match change {
    :pci(cell, _, _) => cell
    :entry(link, _, _) => link.from
  }

  network.cells.get(id) is some(cell)
    and found.station == cell.station
    and found.cell == id
    and element_gives_change(found.element, change)
}

pub spec fn element_gives_change(element: Element, change: Change) -> Bool {
  match change {
    :pci(_, was, now) => element.name == "set-pci"
      and gives_number(element, "pci", now.pci)
      and gives_number(element, "old-pci", was.pci)
    :entry(link, was, now) => element.name == (match (was, now) {
      (none, _) => "add-neighbor"
      (some(_), some(_)) => "update-neighbor"
      (some(_), none) => "remove-neighbor"
    })
      and value(element, "cell") == link.to
      and gives_signal(element, "radio", "arfcn", "pci", now)
      and gives_signal(element, "old-radio", "old-arfcn", "old-pci", was)
  }
}
