// What an export means, as README.md describes it. Only claims use this.
import ./element_spec { gives_cell_and_signal, gives_signal, value }
import ./go_xml { Element, Located }
import ./network { Cell, CellId, Link, Network }
import ./radio { Signal }

// The second network has the first one's cells and entries, and the export's, and no others.
pub spec fn adds_just_the_export(export: [Located], before: Network, after: Network) -> Bool {
  (every id: CellId, cell: Cell {
    (after.cells.get(id) == cell)
      == (before.cells.get(id) == cell or export_gives_cell(export, id, cell))
  })
    and every link: Link, signal: Signal {
      (after.entries.get(link) == signal)
        == (before.entries.get(link) == signal or export_gives_entry(export, link, signal))
    }
}

spec fn export_gives_cell(export: [Located], id: CellId, cell: Cell) -> Bool {
  last = export.last()?.element else return false
  earlier = export[..export.size - 1]
  export_gives_cell(earlier, id, cell)
    or (last.depth == 1
      and cell.station == open_id(earlier, 0)
      and element_gives_cell(last, id, cell))
}

spec fn export_gives_entry(export: [Located], link: Link, signal: Signal) -> Bool {
  last = export.last()?.element else return false
  earlier = export[..export.size - 1]
  export_gives_entry(earlier, link, signal)
    or (last.depth == 2
      and link.from == open_id(earlier, 1)
      and gives_cell_and_signal(last, link.to, signal))
}

pub spec fn has_cell_element(export: [Located]) -> Bool {
  any found in export { found.element.name == "cell" }
}

// The id of the latest element at that depth, which is the one that later ones are inside.
pub spec fn open_id(export: [Located], depth: Int) -> Text {
  last = export.last()?.element else return ""
  if last.depth == depth {
    value(last, "id") else ""
  } else {
    open_id(export[..export.size - 1], depth)
  }
}

pub spec fn element_gives_cell(element: Element, id: CellId, cell: Cell) -> Bool {
  value(element, "id") == id
    and gives_signal(element, "radio", "arfcn", "pci", cell.signal)
    and match cell.fixed {
      :nothing => value(element, "fixed") is none or value(element, "fixed") == "false"
      :pci => value(element, "fixed") == "pci"
      :everything => value(element, "fixed") == "true"
    }
}
