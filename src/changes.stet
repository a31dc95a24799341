// The edits that turn one configuration into another.
import ./network { CellId, Link, Network }
import ./radio { Signal }

pub type Change =
  | pci(cell: CellId, was: Signal, now: Signal)
  // A new entry has no `was`, and a removed one no `now`.
  | entry(Link, was: Signal?, now: Signal?)

// Returns the cell that's edited, and the neighbor whose entry it is, or "" for the cell's own PCI.
pub fn Change.place(self) -> (CellId, CellId) {
  match self {
    :pci(cell, _, _) => (cell, "")
    :entry(link, _, _) => (link.from, link.to)
  }
}

// Returns every difference, in order of the cells that are edited.
pub fn between(before: Network, after: Network) -> List<Change> {
  claim every change: Change { result.has(change) == is_difference(before, after, change) }

  (pci_changes(before, after) + entry_changes(before, after)).sorted_by(change => change.place())
}

pub spec fn is_difference(before: Network, after: Network, change: Change) -> Bool {
  match change {
    :pci(cell, was, now) => was != now and before.signal(cell) == was and after.signal(cell) == now
    :entry(link, was, now) =>
      was != now and before.entries.get(link) == was and after.entries.get(link) == now
  }
}

fn pci_changes(before: Network, after: Network) -> List<Change> {
  claim every change: Change {
    result.has(change) == (change is :pci(_, _, _) and is_difference(before, after, change))
  }

  before.known_cells().filter_map(id => {
    (was, now) = (try before.signal(id), try after.signal(id))
    if now == was { none } else { Change.pci(id, was, now) }
  })
}

fn entry_changes(before: Network, after: Network) -> List<Change> {
  claim every change: Change {
    result.has(change) == (change is :entry(_, _, _) and is_difference(before, after, change))
  }

  changed_links(before, after)
    .map(link => Change.entry(link, before.entries.get(link), after.entries.get(link)))
}

fn changed_links(before: Network, after: Network) -> List<Link> {
  claim every link: Link {
    result.has(link) == (before.entries.get(link) != after.entries.get(link))
  }

  before.entries.filter((link, was) => after.entries.get(link) != was).keys()
    + after.entries.filter((link, _) => not before.entries.has(link)).keys()
}
