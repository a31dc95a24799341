// All the stations' cells and neighbor lists, and the site's plan, joined into one view.
import ./plan { Plan }
import ./radio { Frequency, Signal }

// A cell's name, which unlike its PCI is unique in the network.
pub type CellId = Text

// How much of a cell has to stay as it is. `everything` includes its neighbor list.
pub type Fixed = nothing | pci | everything

pub data Cell { station: Text, signal: Signal, fixed: Fixed = :nothing }

// Names the entry for `to` in the neighbor list of `from`.
pub data Link { from: CellId, to: CellId }

pub fn Link.reversed(self) -> Link { Link { from: @to, to: @from } }

pub type Network {
  pub readonly cells: Map<CellId, Cell> = Map(),
  // The signal that each entry gives. It may be outdated, or be for a cell that's in no export.
  pub readonly entries: Map<Link, Signal> = Map(),
  pub readonly plan: Plan? = none,
  // An index of the entries, in both directions.
  adjacent: Map<CellId, Set<CellId>> = Map(),
}
  claim every link, _ in @entries { @cells.has(link.from) and link.from != link.to }
  claim every id, _ in @cells { not (@plan is some(plan) and plan.outside.has(id)) }
  claim every a: CellId, b: CellId {
    (@adjacent.get(a) is some(ids) and ids.has(b))
      == (@entries.has(Link { from: a, to: b }) or @entries.has(Link { from: b, to: a }))
  }

pub fn Network.new() -> Network { Network {} }

// Returns what the cell really broadcasts, or none if it's unknown: in no export, and not outside.
pub fn Network.signal(self, id: CellId) -> Signal? {
  // Other claims use this and the next five, so each is tied to the fields here.
  claim if @cells.get(id) is some(cell) {
    result == cell.signal
  } else if @plan is some(plan) {
    result == plan.outside.get(id)
  } else {
    result is none
  }

  if @cells.get(id) is some(cell) { return cell.signal }
  (try @plan).outside.get(id)
}

pub fn Network.is_outside(self, id: CellId) -> Bool {
  claim result == (not @cells.has(id) and @signal(id) is not none)

  @plan is some(plan) and plan.outside.has(id)
}

pub fn Network.is_known(self, id: CellId) -> Bool {
  claim result == (@signal(id) is not none)

  @cells.has(id) or @is_outside(id)
}

pub fn Network.is_list_fixed(self, id: CellId) -> Bool {
  claim result == (@cells.get(id) is some(cell) and cell.fixed is :everything)

  @cells.get(id)?.fixed == :everything
}

pub fn Network.lists(self, from: CellId, to: CellId) -> Bool {
  claim result == any link, _ in @entries { link.from == from and link.to == to }

  @entries.has(Link { from, to })
}

// One entry is enough, since radio coverage overlaps in both directions.
pub fn Network.are_neighbors(self, a: CellId, b: CellId) -> Bool {
  claim result == (@entries.has(Link { from: a, to: b }) or @entries.has(Link { from: b, to: a }))

  @lists(a, b) or @lists(b, a)
}

// Returns the exported and the outside cells.
pub fn Network.known_cells(self) -> List<CellId> {
  claim every id: CellId { result.has(id) == @is_known(id) }

  if @plan is some(plan) { @cells.keys() + plan.outside.keys() } else { @cells.keys() }
}

pub fn Network.known_signal(self, id: CellId) -> Signal {
  require @is_known(id)

  @signal(id) else panic("the cell is unknown")
}

pub fn Network.has_pool(self, frequency: Frequency) -> Bool {
  @plan is some(plan) and plan.has_pool(frequency)
}

// Whether one of our own cells may have this signal.
pub fn Network.allows(self, signal: Signal) -> Bool {
  plan = @plan else return true
  plan.is_pooled(signal) or not plan.has_pool(signal.frequency())
}

pub fn Network.neighbors(self, id: CellId) -> List<CellId> {
  claim every other: CellId { result.has(other) == @are_neighbors(id, other) }

  if @adjacent.get(id) is some(ids) { ids.keys() } else { [] }
}

// Returns every cell that has a neighbor, including those that are in no export.
pub fn Network.linked_cells(self) -> List<CellId> {
  claim every id: CellId, other: CellId {
    if @are_neighbors(id, other) { result.has(id) }
  }

  @adjacent.keys()
}

pub fn Network.set_plan(edit self, take plan: Plan) {
  proved require every id, _ in plan.outside { not @cells.has(id) }

  @plan = plan
}

pub fn Network.put_cell(edit self, id: CellId, cell: Cell) {
  require not @is_outside(id)

  @cells[id] = cell
}

pub fn Network.put_entry(edit self, link: Link, signal: Signal) {
  require @cells.has(link.from) and link.from != link.to
  claim identical(@cells, old @cells) and identical(@plan, old @plan)
  claim @entries.get(link) == signal
  claim every other: Link {
    other == link or @entries.get(other) == (old @entries).get(other)
  }

  @entries[link] = signal
  @adjacent.get_or_insert(link.from, Set()).add(link.to)
  @adjacent.get_or_insert(link.to, Set()).add(link.from)
}

pub fn Network.remove_entry(edit self, link: Link) {
  claim identical(@cells, old @cells) and identical(@plan, old @plan)
  claim not @entries.has(link)
  claim every other: Link {
    other == link or @entries.get(other) == (old @entries).get(other)
  }

  if @entries.swap_remove(link) is not none and not @entries.has(link.reversed()) {
    unlink(edit @adjacent, link.from, link.to)
    unlink(edit @adjacent, link.to, link.from)
  }
}

// Leaves no empty set behind, so that networks with the same cells and entries are equal.
fn unlink(edit adjacent: Map<CellId, Set<CellId>>, id: CellId, other: CellId) {
  adjacent[id].swap_remove(other)
  if adjacent[id].is_empty() { adjacent.swap_remove(id) }
}
