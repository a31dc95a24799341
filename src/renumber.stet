// Gives one clashing or off-plan cell a new PCI.
import ./audit { is_off_plan }
import ./clashes { is_in_clash, knows_by }
import ./lists
import ./network { Cell, CellId, Link, Network }
import ./promises { is_safe_change, writes_only_working_entries }
import ./radio { Signal }

// Why a cell has to keep its PCI.
pub type Obstacle =
  | outside
  | fixed
  | listed_by_fixed(CellId)  // That cell's entry couldn't follow.
  | lists_unknown(CellId)    // That cell probably has an entry too, which can't be seen.

pub fn obstacle(network: Network, id: CellId) -> Obstacle? {
  claim (result is none) == may_renumber(network, id)
  claim match result {
    some(:outside) => network.is_outside(id)
    some(:fixed) => network.cells[id].fixed != :nothing
    some(:listed_by_fixed(other)) => network.lists(other, id) and network.is_list_fixed(other)
    some(:lists_unknown(other)) => network.lists(id, other) and not network.is_known(other)
    none => true
  }

  if network.is_outside(id) { return :outside }
  if network.cells[id].fixed != :nothing { return :fixed }
  neighbors = network.neighbors(id).sorted()
  if neighbors.first_where(other => network.is_list_fixed(other) and network.lists(other, id))
      is some(other) {
    return :listed_by_fixed(other)
  }

  :lists_unknown(try neighbors.first_where(other => not network.is_known(other)))
}

spec fn may_renumber(network: Network, id: CellId) -> Bool {
  network.cells.get(id)?.fixed == :nothing and every other: CellId {
    not (network.lists(other, id) and network.is_list_fixed(other))
      and not (network.lists(id, other) and not network.is_known(other))
  }
}

// The signals that would put this cell in a clash: its neighbors', and their other neighbors'.
fn taken_signals(network: Network, id: CellId) -> Set<Signal> {
  claim every signal: Signal { result.has(signal) != is_free(network, id, signal) }

  var taken = Set<Signal>()
  cells = network.neighbors(id) + [id]
  for done, cell in cells {
    invariant every signal: Signal {
      taken.has(signal) == any near: CellId, other: CellId {
        cells[..done].has(near) and other != id and knows_by(network, near, other, signal)
      }
    }

    taken.extend(signals_of_others(network, cell, id))
  }

  taken
}

fn signals_of_others(network: Network, cell: CellId, id: CellId) -> List<Signal> {
  claim every signal: Signal {
    result.has(signal)
      == any other: CellId { other != id and knows_by(network, cell, other, signal) }
  }

  if network.is_outside(cell) { return [] }
  others = network.neighbors(cell).filter(other => other != id)
  others.filter_map(other => network.entries.get(Link { from: cell, to: other }))
    + others.filter_map(other => network.signal(other))
}

spec fn is_free(network: Network, id: CellId, signal: Signal) -> Bool {
  every cell: CellId, other: CellId {
    if other != id and (cell == id or network.are_neighbors(id, cell)) {
      not knows_by(network, cell, other, signal)
    }
  }
}

// The cell is in a clash or off-plan, it may move, and its frequency has a free, allowed PCI.
pub spec fn can_resolve(network: Network, id: CellId) -> Bool {
  (is_in_clash(network, id) or is_off_plan(network, id))
    and may_renumber(network, id)
    and network.signal(id) is some(current)
    and any signal: Signal {
      signal.radio == current.radio
        and signal.arfcn == current.arfcn
        and is_free(network, id, signal)
        and network.allows(signal)
    }
}

// How many cells broadcast each signal. An unknown cell counts once for each signal that the
// entries give for it.
pub type Usage = Map<Signal, Int>

pub fn count_usage(network: Network) -> Usage {
  var usage = Map<Signal, Int>()
  for id in network.known_cells() { usage.increment(network.known_signal(id)) }
  unknown = audit.unknown_entries(network).map(link => (link.to, network.entries[link]))
  for (_, signal) in Set.of(unknown) { usage.increment(signal) }
  usage
}

// Prefers the least used PCI, since in an open hall a cart may hear cells that no list connects.
// With a plan, it matters more that few neighbors have the same PCI mod 3, since those interfere.
fn choose_signal(network: Network, id: CellId, taken: Set<Signal>, usage: Usage) -> Signal? {
  spec own = network.signal(id)?.frequency()
  claim if result is some(signal) {
    not taken.has(signal) and signal.frequency() == own and network.allows(signal)
  }

  claim if result is none {
    every signal: Signal {
      if signal.frequency() == own and network.allows(signal) { taken.has(signal) }
    }
  }

  sharing = if network.plan is none { [0; 3] } else { count_remainders(network, id) }
  allowed_signals(network, network.cells[id].signal)
    .filter(signal => not taken.has(signal))
    .min_by(signal => (sharing[signal.pci % 3], usage.get(signal) else 0))
}

// How many of the cell's neighbors on its frequency really have each remainder mod 3.
fn count_remainders(network: Network, id: CellId) -> [Int; 3] {
  frequency = network.cells[id].signal.frequency()
  var counts = [0; 3]
  for neighbor in network.neighbors(id) {
    if network.signal(neighbor) is some(signal) and signal.frequency() == frequency {
      counts[signal.pci % 3] += 1
    }
  }

  counts
}

// Returns the signals that a cell may have in place of this one, lowest first.
fn allowed_signals(network: Network, current: Signal) -> List<Signal> {
  claim every signal: Signal {
    result.has(signal) == (signal.frequency() == current.frequency() and network.allows(signal))
  }

  if network.plan is some(plan) and plan.has_pool(current.frequency()) {
    return plan.pooled_signals(current.frequency())
  }

  signals = List.filled_by(current.radio.max_pci + 1, pci => Signal { ..current, pci })
  prove every signal: Signal {
    if signal.radio == current.radio and signal.arfcn == current.arfcn {
      signals[signal.pci] == signal and signals.has(signal)
    }
  }

  signals
}

fn set_signal(edit network: Network, id: CellId, signal: Signal) {
  proved require may_renumber(network, id)
  claim is_renumbered(old network, network, id, signal)

  links = network.neighbors(id)
    .map(from => Link { from, to: id })
    .filter(link => network.entries.has(link))

  // This step keeps the proof quick.
  prove every link: Link {
    links.has(link) == (link.to == id and network.entries.has(link))
  }

  network.put_cell(id, Cell { ..network.cells[id], signal })
  lists.write_entries(edit network, links)
}

spec fn is_renumbered(before: Network, after: Network, id: CellId, signal: Signal) -> Bool {
  before.cells.get(id) is some(cell)
    and identical(after.plan, before.plan)
    and after.cells.get(id) == Cell { ..cell, signal }
    and (every other: CellId {
      other == id or after.cells.get(other) == before.cells.get(other)
    })
    and every link: Link {
      if link.to == id and before.entries.has(link) {
        after.entries.get(link) == signal
      } else {
        after.entries.get(link) == before.entries.get(link)
      }
    }
}

// Returns false, with nothing changed, if the cell needs no other PCI or can't be given one.
pub fn renumber(edit network: Network, edit usage: Usage, id: CellId) -> Bool {
  claim result == can_resolve(old network, id)
  claim result or identical(network, old network)
  claim is_safe_change(old network, network)
  claim writes_only_working_entries(old network, network)
  claim every link: Link { network.entries.has(link) == (old network).entries.has(link) }

  if obstacle(network, id) is not none { return false }
  current = network.cells[id].signal
  taken = taken_signals(network, id)
  if not taken.has(current) and network.allows(current) { return false }
  proof clash_means_taken(network, id, current)
  signal = choose_signal(network, id, taken, usage) else return false
  set_signal(edit network, id, signal)
  proof free_signal_is_safe(old network, network, id, signal)
  usage[current] -= 1
  usage.increment(signal)
  true
}

proof fn clash_means_taken(network: Network, id: CellId, signal: Signal) {
  require network.cells.has(id) and network.signal(id) == signal
  claim is_in_clash(network, id) != is_free(network, id, signal)
}

proof fn free_signal_is_safe(before: Network, after: Network, id: CellId, signal: Signal) {
  require may_renumber(before, id) and (is_in_clash(before, id) or is_off_plan(before, id))
  require is_free(before, id, signal) and before.allows(signal)
  require before.signal(id) is some(was) and was.radio == signal.radio and was.arfcn == signal.arfcn
  require is_renumbered(before, after, id, signal)
  claim is_safe_change(before, after) and writes_only_working_entries(before, after)

  prove every cell: CellId, other: CellId, known: Signal {
    knows_by(after, cell, other, known)
      == if other == id {
        not before.is_outside(cell) and before.are_neighbors(id, cell) and known == signal
      } else {
        knows_by(before, cell, other, known)
      }
  }
}
