// Repairs neighbor lists, without changing any cell's signal.
import ./audit
import ./clashes { is_in_clash, knows_by }
import ./network { CellId, Link, Network }
import ./promises {
  can_hand_over, can_repair_together, is_safe_change, needs_repair, writes_only_working_entries,
}
import ./radio { Signal }

// Returns the outdated and missing entries that can be made right without a clash, once all of them
// are. The cells in `movable` are expected to get out of any clash, so they're in nobody's way.
pub fn possible_repairs(network: Network, movable: Set<CellId> = Set()) -> List<Link> {
  claim are_repairs(network, result) and are_clear(network, movable, result)
  claim every links: [Link], link: Link {
    if can_repair_together(network, links) and links.has(link) { result.has(link) }
  }

  missing = audit.one_way_links(network).map(link => link.reversed())
  wanted =
    (audit.outdated_entries(network) + missing).filter(link => not network.is_list_fixed(link.from))

  var contested = Map<CellId, Set<Signal>>()
  for done, link in wanted {
    invariant every earlier in wanted[..done] { contested.has(earlier.from) }
    invariant every cell, signals in contested { are_contested(network, cell, movable, signals) }

    if not contested.has(link.from) {
      contested[link.from] = contested_signals(network, link.from, movable)
    }
  }

  prove every link: Link {
    wanted.has(link) == (needs_repair(network, link) and not network.is_list_fixed(link.from))
  }

  prove every link: Link {
    if wanted.has(link) {
      contested.get(link.from) is some(signals)
        and are_contested(network, link.from, movable, signals)
    }
  }

  repairs = wanted.filter(
    link => movable.has(link.to) or not contested[link.from].has(network.cells[link.to].signal)
  )

  prove every link: Link {
    repairs.has(link)
      == (wanted.has(link)
        and (movable.has(link.to) or not contested[link.from].has(network.cells[link.to].signal)))
  }

  repairs
}

pub spec fn are_repairs(network: Network, links: [Link]) -> Bool {
  every link: Link {
    if links.has(link) {
      needs_repair(network, link) and not network.is_list_fixed(link.from)
    }
  }
}

// Unless its cell moves, no repaired entry has the signal of a cell that stays or of an entry that
// stays outdated.
pub spec fn are_clear(network: Network, movable: Set<CellId>, repairs: [Link]) -> Bool {
  every link: Link, other: CellId, signal: Signal {
    if repairs.has(link)
        and not movable.has(link.to)
        and network.signal(link.to) == signal
        and other != link.to {
      entry = Link { from: link.from, to: other }
      not holds(network, link.from, movable, other, signal)
        and if audit.is_outdated(network, entry) and not repairs.has(entry) {
          network.entries.get(entry) != signal
        }
    }
  }
}

// Returns the signals that would be in a clash in this cell's list, however it was repaired.
fn contested_signals(network: Network, cell: CellId, movable: Set<CellId>) -> Set<Signal> {
  claim are_contested(network, cell, movable, result)

  holders = lasting_holders(network, cell, movable)
  var pending = holders.filter((_, ids) => ids.size > 1).keys(), contested = Set<Signal>()
  prove every signal, ids in holders {
    if ids.size > 1 { is_shared(network, cell, movable, signal) }
  } by {
    spec names = ids.keys()
    prove holds(network, cell, movable, names[0], signal)
      and holds(network, cell, movable, names[1], signal)
  }

  prove every signal: Signal {
    pending.has(signal) == is_shared(network, cell, movable, signal)
  }

  proof shared_are_beyond_repair(network, cell, movable)

  // The entry for a cell with a contested signal stays, so the signal that it gives is contested
  // too.
  while pending.pop() is some(signal) {
    invariant every shared: Signal {
      if is_shared(network, cell, movable, shared) { contested.has(shared) or pending.has(shared) }
    }

    invariant every id: CellId, held: Signal, listed: Signal {
      if contested.has(held)
          and holds(network, cell, movable, id, held)
          and network.entries.get(Link { from: cell, to: id }) == listed {
        contested.has(listed) or pending.has(listed)
      }
    }

    invariant every found: Signal {
      if contested.has(found) or pending.has(found) { is_beyond_repair(network, cell, found) }
    }

    if contested.add(signal) and holders.get(signal) is some(ids) {
      given = ids.keys().filter_map(id => network.entries.get(Link { from: cell, to: id }))
      proof entries_are_beyond_repair(network, cell, movable, signal, given)
      pending.append(given)
    }
  }

  contested
}

// They include each shared signal and what the entries for its holders give, and none that a repair
// could give.
spec fn are_contested(
  network: Network,
  cell: CellId,
  movable: Set<CellId>,
  signals: Set<Signal>,
) -> Bool {
  (every shared: Signal {
    if is_shared(network, cell, movable, shared) { signals.has(shared) }
  })
    and (every id: CellId, held: Signal, listed: Signal {
      if signals.has(held)
          and holds(network, cell, movable, id, held)
          and network.entries.get(Link { from: cell, to: id }) == listed {
        signals.has(listed)
      }
    })
    and every signal: Signal {
      if signals.has(signal) { is_beyond_repair(network, cell, signal) }
    }
}

spec fn is_shared(network: Network, cell: CellId, movable: Set<CellId>, signal: Signal) -> Bool {
  any a: CellId, b: CellId {
    a != b and holds(network, cell, movable, a, signal) and holds(network, cell, movable, b, signal)
  }
}

spec fn is_beyond_repair(network: Network, cell: CellId, signal: Signal) -> Bool {
  every links: [Link], to: CellId {
    if can_repair_together(network, links) and network.signal(to) == signal {
      not links.has(Link { from: cell, to })
    }
  }
}

proof fn shared_are_beyond_repair(network: Network, cell: CellId, movable: Set<CellId>) {
  claim every signal: Signal {
    if is_shared(network, cell, movable, signal) { is_beyond_repair(network, cell, signal) }
  }
}

proof fn entries_are_beyond_repair(
  network: Network,
  cell: CellId,
  movable: Set<CellId>,
  held: Signal,
  given: [Signal],
) {
  require is_beyond_repair(network, cell, held)
  require every listed in given {
    any id: CellId {
      holds(network, cell, movable, id, held)
        and network.entries.get(Link { from: cell, to: id }) == listed
    }
  }

  claim every listed in given { is_beyond_repair(network, cell, listed) }
}

spec fn holds(
  network: Network,
  cell: CellId,
  movable: Set<CellId>,
  id: CellId,
  signal: Signal,
) -> Bool {
  not movable.has(id)
    and (id == cell or network.are_neighbors(cell, id))
    and if network.cells.has(id) {
      network.signal(id) == signal
    } else {
      network.entries.get(Link { from: cell, to: id }) == signal
    }
}

// Groups a cell and its neighbors by the signals that they keep. An unknown cell has its entry's.
fn lasting_holders(
  network: Network,
  cell: CellId,
  movable: Set<CellId>,
) -> Map<Signal, Set<CellId>> {
  claim every signal: Signal, id: CellId {
    (result.get(signal) is some(ids) and ids.has(id)) == holds(network, cell, movable, id, signal)
  }

  var holders = Map<Signal, Set<CellId>>()
  near = network.neighbors(cell) + [cell]
  for done, id in near {
    invariant every signal: Signal, other: CellId {
      (holders.get(signal) is some(ids) and ids.has(other))
        == (near[..done].has(other) and holds(network, cell, movable, other, signal))
    }

    if not movable.has(id) {
      signal = network.signal(id) else network.entries[Link { from: cell, to: id }]
      holders.get_or_insert(signal, Set()).add(id)
    }
  }

  holders
}

// Makes each of these entries give what its cell broadcasts, unless its list is fixed.
pub fn write_entries(edit network: Network, links: [Link]) {
  claim are_written(old network, network, links)

  for link in links {
    if not network.is_list_fixed(link.from) {
      network.put_entry(link, network.cells[link.to].signal)
    }
  }
}

pub spec fn are_written(before: Network, after: Network, links: [Link]) -> Bool {
  identical(after.cells, before.cells) and every link: Link {
    after.entries.get(link)
      == if links.has(link) and not before.is_list_fixed(link.from) {
        before.signal(link.to)
      } else {
        before.entries.get(link)
      }
  }
}

pub proof fn mending_is_safe(before: Network, after: Network, repairs: [Link]) {
  require are_repairs(before, repairs) and are_written(before, after, repairs)
  claim is_safe_change(before, after)

  // A mended entry only says what its cell could already hear.
  prove every cell: CellId, other: CellId, signal: Signal {
    if knows_by(after, cell, other, signal) { knows_by(before, cell, other, signal) }
  }
}

// The repairs all work in the end, so long as each cell that they counted on has moved.
pub proof fn clear_repairs_work(
  before: Network,
  mended: Network,
  after: Network,
  movable: Set<CellId>,
  repairs: [Link],
) {
  require are_repairs(before, repairs) and are_clear(before, movable, repairs)
  require are_written(before, mended, repairs)
  require is_safe_change(mended, after) and writes_only_working_entries(mended, after)
  require every id: CellId {
    if movable.has(id) { after.signal(id) != before.signal(id) }
  }

  claim writes_only_working_entries(before, after)
}

// Removes the entries for cells that are in no export, from every list that isn't fixed.
pub fn remove_unknown(edit network: Network) {
  claim is_safe_change(old network, network)
  claim identical(network.cells, old network.cells)
  claim every link: Link {
    if network.cells.has(link.to) or network.is_list_fixed(link.from) {
      network.entries.get(link) == (old network).entries.get(link)
    } else {
      not network.entries.has(link)
    }
  }

  unknown = audit.unknown_entries(network)
  for done, link in unknown {
    invariant every other: Link {
      if unknown[..done].has(other) and not network.is_list_fixed(other.from) {
        not network.entries.has(other)
      } else {
        network.entries.get(other) == (old network).entries.get(other)
      }
    }

    if not network.is_list_fixed(link.from) { network.remove_entry(link) }
  }
}
