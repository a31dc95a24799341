// Repairs neighbor lists, without changing any cell's signal.
import ./audit
import ./clashes { knows_by }
import ./contested { are_contested, contested_signals, holds }
import ./network { CellId, Link, Network }
import ./promises { can_repair_together, is_safe_change, needs_repair, writes_only_working_entries }
import ./radio { Signal }
import ./removal { Removal }

// Returns the outdated and missing entries that can be made right without a clash, once all of them
// are. The cells in `movable` are expected to get out of any clash, so they're in nobody's way.
pub fn possible_repairs(network: Network, movable: Set<CellId> = Set()) -> List<Link> {
  claim are_repairs(network, result) and are_clear(network, movable, result)
  claim every links: [Link], link: Link {
    if can_repair_together(network, links) and links.has(link) { result.has(link) }
  }

  wanted = audit.outdated_or_missing(audit.outdated_entries(network), audit.one_way_links(network))
    .filter(link => not network.is_list_fixed(link.from))

  var by_list = Map<CellId, Set<Signal>>()
  for done, link in wanted {
    invariant every earlier in wanted[..done] { by_list.has(earlier.from) }
    invariant every cell, signals in by_list { are_contested(network, cell, movable, signals) }

    if not by_list.has(link.from) {
      by_list[link.from] = contested_signals(network, link.from, movable)
    }
  }

  prove every link: Link {
    wanted.has(link) == (needs_repair(network, link) and not network.is_list_fixed(link.from))
  }

  prove every link: Link {
    if wanted.has(link) {
      by_list.get(link.from) is some(signals)
        and are_contested(network, link.from, movable, signals)
    }
  }

  repairs = wanted.filter(
    link => movable.has(link.to) or not by_list[link.from].has(network.known_signal(link.to))
  )

  prove every link: Link {
    repairs.has(link)
      == (wanted.has(link)
        and (movable.has(link.to) or not by_list[link.from].has(network.known_signal(link.to))))
  }

  repairs
}

pub spec fn are_repairs(network: Network, links: [Link]) -> Bool {
  every link: Link {
    if links.has(link) {
      needs_repair(network, link) and not network.is_list_fixed(link.from)
    }
  }
}

// Unless its cell moves, no repaired entry has the signal of a cell that stays or of an entry that
// stays outdated.
pub spec fn are_clear(network: Network, movable: Set<CellId>, repairs: [Link]) -> Bool {
  every link: Link, other: CellId, signal: Signal {
    if repairs.has(link)
        and not movable.has(link.to)
        and network.signal(link.to) == signal
        and other != link.to {
      entry = Link { from: link.from, to: other }
      not holds(network, link.from, movable, other, signal)
        and if audit.is_outdated(network, entry) and not repairs.has(entry) {
          network.entries.get(entry) != signal
        }
    }
  }
}

// Makes each of these entries give what its cell broadcasts, unless its list is fixed.
pub fn write_entries(edit network: Network, links: [Link]) {
  claim are_written(old network, network, links)

  for link in links {
    if not network.is_list_fixed(link.from) {
      network.put_entry(link, network.known_signal(link.to))
    }
  }
}

pub spec fn are_written(before: Network, after: Network, links: [Link]) -> Bool {
  identical(after.cells, before.cells) and identical(after.plan, before.plan) and every link: Link {
    after.entries.get(link)
      == if links.has(link) and not before.is_list_fixed(link.from) {
        before.signal(link.to)
      } else {
        before.entries.get(link)
      }
  }
}

pub proof fn mending_is_safe(before: Network, after: Network, repairs: [Link]) {
  require are_repairs(before, repairs) and are_written(before, after, repairs)
  claim is_safe_change(before, after)

  // A mended entry only says what its cell could already hear.
  prove every cell: CellId, other: CellId, signal: Signal {
    if knows_by(after, cell, other, signal) { knows_by(before, cell, other, signal) }
  }
}

// The repairs all work in the end, so long as each cell that they counted on has moved.
pub proof fn clear_repairs_work(
  before: Network,
  mended: Network,
  after: Network,
  movable: Set<CellId>,
  repairs: [Link],
) {
  require are_repairs(before, repairs) and are_clear(before, movable, repairs)
  require are_written(before, mended, repairs)
  require is_safe_change(mended, after) and writes_only_working_entries(mended, after)
  require every id: CellId {
    if movable.has(id) { after.signal(id) != before.signal(id) }
  }

  claim writes_only_working_entries(before, after)
}

// Removes the unknown entries that were asked for, from every list that isn't fixed.
pub fn prune(edit network: Network, removal: Removal) {
  claim is_safe_change(old network, network)
  claim identical(network.cells, old network.cells)
  claim every link: Link {
    if network.is_known(link.to)
        or network.is_list_fixed(link.from)
        or not removal.covers(link.to) {
      network.entries.get(link) == (old network).entries.get(link)
    } else {
      not network.entries.has(link)
    }
  }

  unknown = audit.unknown_entries(network).filter(link => removal.covers(link.to))
  for done, link in unknown {
    invariant every other: Link {
      if unknown[..done].has(other) and not network.is_list_fixed(other.from) {
        not network.entries.has(other)
      } else {
        network.entries.get(other) == (old network).entries.get(other)
      }
    }

    if not network.is_list_fixed(link.from) { network.remove_entry(link) }
  }
}
