// What any repair promises about the network before and after it. Only claims use this.
import ./audit { is_off_plan, is_one_way, is_outdated, is_sound, is_unknown }
import ./clashes { collides, confuses, is_in_clash }
import ./network { CellId, Link, Network }
import ./radio { Signal }
import ./removal { Removal }

pub spec fn is_safe_change(before: Network, after: Network) -> Bool {
  updates_every_entry(before, after)
    and adds_no_collision(before, after)
    and adds_no_confusion(before, after)
    and leaves_fixed_cells(before, after)
    and changes_only_pcis(before, after)
    and keeps_every_way(before, after)
    and adds_no_neighbors(before, after)
    and rewrites_no_unknown_entry(before, after)
    and renumbers_only_with_cause(before, after)
    and renumbers_out_of_clashes(before, after)
    and renumbers_within_the_plan(before, after)
    and renumbers_none_that_list_unknown(before, after)
}

pub spec fn updates_every_entry(before: Network, after: Network) -> Bool {
  every link: Link {
    if after.entries.has(link) and after.signal(link.to) != before.signal(link.to) {
      after.entries.get(link) == after.signal(link.to)
    }
  }
}

pub spec fn adds_no_collision(before: Network, after: Network) -> Bool {
  every a: CellId, b: CellId, signal: Signal {
    if collides(after, a, b, signal) { collides(before, a, b, signal) }
  }
}

pub spec fn adds_no_confusion(before: Network, after: Network) -> Bool {
  every cell: CellId, a: CellId, b: CellId, signal: Signal {
    if confuses(after, cell, a, b, signal) { confuses(before, cell, a, b, signal) }
  }
}

pub spec fn leaves_fixed_cells(before: Network, after: Network) -> Bool {
  (every id, cell in before.cells {
    if cell.fixed != :nothing { after.cells.get(id) == cell }
  })
    and every link: Link {
      if before.cells.get(link.from) is some(cell) and cell.fixed == :everything {
        after.entries.get(link) == before.entries.get(link)
      }
    }
}

// No cell is added, removed, or moved to another station or frequency, and the plan stays as it is.
pub spec fn changes_only_pcis(before: Network, after: Network) -> Bool {
  identical(after.plan, before.plan) and every id: CellId {
    if before.cells.get(id) is some(was) {
      after.cells.get(id) is some(now)
        and now.station == was.station
        and now.fixed == was.fixed
        and now.signal.radio == was.signal.radio
        and now.signal.arfcn == was.signal.arfcn
    } else {
      not after.cells.has(id)
    }
  }
}

// An entry for an exported or outside cell is either left alone or made right.
pub spec fn keeps_every_way(before: Network, after: Network) -> Bool {
  every link: Link {
    if before.is_known(link.to) {
      after.entries.get(link) == before.entries.get(link)
        or after.entries.get(link) == after.signal(link.to)
    }
  }
}

// A new entry is only ever the way back of one that was there.
pub spec fn adds_no_neighbors(before: Network, after: Network) -> Bool {
  every link: Link {
    if after.entries.has(link) { before.entries.has(link) or before.lists(link.to, link.from) }
  }
}

// An entry for an unknown cell is either left alone or removed.
pub spec fn rewrites_no_unknown_entry(before: Network, after: Network) -> Bool {
  every link: Link {
    if after.entries.has(link) and not before.is_known(link.to) {
      after.entries.get(link) == before.entries.get(link)
    }
  }
}

pub spec fn renumbers_only_with_cause(before: Network, after: Network) -> Bool {
  every id: CellId {
    if after.signal(id) != before.signal(id) { is_in_clash(before, id) or is_off_plan(before, id) }
  }
}

pub spec fn renumbers_out_of_clashes(before: Network, after: Network) -> Bool {
  every id: CellId {
    if after.signal(id) != before.signal(id) { not is_in_clash(after, id) }
  }
}

pub spec fn renumbers_within_the_plan(before: Network, after: Network) -> Bool {
  every id: CellId {
    if after.signal(id) != before.signal(id) { not is_off_plan(after, id) }
  }
}

// The unknown cell probably has an entry that leads back, which no change could update.
pub spec fn renumbers_none_that_list_unknown(before: Network, after: Network) -> Bool {
  every link: Link {
    if after.entries.has(link) and not after.is_known(link.to) {
      after.signal(link.from) == before.signal(link.from)
    }
  }
}

// The entry for an exported or outside neighbor is outdated or missing.
pub spec fn needs_repair(network: Network, link: Link) -> Bool {
  is_outdated(network, link) or is_one_way(network, Link { from: link.to, to: link.from })
}

// No entry is outdated or missing, except in a fixed list or where the right one would clash.
pub spec fn are_lists_mended(network: Network) -> Bool {
  every link: Link {
    if needs_repair(network, link) {
      network.is_list_fixed(link.from) or would_clash(network, link)
    }
  }
}

// What the neighbor broadcasts is the listing cell's signal, or another neighbor's, really or as
// listed.
spec fn would_clash(network: Network, link: Link) -> Bool {
  network.signal(link.to) is some(signal)
    and (network.signal(link.from) == signal or any other: CellId {
      other != link.to and clashes.knows_by(network, link.from, other, signal)
    })
}

// No repair is left that could be made, even if it takes several at once, as with two entries that
// have each other's PCIs.
pub spec fn leaves_no_repair(network: Network) -> Bool {
  every links: [Link], link: Link {
    if can_repair_together(network, links) { not links.has(link) }
  }
}

// Each of these entries needs repair and may change, and would be in no clash once all were right.
pub spec fn can_repair_together(network: Network, links: [Link]) -> Bool {
  every link: Link {
    if links.has(link) {
      needs_repair(network, link)
        and not network.is_list_fixed(link.from)
        and network.signal(link.to) is some(signal)
        and network.signal(link.from) != signal
        and every other: CellId {
          if other != link.to and clashes.knows_by(network, link.from, other, signal) {
            links.has(Link { from: link.from, to: other }) and network.signal(other) != signal
          }
        }
    }
  }
}

// An entry for an unknown cell goes exactly if that was asked for, and its list may change.
pub spec fn removes_unknown_on_request(before: Network, after: Network, removal: Removal) -> Bool {
  every link: Link {
    if is_unknown(before, link) {
      is_asked = match removal {
        :all_unknown => true
        :retired(cells) => cells.has(link.to)
      }

      after.entries.has(link) == (not is_asked or before.is_list_fixed(link.from))
    }
  }
}

// A cart can go this way: the entry gives what the next cell broadcasts, and neither the cell that
// it leaves nor another of that one's neighbors could be taken for it.
pub spec fn can_hand_over(network: Network, link: Link) -> Bool {
  network.signal(link.to) is some(next)
    and network.entries.get(link) == next
    and network.signal(link.from) != next
    and every other: CellId {
      other == link.to or not clashes.knows_by(network, link.from, other, next)
    }
}

// Every entry that's added or updated works, so no station gets one that it can't tell from
// another.
pub spec fn writes_only_working_entries(before: Network, after: Network) -> Bool {
  every link: Link {
    if after.entries.has(link) and after.entries.get(link) != before.entries.get(link) {
      can_hand_over(after, link)
    }
  }
}

pub proof fn safe_changes_strand_no_cart(before: Network, after: Network) {
  require is_safe_change(before, after)
  claim every link: Link {
    if can_hand_over(before, link) { can_hand_over(after, link) }
  }
}

pub proof fn safe_changes_leave_sound_networks(before: Network, after: Network) {
  require is_safe_change(before, after) and is_sound(before)
  claim every id: CellId { after.signal(id) == before.signal(id) }
  claim every link: Link { after.entries.get(link) == before.entries.get(link) }

  audit.sound_lists_say_everything(before)
  prove every id: CellId { not is_in_clash(before, id) and not is_off_plan(before, id) }
  prove every id: CellId { after.signal(id) == before.signal(id) }
}

pub proof fn safe_changes_add_up(first: Network, second: Network, third: Network) {
  require is_safe_change(first, second) and is_safe_change(second, third)
  claim is_safe_change(first, third)
}

pub proof fn working_entries_add_up(first: Network, second: Network, third: Network) {
  require writes_only_working_entries(first, second) and writes_only_working_entries(second, third)
  require is_safe_change(second, third)
  claim writes_only_working_entries(first, third)

  safe_changes_strand_no_cart(second, third)
}

// `propose` claims leaves_no_repair, so this shows that the report's reasons for the entries that
// are left are true.
pub proof fn no_repair_left_means_mended(network: Network) {
  require leaves_no_repair(network)
  claim are_lists_mended(network)

  prove every link: Link {
    if needs_repair(network, link) {
      network.is_list_fixed(link.from) or would_clash(network, link)
    }
  } by {
    spec alone: [Link] = [link]
    prove not can_repair_together(network, alone)  // So something is in this one entry's way.
  }
}
