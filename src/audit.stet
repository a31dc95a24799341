// Compares the stations' views of one another, and collects everything that's wrong.
import ./clashes { Collision, Confusion, collides, confuses }
import ./network { CellId, Link, Network }
import ./radio { Signal }

pub data Findings {
  collisions: Set<Collision>,
  confusions: List<Confusion>,
  outdated: List<Link>,    // The entry doesn't give what its cell broadcasts.
  one_way: List<Link>,     // The entry's cell has no entry that leads back.
  unknown: List<Link>,     // The entry's cell is in no export, and isn't outside.
  off_plan: List<CellId>,  // The plan doesn't allow the cell's PCI.
}

pub fn Findings.count(self) -> Int {
  @collisions.size
    + @confusions.size
    + @outdated.size
    + @one_way.size
    + @unknown.size
    + @off_plan.size
}

// The findings are every case of each of the six kinds, and nothing else.
pub spec fn are_the_findings(network: Network, findings: Findings) -> Bool {
  clashes.are_the_collisions(network, findings.collisions)
    and clashes.are_the_confusions(network, findings.confusions)
    and (every link: Link { findings.outdated.has(link) == is_outdated(network, link) })
    and (every link: Link { findings.one_way.has(link) == is_one_way(network, link) })
    and (every link: Link { findings.unknown.has(link) == is_unknown(network, link) })
    and every id: CellId { findings.off_plan.has(id) == is_off_plan(network, id) }
}

pub spec fn is_outdated(network: Network, link: Link) -> Bool {
  network.entries.get(link) is some(listed)
    and network.signal(link.to) is some(broadcast)
    and listed != broadcast
}

pub spec fn is_one_way(network: Network, link: Link) -> Bool {
  network.cells.has(link.to)
    and network.entries.has(link)
    and not network.entries.has(Link { from: link.to, to: link.from })
}

pub spec fn is_unknown(network: Network, link: Link) -> Bool {
  network.entries.has(link) and not network.is_known(link.to)
}

pub spec fn is_off_plan(network: Network, id: CellId) -> Bool {
  network.cells.get(id) is some(cell)
    and network.plan is some(plan)
    and plan.has_pool(cell.signal.frequency())
    and not plan.is_pooled(cell.signal)
}

// What a cart needs, said without the six kinds: each entry leads to a cell that broadcasts what
// it says and, unless it's outside, lists the way back, and that's like neither the cell that it's
// in nor another there. The plan also allows every cell's PCI.
pub spec fn is_sound(network: Network) -> Bool {
  (every link, listed in network.entries {
    network.signal(link.to) == listed
      and network.cells.get(link.from)?.signal != listed
      and (network.is_outside(link.to)
        or network.entries.has(Link { from: link.to, to: link.from }))
  })
    and (every _, cell in network.cells { network.allows(cell.signal) })
    and every cell: CellId, a: CellId, b: CellId {
      if a != b and network.entries.get(Link { from: cell, to: a }) is some(listed) {
        network.entries.get(Link { from: cell, to: b }) != listed
      }
    }
}

pub fn audit(network: Network) -> Findings {
  claim are_the_findings(network, result)
  claim (result.count() == 0) == is_sound(network) by {
    if result.count() == 0 { no_finding_means_sound(network, result) }
    if is_sound(network) { sound_means_no_finding(network, result) }
  }

  // The spec's first promise, stated without any of the terms or helpers that the code uses.
  claim every cell: CellId, a: CellId, b: CellId {
    if a != b
        and network.entries.has(Link { from: cell, to: a })
        and network.entries.has(Link { from: cell, to: b })
        and network.cells.get(a) is some(first)
        and network.cells.get(b) is some(second)
        and first.signal == second.signal {
      any found in result.confusions {
        found.cell == cell and found.neighbors.has(a) and found.neighbors.has(b)
      }
    }
  }

  Findings {
    collisions: clashes.collisions(network),
    confusions: clashes.confusions(network),
    outdated: outdated_entries(network),
    one_way: one_way_links(network),
    unknown: unknown_entries(network),
    off_plan: off_plan_cells(network),
  }
}

pub fn outdated_entries(network: Network) -> List<Link> {
  claim every link: Link { result.has(link) == is_outdated(network, link) }

  network.entries
    .filter((link, listed) => network.signal(link.to) is some(broadcast) and broadcast != listed)
    .keys()
}

pub fn one_way_links(network: Network) -> List<Link> {
  claim every link: Link { result.has(link) == is_one_way(network, link) }

  network.entries
    .filter((link, _) => network.cells.has(link.to) and not network.entries.has(link.reversed()))
    .keys()
}

pub fn unknown_entries(network: Network) -> List<Link> {
  claim every link: Link { result.has(link) == is_unknown(network, link) }

  network.entries.filter((link, _) => not network.is_known(link.to)).keys()
}

pub fn off_plan_cells(network: Network) -> List<CellId> {
  claim every id: CellId { result.has(id) == is_off_plan(network, id) }

  network.cells.filter((_, cell) => not network.allows(cell.signal)).keys()
}

// Returns the entries that need repair: those that are outdated, and each one-way link's way back.
pub fn outdated_or_missing(take outdated: List<Link>, one_way: [Link]) -> List<Link> {
  claim every link: Link {
    result.has(link) == (outdated.has(link) or one_way.has(Link { from: link.to, to: link.from }))
  }

  outdated + one_way.map(link => link.reversed())
}

proof fn no_finding_means_sound(network: Network, findings: Findings) {
  require are_the_findings(network, findings) and findings.count() == 0
  claim is_sound(network)

  prove every link: Link {
    not is_outdated(network, link)
      and not is_one_way(network, link)
      and not is_unknown(network, link)
  }

  prove every id: CellId { not is_off_plan(network, id) }
  prove every link, listed in network.entries {
    not collides(network, link.from, link.to, listed)
  } by {
    prove not findings.collisions.has(Collision {
      first: link.from,
      second: link.to,
      signal: listed,
    })

    prove not findings.collisions.has(Collision {
      first: link.to,
      second: link.from,
      signal: listed,
    })
  }

  prove every cell: CellId, a: CellId, b: CellId, signal: Signal {
    not confuses(network, cell, a, b, signal)
  }
}

proof fn sound_means_no_finding(network: Network, findings: Findings) {
  require are_the_findings(network, findings) and is_sound(network)
  claim findings.count() == 0

  sound_lists_say_everything(network)

  if findings.collisions.keys().first() is some(found) {
    prove findings.collisions.has(found)
    prove false
  }

  if findings.confusions.first() is some(found) {
    ids = found.neighbors.keys()
    prove confuses(network, found.cell, ids[0], ids[1], found.signal)
  }

  if findings.outdated.first() is some(link) { prove is_outdated(network, link) }
  if findings.one_way.first() is some(link) { prove is_one_way(network, link) }
  if findings.unknown.first() is some(link) { prove is_unknown(network, link) }
  if findings.off_plan.first() is some(id) { prove is_off_plan(network, id) }
}

pub proof fn sound_lists_say_everything(network: Network) {
  require is_sound(network)
  claim every cell: CellId, other: CellId, signal: Signal {
    clashes.knows_by(network, cell, other, signal)
      == (network.entries.get(Link { from: cell, to: other }) == signal)
  }
}
