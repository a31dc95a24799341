// The text that the user reads. Lines are sorted, so the order of the exports doesn't matter.
import ./audit { Findings }
import ./clashes { Collision, Confusion }
import ./network { CellId, Link, Network }
import ./radio { Signal }

pub fn of_audit(network: Network, findings: Findings) -> Text {
  cells = network.cells.size.with_noun("cell", "cells")
  entries = network.entries.size.with_noun("neighbor entry", "neighbor entries")
  findings_section("Audit of {cells} and {entries}", network, findings)
}

fn findings_section(title: Str, network: Network, findings: Findings) -> Text {
  lines = findings.collisions.map(found => collision_line(network, found)).sorted()
    + findings.confusions.map(found => confusion_line(network, found)).sorted()
    + findings.outdated.map(link => outdated_line(network, link)).sorted()
    + findings.one_way.map(one_way_line).sorted()
    + findings.unknown.map(unknown_line).sorted()
  section("{title}: {findings.count().with_noun("finding", "findings")}", lines)
}

fn collision_line(network: Network, found: Collision) -> Text {
  names = names_sharing(network, [found.first, found.second], found.signal)
  "collision: neighbors {names} share {found.signal}"
}

fn confusion_line(network: Network, found: Confusion) -> Text {
  names = names_sharing(network, found.neighbors.keys(), found.signal)
  "confusion: {found.cell}'s neighbors {names} share {found.signal}"
}

// Joins two or more names, and marks those that have the signal only according to an entry.
fn names_sharing(network: Network, ids: [CellId], signal: Signal) -> Text {
  names = ids.sorted().map(id => if network.signal(id) == signal { id } else { "{id} (as listed)" })
  last = names.size - 1
  "{names[..last].join(", ")} and {names[last]}"
}

fn outdated_line(network: Network, link: Link) -> Text {
  listed = network.entries[link]
  broadcast = network.cells[link.to].signal
  "outdated: {link.from} lists {link.to} with {listed}, but it has {broadcast}"
}

fn one_way_line(link: Link) -> Text {
  "one-way: {link.from} lists {link.to}, but {link.to} doesn't list {link.from}"
}

fn unknown_line(link: Link) -> Text {
  "unknown: {link.from} lists {link.to}, which is in no export"
}

fn section(heading: Str, lines: [Text]) -> Text {
  "{heading}\n" + lines.map(line => "  {line}\n").join("")
}
