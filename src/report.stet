// The text that the user reads. Lines are sorted, so the order of the exports doesn't matter.
import ./audit { Findings }
import ./changes { Change }
import ./clashes { Collision, Confusion }
import ./network { CellId, Link, Network }
import ./proposal { Proposal }
import ./radio { Signal }
import ./renumber
import ./repair

pub fn of_audit(network: Network, findings: Findings) -> Text {
  cells = network.cells.size.with_noun("cell", "cells")
  entries = network.entries.size.with_noun("neighbor entry", "neighbor entries")
  findings_section("Audit of {cells} and {entries}", network, findings)
}

pub fn of_proposal(proposal: Proposal) -> Text {
  after = proposal.after
  change_count = proposal.changes.size.with_noun("change", "changes")
  var sections: List<Text> = [
    section("Proposal: {change_count}", proposal.changes.map(change_line)),
    findings_section("Audit after the changes", after, proposal.remaining),
  ]

  reasons = repair.clashing_cells(after).sorted().map(id => kept_pci_line(after, id))
    + cells_with_bad_lists(proposal.remaining).map(id => kept_list_line(after, id))
  if not reasons.is_empty() { sections.push(section("Why they remain:", reasons)) }
  sections.join("\n")
}

fn change_line(change: Change) -> Text {
  match change {
    :pci(cell, was, now) => "{cell}: change its PCI from {was.pci} to {now.pci}"
    :entry(link, none, some(now)) => "{link.from}: add an entry for {link.to} with {now}"
    :entry(link, _, some(now)) => "{link.from}: update the entry for {link.to} to {now}"
    :entry(link, _, none) => "{link.from}: remove the entry for {link.to}"
  }
}

fn kept_pci_line(network: Network, id: CellId) -> Text {
  reason = match renumber.obstacle(network, id) {
    some(:fixed) => "it's fixed"
    some(:listed_by_fixed(other)) => "the fixed cell {other} lists it"
    some(:lists_unknown(other)) => "the unknown cell {other} may list it"
    none => "every other one is taken nearby"
  }

  "{id} keeps its PCI, because {reason}"
}

fn cells_with_bad_lists(findings: Findings) -> List<CellId> {
  links = findings.outdated + findings.unknown + findings.one_way.map(link => link.reversed())
  Set.of(links.map(link => link.from)).keys().sorted()
}

fn kept_list_line(network: Network, id: CellId) -> Text {
  if network.is_list_fixed(id) { return "{id} keeps its neighbor list, because it's fixed" }
  "{id} keeps its unknown entries: add the missing exports, or use --remove-unknown"
}

fn findings_section(title: Str, network: Network, findings: Findings) -> Text {
  lines = findings.collisions.map(found => collision_line(network, found)).sorted()
    + findings.confusions.map(found => confusion_line(network, found)).sorted()
    + findings.outdated.map(link => outdated_line(network, link)).sorted()
    + findings.one_way.map(one_way_line).sorted()
    + findings.unknown.map(unknown_line).sorted()
  section("{title}: {findings.count().with_noun("finding", "findings")}", lines)
}

fn collision_line(network: Network, found: Collision) -> Text {
  names = names_sharing(network, [found.first, found.second], found.signal)
  "collision: neighbors {names} share {found.signal}"
}

fn confusion_line(network: Network, found: Confusion) -> Text {
  names = names_sharing(network, found.neighbors.keys(), found.signal)
  "confusion: {found.cell}'s neighbors {names} share {found.signal}"
}

// Joins two or more names, and marks those that have the signal only according to an entry.
fn names_sharing(network: Network, ids: [CellId], signal: Signal) -> Text {
  names = ids.sorted().map(id => if network.signal(id) == signal { id } else { "{id} (as listed)" })
  last = names.size - 1
  "{names[..last].join(", ")} and {names[last]}"
}

fn outdated_line(network: Network, link: Link) -> Text {
  listed = network.entries[link]
  broadcast = network.cells[link.to].signal
  "outdated: {link.from} lists {link.to} with {listed}, but it has {broadcast}"
}

fn one_way_line(link: Link) -> Text {
  "one-way: {link.from} lists {link.to}, but {link.to} doesn't list {link.from}"
}

fn unknown_line(link: Link) -> Text {
  "unknown: {link.from} lists {link.to}, which is in no export"
}

fn section(heading: Str, lines: [Text]) -> Text {
  "{heading}\n" + lines.map(line => "  {line}\n").join("")
}
