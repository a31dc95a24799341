// The text that the user reads. Lines are sorted, so the order of the exports doesn't matter.
import ./audit { Findings }
import ./changes { Change }
import ./clashes { Collision, Confusion }
import ./network { CellId, Link, Network }
import ./proposal { Proposal }
import ./radio { Signal }
import ./ranking
import ./renumber

pub fn of_audit(network: Network, findings: Findings) -> Text {
  claim result.ends_with(counted_list(finding_lines(network, findings), "finding"))

  cells = network.cells.size.with_noun("cell", "cells")
  entries = network.entries.size.with_noun("neighbor entry", "neighbor entries")
  findings_section("Audit of {cells} and {entries}", network, findings)
}

pub fn of_proposal(proposal: Proposal) -> Text {
  claim result.starts_with(
    "Proposal"
      + counted_list(proposal.changes.map(change_line), "change")
      + "\nAudit after the changes"
      + counted_list(finding_lines(proposal.after, proposal.remaining), "finding")
  )

  claim if not reasons(proposal).is_empty() {
    result.ends_with("\nWhy they remain:\n" + indented(reasons(proposal)))
  }

  after = proposal.after
  change_count = proposal.changes.size.with_noun("change", "changes")
  var sections: List<Text> = [
    section("Proposal: {change_count}", proposal.changes.map(change_line)),
    findings_section("Audit after the changes", after, proposal.remaining),
  ]

  lines = reasons(proposal)
  if not lines.is_empty() { sections.push(section("Why they remain:", lines)) }

  // These steps keep the proof quick.
  prove sections[0] == "Proposal" + counted_list(proposal.changes.map(change_line), "change")
  prove sections.join("\n").starts_with(sections[0] + "\n" + sections[1])
  sections.join("\n")
}

// What follows a section's title: how many lines there are, and then each of them.
spec fn counted_list(lines: [Text], noun: Str) -> [u8] {
  ": "
    + decimal_with_commas(lines.size)
    + " "
    + noun
    + (if lines.size == 1 { "\n" } else { "s\n" })
    + indented(lines)
}

spec fn indented(lines: [Text]) -> [u8] { lines.flat_map(line => "  " + line.bytes + "\n") }

fn change_line(change: Change) -> Text {
  // It names the cell to edit, and ends with what's set or removed.
  claim match change {
    :pci(cell, _, now) => result.starts_with(cell + ": ") and result.ends_with(" {now.pci}")
    :entry(link, _, now) => result.starts_with(link.from + ": ")
      and result.contains(link.to)
      and result.ends_with(if now is some(signal) { signal.text() } else { link.to })
  }

  match change {
    :pci(cell, was, now) => "{cell}: change its PCI from {was.pci} to {now.pci}"
    :entry(link, none, some(now)) => "{link.from}: add an entry for {link.to} with {now}"
    :entry(link, _, some(now)) => "{link.from}: update the entry for {link.to} to {now}"
    :entry(link, _, none) => "{link.from}: remove the entry for {link.to}"
  }
}

fn reasons(proposal: Proposal) -> List<Text> {
  // Each outdated or missing entry that remains has its reason.
  claim every link: Link {
    if is_unrepaired(proposal.remaining, link) {
      any line in result { explains(line, proposal.after, link) }
    }
  }

  ranking.cells_needing_pcis(proposal.after).sorted().map(id => kept_pci_line(proposal.after, id))
    + list_reasons(proposal.after, proposal.remaining)
}

spec fn is_unrepaired(findings: Findings, link: Link) -> Bool {
  findings.outdated.has(link) or findings.one_way.has(Link { from: link.to, to: link.from })
}

spec fn explains(line: Str, network: Network, link: Link) -> Bool {
  line
    == link.from
      + if network.is_list_fixed(link.from) {
        " keeps its neighbor list, because it's fixed"
      } else if network.entries.has(link) {
        " keeps its outdated entry for " + link.to + ", because the right one would clash"
      } else {
        " gets no entry for " + link.to + ", because it would clash"
      }
}

fn kept_pci_line(network: Network, id: CellId) -> Text {
  reason = match renumber.obstacle(network, id) {
    some(:outside) => "it's an outside cell"
    some(:fixed) => "it's fixed"
    some(:listed_by_fixed(other)) => "the fixed cell {other} lists it"
    some(:lists_unknown(other)) => "the unknown cell {other} may list it"
    none if network.has_pool(network.cells[id].signal.frequency()) => "its pools have no free one"
    none => "every other one is taken nearby"
  }

  "{id} keeps its PCI, because {reason}"
}

// Explains the fixed lists and the unknown entries, and then each repair that's left out.
fn list_reasons(network: Network, findings: Findings) -> List<Text> {
  claim every link: Link {
    if is_unrepaired(findings, link) {
      any line in result { explains(line, network, link) }
    }
  }

  unrepaired = audit.outdated_or_missing(findings.outdated, findings.one_way)
  kept = unrepaired.filter(link => network.is_list_fixed(link.from)) + findings.unknown
  left_out = unrepaired.filter(link => not network.is_list_fixed(link.from))
  lists = Set.of(kept.map(link => link.from)).keys().sorted()
  repairs = left_out.sorted_by(link => (link.from, link.to))
  lines =
    lists.map(id => kept_list_line(network, id)) + repairs.map(link => left_out_line(network, link))
  prove every link: Link {
    if is_unrepaired(findings, link) { unrepaired.has(link) }
  }

  prove every link: Link {
    if unrepaired.has(link) {
      if network.is_list_fixed(link.from) { lists.has(link.from) } else { repairs.has(link) }
    }
  }

  lines
}

fn kept_list_line(network: Network, id: CellId) -> Text {
  claim every to: CellId {
    if network.is_list_fixed(id) { explains(result, network, Link { from: id, to }) }
  }

  if network.is_list_fixed(id) { return "{id} keeps its neighbor list, because it's fixed" }
  "{id} keeps its unknown entries: add the missing exports, or use --retire for each cell that's gone"
}

fn left_out_line(network: Network, link: Link) -> Text {
  claim network.is_list_fixed(link.from) or explains(result, network, link)

  if network.entries.has(link) {
    "{link.from} keeps its outdated entry for {link.to}, because the right one would clash"
  } else {
    "{link.from} gets no entry for {link.to}, because it would clash"
  }
}

fn findings_section(title: Str, network: Network, findings: Findings) -> Text {
  claim result == title + counted_list(finding_lines(network, findings), "finding")

  count = findings.count().with_noun("finding", "findings")
  section("{title}: {count}", finding_lines(network, findings))
}

pub fn finding_lines(network: Network, findings: Findings) -> List<Text> {
  // Each finding has a line that gives its kind and names its cells, and there are no others.
  claim result.size == findings.count()
  claim every found in findings.collisions {
    any line in result { tells_of_collision(line, found) }
  }

  claim every found in findings.confusions {
    any line in result { tells_of_confusion(line, found) }
  }

  claim every link in findings.outdated {
    any line in result { tells_of(line, "outdated", link) }
  }

  claim every link in findings.one_way {
    any line in result { tells_of(line, "one-way", link) }
  }

  claim every link in findings.unknown {
    any line in result { tells_of(line, "unknown", link) }
  }

  claim every id in findings.off_plan {
    any line in result { line.starts_with("off-plan: " + id + " has ") }
  }

  findings.collisions.map(found => collision_line(network, found)).sorted()
    + findings.confusions.map(found => confusion_line(network, found)).sorted()
    + findings.outdated.map(link => outdated_line(network, link)).sorted()
    + findings.one_way.map(one_way_line).sorted()
    + findings.unknown.map(unknown_line).sorted()
    + findings.off_plan.map(id => off_plan_line(network, id)).sorted()
}

// The spec's first promise, as far as the line that the user reads.
pub proof fn shared_pcis_have_a_line(
  network: Network,
  findings: Findings,
  cell: CellId,
  a: CellId,
  b: CellId,
) {
  require audit.are_the_findings(network, findings)
  require a != b and network.lists(cell, a) and network.lists(cell, b)
  require network.is_known(a) and network.signal(a) == network.signal(b)
  claim if finding_lines(network, findings) returns lines {
    any line in lines {
      line.starts_with("confusion: " + cell + "'s") and line.contains(a) and line.contains(b)
    }
  }

  prove clashes.confuses(network, cell, a, b, network.known_signal(a))
  prove any found in findings.confusions {
    found.cell == cell and found.neighbors.has(a) and found.neighbors.has(b)
  }
}

spec fn tells_of_collision(line: Str, found: Collision) -> Bool {
  line.starts_with("collision: ")
    and line.contains(found.first)
    and line.contains(found.second)
    and line.ends_with(found.signal.text())
}

spec fn tells_of_confusion(line: Str, found: Confusion) -> Bool {
  line.starts_with("confusion: " + found.cell + "'s")
    and line.ends_with(found.signal.text())
    and every id in found.neighbors { line.contains(id) }
}

spec fn tells_of(line: Str, kind: Str, link: Link) -> Bool {
  line.starts_with(kind + ": " + link.from + " lists " + link.to)
}

fn collision_line(network: Network, found: Collision) -> Text {
  claim tells_of_collision(result, found)

  names = names_sharing(network, [found.first, found.second], found.signal)
  "collision: neighbors {names} share {found.signal}"
}

fn confusion_line(network: Network, found: Confusion) -> Text {
  claim tells_of_confusion(result, found)

  names = names_sharing(network, found.neighbors.keys(), found.signal)
  "confusion: {found.cell}'s neighbors {names} share {found.signal}"
}

// Joins two or more names, and marks those that have the signal only according to an entry.
fn names_sharing(network: Network, ids: [CellId], signal: Signal) -> Text {
  claim every id in ids { result.contains(id) }

  names = ids.sorted().map(id => if network.signal(id) == signal { id } else { "{id} (as listed)" })
  last = names.size - 1
  others = names[..last].join(", ")
  text = "{others} and {names[last]}"
  prove every at in 0..names.size { text.contains(ids.sorted()[at]) } by {
    spec id = ids.sorted()[at]
    prove names[at].contains(id)
  }

  text
}

fn outdated_line(network: Network, link: Link) -> Text {
  listed = network.entries[link]
  broadcast = network.known_signal(link.to)
  "outdated: {link.from} lists {link.to} with {listed}, but it has {broadcast}"
}

fn one_way_line(link: Link) -> Text {
  "one-way: {link.from} lists {link.to}, but {link.to} doesn't list {link.from}"
}

fn unknown_line(link: Link) -> Text {
  "unknown: {link.from} lists {link.to}, which is in no export"
}

fn off_plan_line(network: Network, id: CellId) -> Text {
  "off-plan: {id} has {network.cells[id].signal}, which is in no pool"
}

fn section(heading: Str, lines: [Text]) -> Text {
  claim result == heading + "\n" + indented(lines)

  "{heading}\n" + lines.map(line => "  {line}\n").join("")
}
