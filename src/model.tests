// A slow, plain audit and report, which read only the cells, the entries and the plan. Keep them
// apart from the code that they check, or one slip would change both.
import ./network { Cell, Link, Network }
import ./radio { Frequency, Signal }
import ./sketch { DrawnPlan, Station, names }

fn outside_signal(network: Network, id: Str) -> Signal? { (try network.plan).outside.get(id) }

fn broadcast(network: Network, id: Str) -> Signal? {
  outside_signal(network, id) else network.cells.get(id)?.signal
}

pub fn is_off_plan(network: Network, id: Str) -> Bool {
  network.cells.get(id) is some(cell)
    and network.plan is some(plan)
    and plan.has_pool(cell.signal.frequency())
    and not plan.is_pooled(cell.signal)
}

fn signals_of_neighbor(network: Network, cell: Str, other: Str) -> List<Signal> {
  if outside_signal(network, cell) is not none { return [] }
  var signals = List<Signal>()
  for link, listed in network.entries {
    if link.from == cell and link.to == other {
      signals.push(listed)
    } else if link.from != other or link.to != cell {
      continue
    }

    if broadcast(network, other) is some(signal) { signals.push(signal) }
  }

  signals
}

// Returns each cell, two cells that it can't tell apart, and their signal. One of the two may be
// the cell itself, which makes it a collision.
pub fn mix_ups(network: Network) -> Set<(Text, Text, Text, Signal)> {
  var found = Set<(Text, Text, Text, Signal)>()
  for id in names {
    for a in names {
      for signal in signals_of_neighbor(network, id, a) {
        if signal == network.cells.get(id)?.signal { found.add((id, id, a, signal)) }
        for b in names {
          if a != b and signals_of_neighbor(network, id, b).has(signal) {
            found.add((id, a, b, signal))
          }
        }
      }
    }
  }

  found
}

pub fn is_mixed_up(network: Network, id: Str) -> Bool {
  mix_ups(network)
    .any(((_, a, b, signal)) => signal == broadcast(network, id) and (a == id or b == id))
}

// Tries each of the first 20 PCIs, which include every generated pool, and returns those that would
// leave the cell on the plan and in no clash.
pub fn open_signals(network: Network, id: Str) -> List<Signal> {
  List.filled_by(20, pci => Signal { ..network.cells[id].signal, pci }).filter(signal => {
    var moved = copy network
    moved.put_cell(id, Cell { ..network.cells[id], signal })
    for link, _ in network.entries {
      if link.to == id { moved.put_entry(link, signal) }
    }

    not is_off_plan(moved, id) and not is_mixed_up(moved, id)
  })
}

// The PCI that a cell gets under a plan, if it moves now.
pub fn best_signal(network: Network, id: Str) -> Signal? {
  near = names
    .filter(
      other => network.entries.has(Link { from: id, to: other })
        or network.entries.has(Link { from: other, to: id })
    )
    .filter_map(other => broadcast(network, other))
  open_signals(network, id).min_by(signal => {
    sharing = near.count(
      other => other.radio == signal.radio
        and other.arfcn == signal.arfcn
        and (other.pci - signal.pci) % 3 == 0
    )
    users = names.count(other => match broadcast(network, other) {
      some(real) => real == signal
      none => network.entries.any((link, listed) => link.to == other and listed == signal)
    })

    (sharing, users, signal.pci)
  })
}

// Whether an entry that was added or updated can be taken for its own cell or another neighbor.
pub fn has_clashing_edit(before: Network, after: Network) -> Bool {
  mix_ups(after).any(((from, _, to, signal)) => {
    link = Link { from, to }
    after.entries.get(link) == signal and before.entries.get(link) != signal
  })
}

fn counted(count: Int, one: Str, many: Str) -> Text {
  "{count} {if count == 1 { one } else { many }}"
}

fn described(signal: Signal) -> Text {
  "PCI {signal.pci} on {if signal.radio is :lte { "LTE" } else { "NR" }} {signal.arfcn}"
}

fn marked(network: Network, id: Str, signal: Signal) -> Text {
  if broadcast(network, id) == signal { id } else { "{id} (as listed)" }
}

fn clash_lines(network: Network) -> List<Text> {
  var lines = Set<Text>()
  all = mix_ups(network).keys()
  for (cell, a, b, signal) in all {
    if a == cell {
      pair = [a, b].sorted().map(id => marked(network, id, signal))
      lines.add("collision: neighbors {pair[0]} and {pair[1]} share {described(signal)}")
    } else {
      var group = names.sorted()
        .filter(id => id != cell and signals_of_neighbor(network, cell, id).has(signal))
        .map(id => marked(network, id, signal))
      last = group.pop() else panic("a confusion of no cells")
      lines.add(
        "confusion: {cell}'s neighbors {group.join(", ")} and {last} share {described(signal)}"
      )
    }
  }

  lines.keys().sorted()
}

// Returns the line for each finding, in the report's order.
pub fn finding_lines(network: Network) -> List<Text> {
  var outdated = List<Text>(), one_way = List<Text>(), unknown = List<Text>()
  for link, listed in network.entries {
    start = "{link.from} lists {link.to}"
    real = broadcast(network, link.to) else {
      unknown.push("unknown: {start}, which is in no export")
      continue
    }

    if listed != real {
      outdated.push("outdated: {start} with {described(listed)}, but it has {described(real)}")
    }

    if network.cells.has(link.to)
        and not network.entries.has(Link { from: link.to, to: link.from }) {
      one_way.push("one-way: {start}, but {link.to} doesn't list {link.from}")
    }
  }

  off_plan = names
    .filter(id => is_off_plan(network, id))
    .map(id => "off-plan: {id} has {described(network.cells[id].signal)}, which is in no pool")
  clash_lines(network) + outdated.sorted() + one_way.sorted() + unknown.sorted() + off_plan.sorted()
}

fn section(title: Str, lines: [Text], one: Str, many: Str) -> Text {
  var text = "{title}: {counted(lines.size, one, many)}\n"
  for line in lines { text.add("  {line}\n") }
  text
}

pub fn audit_report(network: Network) -> Text {
  entries = counted(network.entries.size, "neighbor entry", "neighbor entries")
  title = "Audit of {counted(network.cells.size, "cell", "cells")} and {entries}"
  section(title, finding_lines(network), "finding", "findings")
}

pub fn changes_section(before: Network, after: Network) -> Text {
  ids = Set.of(before.cells.keys() + before.entries.map((link, _) => link.to)).keys().sorted()
  var lines = List<Text>()
  for from in ids {
    if before.cells.get(from) is some(was) and after.cells[from] != was {
      lines.push("{from}: change its PCI from {was.signal.pci} to {after.cells[from].signal.pci}")
    }

    for to in ids {
      match (before.entries.get(Link { from, to }), after.entries.get(Link { from, to })) {
        (none, some(now)) => lines.push("{from}: add an entry for {to} with {described(now)}")
        (some(was), some(now)) if was != now =>
          lines.push("{from}: update the entry for {to} to {described(now)}")
        (some(_), none) => lines.push("{from}: remove the entry for {to}")
        else => {}
      }
    }
  }

  section("Proposal", lines, "change", "changes")
}

fn has_fixed_list(network: Network, id: Str) -> Bool { network.cells.get(id)?.fixed == :everything }

pub fn can_retire(network: Network, id: Str) -> Bool {
  broadcast(network, id) is none and network.entries.any((link, _) => link.to == id)
}

// Builds the network again, as if only fixed lists had ever had entries for the retired cells. An
// exported or outside cell can't be retired.
pub fn without_retired(network: Network, retired: Set<Text>) -> Network {
  var rebuilt = Network.new()
  if network.plan is some(plan) { rebuilt.set_plan(plan) }
  for id, cell in network.cells { rebuilt.put_cell(id, cell) }
  for link, listed in network.entries {
    is_retired = retired.has(link.to) and broadcast(network, link.to) is none
    if not is_retired or has_fixed_list(network, link.from) { rebuilt.put_entry(link, listed) }
  }

  rebuilt
}

// A generated network runs out of PCIs only in a pool, so a cell stays only for these reasons.
fn reason_to_keep_pci(network: Network, id: Str) -> Text {
  if outside_signal(network, id) is not none { return "it's an outside cell" }
  if network.cells[id].fixed != :nothing { return "it's fixed" }
  for from in names.sorted() {
    if network.entries.has(Link { from, to: id }) and has_fixed_list(network, from) {
      return "the fixed cell {from} lists it"
    }
  }

  for to in names.sorted() {
    if network.entries.has(Link { from: id, to }) and broadcast(network, to) is none {
      return "the unknown cell {to} may list it"
    }
  }

  if open_signals(network, id).is_empty() { return "its pools have no free one" }
  panic("{id} keeps its PCI for no reason")
}

fn is_entry_wrong(network: Network, from: Str, to: Str) -> Bool {
  is_wanted =
    network.entries.has(Link { from, to }) or network.entries.has(Link { from: to, to: from })
  is_wanted
    and (network.entries.get(Link { from, to }) is none
      or network.entries.get(Link { from, to }) != broadcast(network, to))
}

// Tries every combination of the repairs that are left in one list, and returns whether any of them
// could have been made without a clash.
pub fn can_repair_more(network: Network, from: Str) -> Bool {
  if has_fixed_list(network, from) { return false }
  left =
    names.filter(to => broadcast(network, to) is not none and is_entry_wrong(network, from, to))
  for combination in 1..(1 << left.size) {
    var repaired = copy network
    for at, to in left {
      if (combination >> at) % 2 == 1 {
        repaired.put_entry(Link { from, to }, broadcast(network, to) else panic("{to} is unknown"))
      }
    }

    if not has_clashing_edit(network, repaired) { return true }
  }

  false
}

fn reason_lines(network: Network) -> List<Text> {
  var pcis = List<Text>(), lists = List<Text>(), repairs = List<Text>()
  for id in names.sorted() {
    if is_mixed_up(network, id) or is_off_plan(network, id) {
      pcis.push("{id} keeps its PCI, because {reason_to_keep_pci(network, id)}")
    }

    if not network.cells.has(id) { continue }
    for to in names.sorted() {
      if not is_entry_wrong(network, id, to) { continue }
      if has_fixed_list(network, id) {
        lists.push_unique("{id} keeps its neighbor list, because it's fixed")
      } else if broadcast(network, to) is none {
        lists.push_unique(
          "{id} keeps its unknown entries: add the missing exports, or use --retire for each cell that's gone"
        )
      } else if network.entries.has(Link { from: id, to }) {
        repairs.push("{id} keeps its outdated entry for {to}, because the right one would clash")
      } else {
        repairs.push("{id} gets no entry for {to}, because it would clash")
      }
    }
  }

  pcis + lists + repairs
}

// Returns what's printed about a proposal that turns the first network into the second.
pub fn proposal_report(before: Network, after: Network) -> Text {
  var text = changes_section(before, after)
  remaining = finding_lines(after)
  text.add("\n" + section("Audit after the changes", remaining, "finding", "findings"))
  if not remaining.is_empty() { text.add("\nWhy they remain:\n") }
  for line in reason_lines(after) { text.add("  {line}\n") }
  text
}

// Returns what's on standard error, given plan.xml and a file for each station.
pub fn warnings(network: Network, plan: DrawnPlan?) -> Text {
  var lines = List<Text>()
  for station in Station.all {
    if network.cells.all((_, cell) => cell.station != station.name) {
      lines.push("{station.name}.xml: the export has no cells")
    }
  }

  for pool in plan?.pools() else [] {
    Frequency { radio, arfcn } = pool.frequency
    if network.cells.all((_, cell) => cell.signal.radio != radio or cell.signal.arfcn != arfcn) {
      lines.push_unique("plan.xml: {radio.title} {arfcn} has a pool, but no exported cell")
    }
  }

  lines.sorted().map(line => "cell-audit: warning: {line}\n").join("")
}
