// Builds networks for the other tests.
import ./network { Cell, CellId, Fixed, Link, Network }
import ./plan { Plan }
import ./radio { Frequency, Radio, Signal }

pub fn nr(pci: Int) -> Signal { Signal { radio: :nr, arfcn: 1, pci } }

pub data Pool { frequency: Frequency, from: Int, to: Int }

fn parse_number(text: Str) -> Int { text.to_int() else panic("a bad number") }

// Reads a sketch such as "a=1! b=2 a-b a>c=3".
//   a=1    cell a has PCI 1. With ! it's fixed, and with * only its PCI is.
//   m=1^   m is an outside cell with PCI 1.
//   a-b    a and b list each other.
//   a>b    a lists b.
//   a>b=3  a lists b with PCI 3.
//   4..7   the plan has a pool of the PCIs from 4 to 7.
//   plan   there's a plan, even if it has no pool or outside cell.
//   lte:9  the PCIs after this are on LTE 9. A sketch starts on NR 1.
pub fn sketch(text: Str) -> Network { sketch_with_pools(text).0 }

// Also returns the pools as they're written, since a Plan merges them.
pub fn sketch_with_pools(text: Str) -> (Network, List<Pool>) {
  var network = Network.new(), plan = Plan.new(), pools = List<Pool>()
  var frequency = nr(0).frequency()
  for word in text.words() {
    (subject, value) = word.cut('=')
    given = value.map(pci => Signal {
      radio: frequency.radio,
      arfcn: frequency.arfcn,
      pci: parse_number(pci.trim_chars(ascii_set("!*^"))),
    })

    if word.cut(':') is (name, some(arfcn)) {
      radio = Radio.from_name(name) else panic("a bad radio")
      frequency = Frequency { radio, arfcn: parse_number(arfcn) }
    } else if subject.cut('-') is (a, some(b)) {
      network.put_entry(Link { from: a, to: b }, network.cells[b].signal)
      network.put_entry(Link { from: b, to: a }, network.cells[a].signal)
    } else if subject.cut('>') is (from, some(to)) {
      network.put_entry(Link { from, to }, given else network.known_signal(to))
    } else if word.cut_text("..") is (from, some(to)) {
      pools.push(Pool { frequency, from: parse_number(from), to: parse_number(to) })
      plan.add_pool(frequency, parse_number(from), parse_number(to))
      network.set_plan(plan)
    } else if word == "plan" {
      network.set_plan(plan)
    } else if word.has('^') {
      plan.outside[subject] = given else panic("no PCI")
      network.set_plan(plan)
    } else {
      fixed: Fixed = if word.has('!') {
        :everything
      } else if word.has('*') {
        :pci
      } else {
        :nothing
      }

      network.put_cell(subject, Cell { station: "hall", signal: given else panic("no PCI"), fixed })
    }
  }

  (network, pools)
}

// Generated networks have five cells and few signals, so that they often clash. The last two names
// are in no export.
pub const names: List<Text> = ["a", "b", "c", `Å<&"'`, "E", "gone", "lost"]

pub type SmallPci = Int where 0 <= it <= 2
pub type CellNumber = Int where 0 <= it <= 4
pub type NameNumber = Int where 0 <= it <= 6
pub type DrawnFrequency = usual | other_radio | other_channel
pub type Station = hall | dock | yard
pub data DrawnSignal { pci: SmallPci, frequency: DrawnFrequency? }

pub data DrawnNetwork {
  cells: [(DrawnSignal, Fixed?, Station); 5],
  // An entry with no signal is up to date.
  entries: List<(CellNumber, NameNumber, DrawnSignal?)>,
}

pub fn DrawnSignal.signal(self) -> Signal {
  match @frequency else :usual {
    :usual => nr(@pci)
    :other_radio => Signal { ..nr(@pci), radio: :lte }
    :other_channel => Signal { ..nr(@pci), arfcn: 2 }
  }
}

// Generated pools are short, so that they often run out.
pub type PoolLength = Int where 1 <= it <= 6
pub data DrawnPool { first: DrawnSignal, length: PoolLength }

// Either of the last two names may be an outside cell.
pub data DrawnPlan { outside: [DrawnSignal?; 2], drawn_pools: [DrawnPool?; 3] }

pub fn DrawnPlan.pools(self) -> List<Pool> {
  @drawn_pools.filter_map(drawn => {
    DrawnPool { first, length } = try drawn
    Pool { frequency: first.signal().frequency(), from: first.pci, to: first.pci + length - 1 }
  })
}

pub fn DrawnPlan.build(self) -> Plan {
  var plan = Plan.new()
  for at, drawn in @outside {
    if drawn?.signal() is some(signal) { plan.outside[names[5 + at]] = signal }
  }

  for pool in @pools() { plan.add_pool(pool.frequency, pool.from, pool.to) }
  plan
}

pub fn DrawnNetwork.build(self, plan: DrawnPlan? = none) -> Network {
  var network = Network.new()
  if plan is some(drawn) { network.set_plan(drawn.build()) }
  for number, (drawn, fixed, station) in @cells {
    network.put_cell(names[number], Cell {
      station: station.name,
      signal: drawn.signal(),
      fixed: fixed else :nothing,
    })
  }

  for (from, to, drawn) in @entries {
    if from == to { continue }
    signal = drawn?.signal() else network.signal(names[to]) else nr(0)
    network.put_entry(Link { from: names[from], to: names[to] }, signal)
  }

  network
}

// One cell with every other name as its neighbor. Most keep their PCIs and most entries are
// outdated, so that repairs depend on one another.
pub type HubPci = Int where 0 <= it <= 5
pub type DrawnEntry = missing | right | gives(HubPci) | gives_pci_of(CellNumber)
pub data DrawnHub { cells: [(HubPci, Fixed?); 5], entries: [DrawnEntry; 4], unknown: HubPci? }

pub fn DrawnHub.build(self, plan: DrawnPlan? = none) -> Network {
  var network = Network.new()
  if plan is some(drawn) { network.set_plan(drawn.build()) }
  for number, (pci, fixed) in @cells {
    network.put_cell(names[number], Cell {
      station: "hall",
      signal: nr(pci),
      fixed: fixed else :pci,
    })
  }

  for at, entry in @entries {
    link = Link { from: names[0], to: names[at + 1] }
    match entry {
      :missing => network.put_entry(link.reversed(), nr(@cells[0].0))
      :right => network.put_entry(link, nr(@cells[at + 1].0))
      :gives(pci) => network.put_entry(link, nr(pci))
      :gives_pci_of(number) => network.put_entry(link, nr(@cells[number].0))
    }
  }

  if @unknown is some(pci) {
    network.put_entry(Link { from: names[0], to: "gone" }, nr(pci))
  }

  network
}
