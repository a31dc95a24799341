// What the site's plan says, which no export does.
import ./network { CellId }
import ./radio { Frequency, Signal }

pub type Plan {
  // What someone else's cells broadcast.
  pub outside: Map<CellId, Signal> = Map(),
  // For each frequency that has a pool, whether each PCI is in one.
  pooled: Map<Frequency, List<Bool>> = Map(),
}
  claim every frequency, pcis in @pooled { pcis.size == frequency.radio.max_pci + 1 }

pub fn Plan.new() -> Plan { Plan {} }

pub fn Plan.has_pool(self, frequency: Frequency) -> Bool { @pooled.has(frequency) }

// Returns each frequency that has a pool, once.
pub fn Plan.frequencies(self) -> List<Frequency> { @pooled.keys() }

pub fn Plan.is_pooled(self, signal: Signal) -> Bool {
  @pooled.get(signal.frequency()) is some(pcis) and pcis[signal.pci]
}

// Returns them lowest first.
pub fn Plan.pooled_signals(self, frequency: Frequency) -> List<Signal> {
  claim every signal: Signal {
    result.has(signal) == (signal.frequency() == frequency and @is_pooled(signal))
  }

  pcis = @pooled.get(frequency) else return []
  var signals = List<Signal>()
  for pci, is_pooled in pcis {
    invariant every signal: Signal {
      signals.has(signal)
        == (signal.frequency() == frequency and signal.pci < pci and pcis[signal.pci])
    }

    if is_pooled {
      signals.push(Signal { radio: frequency.radio, arfcn: frequency.arfcn, pci })
    }
  }

  signals
}

pub fn Plan.add_pool(edit self, frequency: Frequency, from: Int, to: Int) {
  require 0 <= from <= to <= frequency.radio.max_pci
  claim identical(@outside, old @outside)
  claim every other: Frequency {
    @has_pool(other) == ((old self).has_pool(other) or other == frequency)
  }

  claim every signal: Signal {
    @is_pooled(signal)
      == ((old self).is_pooled(signal)
        or (signal.frequency() == frequency and from <= signal.pci <= to))
  }

  edit pcis = @pooled.get_or_insert(frequency, List.filled(frequency.radio.max_pci + 1, false))
  for pci in from..to + 1 { pcis[pci] = true }
}
