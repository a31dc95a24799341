// What the site's plan says, which no export does.
import ./network { CellId }
import ./radio { Signal }

pub type Plan {
  // What someone else's cells broadcast.
  pub outside: Map<CellId, Signal> = Map(),
}

pub fn Plan.new() -> Plan { Plan {} }
