// Reads the site's plan, as strictly as an export.
import ./attributes {
  InvalidFile, allow_only, invalid, read_frequency, read_name, read_number, read_signal,
}
import ./element_spec { gives_cell_and_signal }
import ./go_xml { Element, GoXml, Located }
import ./name_spec { has_garbled_name }
import ./names
import ./network { CellId, Network }
import ./plan { Plan }
import ./plan_spec { is_pool_of, is_pool_on, states_just_the_plan }
import ./radio { Frequency, Signal }

data PlanFile {
  plan: Plan,
  lines: Map<CellId, Int>,  // Where each outside cell is given.
}

// The network has to hold every export already, since an outside cell mustn't be in one, and it
// mustn't have any lookalike names yet.
pub fn add_plan(edit network: Network, document: [u8]) {
  found = read_plan(network, document)
  network.set_plan(found.plan)
  names.refuse_lookalikes(network) catch e {
    // The exports' names have been checked, so at least one of these is the plan's.
    line = found.lines.get(e.second) else found.lines[e.first]
    fail InvalidFile { message: "line {line}: {e.message}" }
  }
}

fn read_plan(network: Network, document: [u8]) -> PlanFile {
  claim if succeeds {
    any GoXml.parse(parsed) returned elements {
      parsed == document and states_just_the_plan(elements, result.plan)
    }
  }

  claim if succeeds { is_apart(result.plan, network) }
  claim every GoXml.parse(_) returned elements { fails or not has_garbled_name(elements) }

  elements = GoXml.parse(document) catch e { fail InvalidFile { message: e.message } }
  read_elements(network, elements)
}

spec fn is_apart(plan: Plan, network: Network) -> Bool {
  every id, _ in plan.outside { not network.cells.has(id) }
}

fn read_elements(network: Network, elements: [Located]) -> PlanFile {
  claim if has_garbled_name(elements) { fails }
  claim if succeeds {
    states_just_the_plan(elements, result.plan) and is_apart(result.plan, network)
  }

  var plan = Plan.new(), lines = Map<CellId, Int>()
  for done, located in elements {
    invariant states_just_the_plan(elements[..done], plan) and is_apart(plan, network)
    invariant not has_garbled_name(elements[..done])

    element = located.element
    {
      match (element.depth, element.name[..]) {
        (0, "plan") => allow_only(element, [])
        (1, "pool") => add_pool(edit plan, element)
        (1, "outside") => lines[add_outside(edit plan, network, element)] = located.line
        else => fail invalid(element, "isn't expected here")
      }
    } catch e {
      fail InvalidFile { message: "line {located.line}: {e.message}" }
    }
  }

  PlanFile { plan, lines }
}

fn add_pool(edit plan: Plan, element: Element) {
  claim identical(plan.outside, old plan.outside)
  claim if succeeds {
    every frequency: Frequency {
      plan.has_pool(frequency) == ((old plan).has_pool(frequency) or is_pool_on(element, frequency))
    }
  }

  claim if succeeds {
    every signal: Signal {
      plan.is_pooled(signal) == ((old plan).is_pooled(signal) or is_pool_of(element, signal))
    }
  }

  allow_only(element, ["radio", "arfcn", "from", "to"])
  frequency = read_frequency(element)
  from = read_number(element, "from", frequency.radio.max_pci)
  to = read_number(element, "to", frequency.radio.max_pci)
  if from > to {
    fail invalid(element, "has {from} for from, which is above its {to} for to")
  }

  plan.add_pool(frequency, from, to)
}

fn add_outside(edit plan: Plan, network: Network, element: Element) -> CellId {
  claim if succeeds {
    every id: CellId, signal: Signal {
      (plan.outside.get(id) == signal)
        == ((old plan).outside.get(id) == signal or gives_cell_and_signal(element, id, signal))
    }
  }

  allow_only(element, ["cell", "radio", "arfcn", "pci"])
  id = read_name(element, "cell")
  if plan.outside.has(id) { fail invalid(element, "repeats {id}") }
  if network.cells.get(id) is some(cell) {
    fail invalid(element, "names {id}, which is in station {cell.station}'s export")
  }

  plan.outside[id] = read_signal(element)
  id
}
