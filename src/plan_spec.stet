// What a plan's file means, as README.md describes it. Only claims use this.
import ./element_spec { gives_cell_and_signal, gives_number, value }
import ./go_xml { Element, Located }
import ./network { CellId }
import ./plan { Plan }
import ./radio { Frequency, Signal }

// The plan has the file's outside cells and pools, and no others.
pub spec fn states_just_the_plan(file: [Located], plan: Plan) -> Bool {
  (every id: CellId, signal: Signal {
    (plan.outside.get(id) == signal) == any found in file {
      found.element.name == "outside" and gives_cell_and_signal(found.element, id, signal)
    }
  })
    and (every frequency: Frequency {
      plan.has_pool(frequency) == any found in file {
        found.element.name == "pool" and is_pool_on(found.element, frequency)
      }
    })
    and every signal: Signal {
      plan.is_pooled(signal) == any found in file {
        found.element.name == "pool" and is_pool_of(found.element, signal)
      }
    }
}

pub spec fn is_pool_on(element: Element, frequency: Frequency) -> Bool {
  value(element, "radio") == (if frequency.radio is :lte { "lte" } else { "nr" })
    and gives_number(element, "arfcn", frequency.arfcn)
}

pub spec fn is_pool_of(element: Element, signal: Signal) -> Bool {
  is_pool_on(element, Frequency { radio: signal.radio, arfcn: signal.arfcn })
    and value(element, "from") is some(first)
    and value(element, "to") is some(last)
    and parsed_int(first) is some(from)
    and parsed_int(last) is some(to)
    and from <= signal.pci <= to
}
