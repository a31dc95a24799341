// What an element's attributes mean, in any kind of file. Only claims use this.
import ./go_xml { Element }
import ./network { CellId }
import ./radio { Signal }

// This is how both a <neighbor> and an <outside> describe a cell.
pub spec fn gives_cell_and_signal(element: Element, id: CellId, signal: Signal) -> Bool {
  value(element, "cell") == id and gives_signal(element, "radio", "arfcn", "pci", signal)
}

pub spec fn gives_signal(
  element: Element,
  radio: Str,
  arfcn: Str,
  pci: Str,
  given: Signal?,
) -> Bool {
  if given is some(signal) {
    value(element, radio) == (if signal.radio is :lte { "lte" } else { "nr" })
      and gives_number(element, arfcn, signal.arfcn)
      and gives_number(element, pci, signal.pci)
  } else {
    value(element, radio) is none and value(element, arfcn) is none and value(element, pci) is none
  }
}

pub spec fn gives_number(element: Element, name: Str, number: Int) -> Bool {
  value(element, name) is some(digits) and parsed_int(digits) == number
}

pub spec fn value(element: Element, name: Str) -> Text? {
  element.attributes.first_where(attribute => attribute.name == name)?.value
}
