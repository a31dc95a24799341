// Reads the names and numbers in an element's attributes, and words what's wrong with them.
import ./element_spec { gives_signal }
import ./go_xml { Element }
import ./name_spec { gives_garbled_name }
import ./names
import ./radio { Frequency, Radio, Signal }

pub data InvalidFile { message: Text }

pub fn read_signal(element: Element) -> Signal {
  claim if succeeds { gives_signal(element, "radio", "arfcn", "pci", result) }

  Frequency { radio, arfcn } = read_frequency(element)
  Signal { radio, arfcn, pci: read_number(element, "pci", radio.max_pci) }
}

pub fn read_frequency(element: Element) -> Frequency {
  radio = Radio.from_name(required(element, "radio"))
    else fail invalid(element, "needs lte or nr for radio")
  Frequency { radio, arfcn: read_number(element, "arfcn", radio.max_arfcn) }
}

pub fn read_number(element: Element, name: Str, highest: Int) -> Int {
  if required(element, name).to_int() is some(number) and 0 <= number <= highest { return number }
  fail invalid(element, "needs a number from 0 to {highest} for {name}")
}

pub fn read_name(element: Element, attribute: Str) -> Text {
  claim if gives_garbled_name(element, attribute) { fails }

  name = required(element, attribute)
  if names.is_garbled(name) {
    fail invalid(element, "has {name} for {attribute}, which a wrong encoding has garbled")
  }

  if not names.is_printable(name) {
    fail invalid(element, "needs a printable name with no space around it for {attribute}")
  }

  name
}

pub fn optional(element: Element, name: Str) -> Text? {
  element.attributes.first_where(attribute => attribute.name == name)?.value
}

fn required(element: Element, name: Str) -> Text {
  optional(element, name) else fail invalid(element, "has no {name}")
}

pub fn allow_only(element: Element, allowed: [Str]) {
  for attribute in element.attributes {
    if not allowed.has(attribute.name) {
      fail invalid(element, "has an unknown attribute, {attribute.name}")
    }
  }
}

pub fn invalid(element: Element, problem: Str) -> InvalidFile {
  InvalidFile { message: "<{element.name}> {problem}" }
}
