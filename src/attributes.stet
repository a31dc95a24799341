// Reads the names and numbers in an element's attributes, and words what's wrong with them.
import unicode
import ./element_spec { gives_signal }
import ./go_xml { Element }
import ./name_spec { gives_garbled_name, shows_garbling }
import ./radio { Frequency, Radio, Signal }

pub data InvalidFile { message: Text }

pub fn read_signal(element: Element) -> Signal {
  claim if succeeds { gives_signal(element, "radio", "arfcn", "pci", result) }

  Frequency { radio, arfcn } = read_frequency(element)
  Signal { radio, arfcn, pci: read_number(element, "pci", radio.max_pci) }
}

pub fn read_frequency(element: Element) -> Frequency {
  radio = Radio.from_name(required(element, "radio"))
    else fail invalid(element, "needs lte or nr for radio")
  Frequency { radio, arfcn: read_number(element, "arfcn", radio.max_arfcn) }
}

pub fn read_number(element: Element, name: Str, highest: Int) -> Int {
  if required(element, name).to_int() is some(number) and 0 <= number <= highest { return number }
  fail invalid(element, "needs a number from 0 to {highest} for {name}")
}

// Names go into the report as they are, so they mustn't be able to forge one of its lines.
pub fn read_name(element: Element, name: Str) -> Text {
  claim if gives_garbled_name(element, name) { fails }

  value = required(element, name)
  if is_garbled(value) {
    fail invalid(element, "has {value} for {name}, which a wrong encoding has garbled")
  }

  if value.is_empty()
      or unicode.trim(value) != value
      or value.chars.any(char => char.is_unsafe_to_print()) {
    fail invalid(element, "needs a printable name with no space around it for {name}")
  }

  value
}

// UTF-8 that's read as Latin-1 turns å into Ã¥, and Latin-1 that's read as UTF-8 turns it into
// U+FFFD. Such a name wouldn't match its cell's in the other exports.
fn is_garbled(name: Str) -> Bool {
  if has_misread_part(name) { return true }
  if name.is_ascii() { return false }
  if name.contains("\u{fffd}") { return true }
  var latin1 = List<u8>()
  for char in name.chars { latin1.push(u8.of(Int(char)) else return false) }
  latin1.utf8() is not none
}

// Read as Windows-1252, UTF-8's Western letters and signs begin with Ã or Â, and its dashes and
// quotes with â€.
fn has_misread_part(name: Str) -> Bool {
  claim result == shows_garbling(name)

  chars = name.char_list()
  for at in 1..chars.size {
    if chars[at - 1] is 'Ã' | 'Â' and Int(chars[at]) > 127 { return true }
  }

  name.contains("â€")
}

pub fn optional(element: Element, name: Str) -> Text? {
  element.attributes.first_where(attribute => attribute.name == name)?.value
}

fn required(element: Element, name: Str) -> Text {
  optional(element, name) else fail invalid(element, "has no {name}")
}

pub fn allow_only(element: Element, names: [Str]) {
  for attribute in element.attributes {
    if not names.has(attribute.name) {
      fail invalid(element, "has an unknown attribute, {attribute.name}")
    }
  }
}

pub fn invalid(element: Element, problem: Str) -> InvalidFile {
  InvalidFile { message: "<{element.name}> {problem}" }
}
