// The garbled names that always have to stop a run. Only claims use this.
import ./element_spec { value }
import ./go_xml { Element, Located }

// Whether any station, cell, neighbor or outside cell in the file has a garbled name.
pub spec fn has_garbled_name(file: [Located]) -> Bool {
  any found in file {
    match found.element.name[..] {
      "station" | "cell" => gives_garbled_name(found.element, "id")
      "neighbor" | "outside" => gives_garbled_name(found.element, "cell")
      else => false
    }
  }
}

pub spec fn gives_garbled_name(element: Element, attribute: Str) -> Bool {
  value(element, attribute) is some(name) and shows_garbling(name)
}

// The name has â€ in it, or Ã or Â directly before a character outside ASCII.
pub spec fn shows_garbling(name: Str) -> Bool {
  chars = name.chars.remaining()
  name.contains("â€")
    or any at in 1..chars.size { chars[at - 1] is 'Ã' | 'Â' and Int(chars[at]) > 127 }
}
