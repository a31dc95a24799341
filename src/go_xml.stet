// Reads and writes XML with Go's encoding/xml. go_xml.go answers the port.
import glue

// A document is a flat list of elements in their written order, so deep nesting needs no recursion.
pub data Element {
  depth: Size,  // The root's is 0.
  name: Text,
  attributes: List<Attribute>,
}

pub data Attribute { name: Text, value: Text }
pub data Located { line: Size, element: Element }

pub port GoXml {
  // Fails unless the document has one root, and no text, DOCTYPE or repeated attribute.
  parse(document: [u8]) readonly -> List<Located> fails glue.LibraryError

  render(elements: [Element]) readonly -> Text
}
