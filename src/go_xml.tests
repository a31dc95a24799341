// These tests call the real Go code.

fn problem(document: [u8]) -> Text {
  _ = GoXml.parse(document) catch e { return e.message }
  "accepted"
}

fn root_attributes(document: [u8]) -> List<Attribute> {
  GoXml.parse(document)[0].element.attributes
}

test "elements come in order, with their depths and lines" {
  found = GoXml.parse("<?xml version='1.0'?>\n<a>\n<b><c/></b><!-- <x/> -->\n<d/></a>\n")
  expect found.map(at => "{at.element.name} {at.element.depth} {at.line}")
    == ["a 0 2", "b 1 3", "c 2 3", "d 1 4"]
}

test "Swedish names are read in UTF-8 and Latin-1" {
  expected = [Attribute { name: "id", value: "Måleri" }]
  expect root_attributes("\u{feff}<a id='Måleri'/>") == expected
  expect root_attributes("<a id='M&#229;leri'/>") == expected
  expect root_attributes(concat([
    "<?xml version='1.0' encoding='iso-8859-1'?><a id='M",
    [0xe5],
    "leri'/>",
  ])) == expected
}

test "a Latin-1 declaration may have spaces around its equals signs" {
  document = concat(["<?xml version = '1.0' encoding = 'ISO-8859-1'?><a id='M", [0xe5], "l'/>"])
  expect problem(document) == "accepted"
}

test "however a declaration is laid out, its encoding is used and its lines are counted" {
  (before, after, quote) = (each("", " ", "\t\n"), each("", " ", "\r\n"), each("'", `"`))
  (encoding, letter) = each(("ISO-8859-1", concat([[u8(0xe5)]])), ("utf-8", concat(["å"])))
  declaration = "<?xml version='1.0' encoding{before}={after}{quote}{encoding}{quote}{after}?>"
  found = GoXml.parse(concat([declaration, "<a id='", letter, " encoding = b'/>"]))[0]
  expect found.element.attributes == [Attribute { name: "id", value: "å encoding = b" }]
  expect found.line == declaration.count("\n") + 1
}

test "namespaces and schemas are passed over" {
  schema = "xmlns:xsi='http://www.w3.org/2001/XMLSchema-instance' xsi:schemaLocation='a.xsd'"
  expect root_attributes("<a xmlns='urn:cells' {schema}/>").is_empty()
}

test "any other attribute with a prefix is kept, so that an export's reader refuses it" {
  namespace = "http://www.w3.org/2001/XMLSchema-instance"
  expect root_attributes("<a xmlns:xsi='{namespace}' xsi:fixed='true' v:xmlns=''/>")
      .map(found => found.name)
    == ["{namespace}:fixed", "v:xmlns"]
}

test "what encoding/xml would let through is refused" {
  expect problem("") == "there's no root element"
  expect problem("<a/>\n<a/>") == "line 2: there's a second root element"
  expect problem("<a x='1' x='2'/>") == "line 1: the attribute x is given twice"
  expect problem("<a>\n\n b/>\n</a>") == "line 3: there's text outside a tag"
  expect problem("<!DOCTYPE a><a/>") == "line 1: a DOCTYPE isn't supported"
}

test "broken XML is refused" {
  expect problem("<a>\n<b/>") == "XML syntax error on line 2: unexpected EOF"
  expect problem(concat(["<a id='", [0xe5], "'/>"])) == "XML syntax error on line 1: invalid UTF-8"
  expect problem(concat(["<a", [0xe5], "/>"])).contains("invalid XML name")
  expect problem("<?xml version='1.0' encoding='EBCDIC'?><a/>").ends_with("use UTF-8 or ISO-8859-1")
}

// Such a file's names would be garbled, and --remove-unknown would remove the entries for its
// cells.
test "a document that contradicts its own encoding is refused" {
  latin1 = "<?xml version='1.0' encoding='ISO-8859-1'?>"
  ascii = "<?xml version='1.0' encoding='US-ASCII'?>"
  expect problem("\u{feff}{latin1}<a id='Mål'/>")
    .ends_with("the file begins with UTF-8's byte-order mark")
  expect problem("{ascii}<a id='Mål'/>").ends_with("the file has a byte that isn't ASCII")
  expect problem("{each(latin1, "<a>")}\n{latin1}<a id='Mål'/>")
    == "line 2: the XML declaration has to come first"
  expect root_attributes("\u{feff}{ascii}<a id='M&#229;l'/>")
    == [Attribute { name: "id", value: "Mål" }]
}
