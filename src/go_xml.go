// The Go side of go_xml.stet, whose types are added to this package when it's built.
package main

import (
	"bytes"
	"encoding/xml"
	"errors"
	"fmt"
	"io"
	"regexp"
	"slices"
	"strings"
	"unicode"
)

const schemaNamespace = "http://www.w3.org/2001/XMLSchema-instance"

var schemaAttributes = []string{"schemaLocation", "noNamespaceSchemaLocation", "type", "nil"}

// encoding/xml misses a declaration's encoding if there's space around its "=", which XML allows.
var spacedEncoding = regexp.MustCompile(`^(\s*<\?xml\s[^>]*)encoding(\s*)=(\s*)`)

// Parse walks the tokens itself, since xml.Unmarshal silently skips what it doesn't expect.
func Parse(document []byte) ([]Located, error) {
	document, hasMark := bytes.CutPrefix(document, []byte("\ufeff"))
	// The space is moved and not dropped, so that the lines keep their numbers.
	document = spacedEncoding.ReplaceAll(document, []byte("${1}${2}${3}encoding="))
	decoder := xml.NewDecoder(bytes.NewReader(document))
	decoder.CharsetReader = func(charset string, input io.Reader) (io.Reader, error) {
		return readCharset(charset, input, hasMark)
	}
	var elements []Located
	depth, isDeclared := 0, false
	for {
		line, _ := decoder.InputPos()
		token, err := decoder.Token()
		if err == io.EOF {
			break
		}
		if err != nil {
			return nil, err
		}

		switch token := token.(type) {
		case xml.StartElement:
			if depth == 0 && len(elements) > 0 {
				return nil, fmt.Errorf("line %d: there's a second root element", line)
			}
			attributes, err := readAttributes(token)
			if err != nil {
				return nil, fmt.Errorf("line %d: %w", line, err)
			}
			element := Element{Depth: depth, Name: token.Name.Local, Attributes: attributes}
			elements = append(elements, Located{Line: line, Element: element})
			depth++
		case xml.EndElement:
			depth--
		case xml.CharData:
			if text := bytes.TrimLeft(token, " \t\r\n"); len(text) > 0 {
				line += bytes.Count(token[:len(token)-len(text)], []byte("\n"))
				return nil, fmt.Errorf("line %d: there's text outside a tag", line)
			}
		case xml.ProcInst:
			// encoding/xml switches to the encoding of any declaration, wherever it is.
			if token.Target == "xml" {
				if isDeclared || len(elements) > 0 {
					return nil, fmt.Errorf("line %d: the XML declaration has to come first", line)
				}
				isDeclared = true
			}
		case xml.Directive:
			// A DOCTYPE can give attributes default values, which encoding/xml would ignore.
			return nil, fmt.Errorf("line %d: a DOCTYPE isn't supported", line)
		}
	}

	if len(elements) == 0 {
		return nil, errors.New("there's no root element")
	}
	return elements, nil
}

// readAttributes leaves out the attributes that declare a namespace or name a schema.
func readAttributes(start xml.StartElement) ([]Attribute, error) {
	var attributes []Attribute
	seen := map[string]bool{}
	for _, attribute := range start.Attr {
		space, name := attribute.Name.Space, attribute.Name.Local
		isNamespace := space == "xmlns" || space == "" && name == "xmlns"
		if isNamespace || space == schemaNamespace && slices.Contains(schemaAttributes, name) {
			continue
		}
		if space != "" {
			name = space + ":" + name
		}
		if seen[name] {
			return nil, fmt.Errorf("the attribute %s is given twice", name)
		}
		seen[name] = true
		attributes = append(attributes, Attribute{Name: name, Value: attribute.Value})
	}
	return attributes, nil
}

// readCharset adds Latin-1, in which older systems write å, ä and ö, to the decoder's own UTF-8.
// It refuses a file that's plainly in another encoding, since its cells' names would be garbled.
func readCharset(charset string, input io.Reader, hasMark bool) (io.Reader, error) {
	isASCII := strings.EqualFold(charset, "US-ASCII")
	if !isASCII && !strings.EqualFold(charset, "ISO-8859-1") {
		return nil, errors.New("use UTF-8 or ISO-8859-1")
	}
	if hasMark && !isASCII {
		return nil, errors.New("the file begins with UTF-8's byte-order mark")
	}
	latin1, err := io.ReadAll(input)
	if err != nil {
		return nil, err
	}
	var converted bytes.Buffer
	for _, code := range latin1 {
		if isASCII && code > unicode.MaxASCII {
			return nil, errors.New("the file has a byte that isn't ASCII")
		}
		converted.WriteRune(rune(code))
	}
	return &converted, nil
}

// Render writes an indented UTF-8 document.
func Render(elements []Element) string {
	var document strings.Builder
	encoder := xml.NewEncoder(&document)
	encoder.Indent("", "  ")
	var open []xml.StartElement
	closeDownTo := func(depth int) {
		for len(open) > depth {
			must(encoder.EncodeToken(open[len(open)-1].End()))
			open = open[:len(open)-1]
		}
	}

	for _, element := range elements {
		closeDownTo(element.Depth)
		start := xml.StartElement{Name: xml.Name{Local: element.Name}}
		for _, attribute := range element.Attributes {
			name := xml.Name{Local: attribute.Name}
			start.Attr = append(start.Attr, xml.Attr{Name: name, Value: attribute.Value})
		}
		must(encoder.EncodeToken(start))
		open = append(open, start)
	}

	closeDownTo(0)
	must(encoder.Close())
	return xml.Header + document.String() + "\n"
}

// must panics, since encoding to memory fails only after a bug, such as an element with no name.
func must(err error) {
	if err != nil {
		panic(err)
	}
}
