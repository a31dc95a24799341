import ./network { Cell }
import ./sketch { nr, sketch }

const header = `<?xml version="1.0" encoding="UTF-8"?>`

test "changes are grouped by station and cell" {
  var before = sketch("a=1 b=2 b>a b>gone=7")
  before.put_cell("b", Cell { station: "dock", signal: nr(2) })
  expect render(before, changes.between(before, sketch("a=3 b=2 a-b"))) == """
    {header}
    <changes>
      <station id="dock">
        <cell id="b">
          <remove-neighbor cell="gone" old-radio="nr" old-arfcn="1" old-pci="7"></remove-neighbor>
          <update-neighbor cell="a" radio="nr" arfcn="1" pci="3" old-radio="nr" old-arfcn="1" old-pci="1"></update-neighbor>
        </cell>
      </station>
      <station id="hall">
        <cell id="a">
          <set-pci pci="3" old-pci="1"></set-pci>
          <add-neighbor cell="b" radio="nr" arfcn="1" pci="2"></add-neighbor>
        </cell>
      </station>
    </changes>

    """
}

test "no changes make a valid file" {
  expect render(sketch(""), []) == "{header}\n<changes></changes>\n"
}

test "a name with markup in it reads back the same" {
  name = `Må<"&'l`
  network = sketch("{name}=1")
  elements = GoXml.parse(render(network, [:pci(name, nr(1), nr(2))]))
  expect elements[2].element.attributes == [attribute("id", name)]
}
