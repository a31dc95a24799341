// These tests run the real main, and the real Go code, on a simulated machine.
import server/scenarios { CommandResult, run_command }

fn export(cell: Str, pci: Int, neighbor: Str, neighbor_pci: Int, fixed: Str = "false") -> Text {
  """
    <station id="hall-{cell}">
      <cell id="{cell}" radio="nr" arfcn="1" pci="{pci}" fixed="{fixed}">
        <neighbor cell="{neighbor}" radio="nr" arfcn="1" pci="{neighbor_pci}"/>
      </cell>
    </station>
    """
}

fn with_tool(scene: fn()) {
  scenarios.run(main, autostart: false, () => {
    scenarios.write_file("a.xml", export("a", 1, "b", 2))
    scenarios.write_file("b.xml", export("b", 2, "a", 1))
    scenarios.write_file("b-clash.xml", export("b", 1, "a", 1))
    scene()
  })
}

const clash_report = """
  Audit of 2 cells and 2 neighbor entries: 2 findings
    collision: neighbors a and b share PCI 1 on NR 1
    outdated: a lists b with PCI 2 on NR 1, but it has PCI 1 on NR 1

  """

fn refusal(message: Str) -> CommandResult {
  CommandResult { exit_code: 2, stderr: "cell-audit: {message}\n" }
}

test "a sound network exits with 0" with scenarios {
  with_tool(() => {
    expect run_command("a.xml b.xml")
      == CommandResult { stdout: "Audit of 2 cells and 2 neighbor entries: 0 findings\n" }
  })
}

test "findings exit with 1, whatever the order of the exports" with scenarios {
  with_tool(() => {
    expect run_command("a.xml b-clash.xml") == CommandResult { exit_code: 1, stdout: clash_report }
    expect run_command("b-clash.xml a.xml") == CommandResult { exit_code: 1, stdout: clash_report }
  })
}

test "nothing is audited unless every export can be read" with scenarios {
  with_tool(() => {
    expect run_command("a.xml c.xml") == refusal("c.xml: no such file or folder")
    expect run_command("b.xml b-clash.xml")
      == refusal("b-clash.xml: line 2: <cell> repeats b, which station hall-b already has")
    expect run_command("").exit_code == 2
  })
}
