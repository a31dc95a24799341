// Helps main.tests and the main_*.tests run the real main, and the real Go code, on a simulated
// machine.
import server/scenarios { CommandResult, read_file, run_command }
import ./main
import ./model
import ./operator
import ./sketch { sketch, sketch_with_pools }

pub const no_changes = """
  <?xml version="1.0" encoding="UTF-8"?>
  <changes></changes>

  """

// A station with one cell, which has one entry.
pub fn export(cell: Str, pci: Int, neighbor: Str, neighbor_pci: Int, fixed: Str = "false") -> Text {
  """
    <station id="hall-{cell}">
      <cell id="{cell}" radio="nr" arfcn="1" pci="{pci}" fixed="{fixed}">
        <neighbor cell="{neighbor}" radio="nr" arfcn="1" pci="{neighbor_pci}"/>
      </cell>
    </station>
    """
}

pub fn outside(name: Str) -> Text { "<outside cell='{name}' radio='nr' arfcn='1' pci='9'/>" }

// Runs the scene on a machine that has the program, and no files.
pub fn with_tool(scene: fn()) { scenarios.run(main.main, autostart: false, () => scene()) }

// Starts with a.xml and b.xml, which make a sound network, and b-clash.xml, where b has a's PCI.
pub fn with_exports(scene: fn()) {
  with_tool(() => {
    scenarios.write_file("a.xml", export("a", 1, "b", 2))
    scenarios.write_file("b.xml", export("b", 2, "a", 1))
    scenarios.write_file("b-clash.xml", export("b", 1, "a", 1))
    scene()
  })
}

pub fn refusal(message: Str) -> CommandResult {
  CommandResult { exit_code: 2, stderr: "cell-audit: {message}\n" }
}

// Writes a sketch to hall.xml, and its plan to plan.xml if it has one. Returns the arguments that
// name those files.
pub fn write_sketch(text: Str) -> Text {
  (network, pools) = sketch_with_pools(text)
  scenarios.write_file("hall.xml", operator.export_of(network, "hall"))
  plan = network.plan else return "hall.xml"
  scenarios.write_file("plan.xml", operator.plan_of(pools, plan.outside))
  "--plan plan.xml hall.xml"
}

// Expects a proposal to print this report, and its change file to turn one sketch into the other by
// just the changes in that report.
pub fn expect_proposal(before: Str, after: Str, flags: Str, exit_code: u8, stdout: Str) {
  with_tool(() => {
    files = write_sketch(before)
    expect run_command("--propose out {flags} {files}") == CommandResult { exit_code, stdout }
    changed = operator.apply(sketch(before), read_file("out") else panic("no change file"))
    expect changed == sketch(after)
    expect stdout.contains(model.changes_section(sketch(before), changed) + "\n")
  })
}
