// The warnings that a run ends with.
import server/scenarios { CommandResult, read_file, run_command }
import ./command { refusal, with_exports, with_tool }
import ./operator
import ./sketch { sketch }

test "a pool on a frequency with no exported cell gets one warning" with scenarios {
  pool = "<pool radio='nr' arfcn='650686' from='90' to='119'/>"
  macro = "<outside cell='Macro' radio='nr' arfcn='650686' pci='90'/>"
  with_exports(() => {
    scenarios.write_file("plan.xml", "<plan>{pool}{each("", pool, macro)}</plan>")
    expect run_command("--plan plan.xml a.xml b.xml") == CommandResult {
      stdout: "Audit of 2 cells and 2 neighbor entries: 0 findings\n",
      stderr: "cell-audit: warning: plan.xml: NR 650686 has a pool, but no exported cell\n",
    }
  })
}

test "an export with no cells gets one warning, and changes nothing else" with scenarios {
  with_tool(() => {
    scenarios.write_file("hall.xml", operator.export_of(sketch("H=1 H>Old=2 H>Live=3"), "hall"))
    scenarios.write_file("yard.xml", "<station id='{each("Yard", "hall")}'/>")
    without = run_command("--propose one --retire Old hall.xml")
    files = each("hall.xml yard.xml", "yard.xml hall.xml yard.xml")
    expect run_command("--propose two --retire Old {files}") == CommandResult {
      exit_code: 3,
      stdout: without.stdout,
      stderr: "cell-audit: warning: yard.xml: the export has no cells\n",
    }

    expect read_file("two") == read_file("one")
  })
}

test "a run that's stopped gives its error and no warnings" with scenarios {
  (flags, message) = each(
    ("c.xml", "c.xml: no such file or folder"),
    ("--propose out --retire Old", `can't retire "Old": no entry gives that name`),
    ("--propose b.xml", "can't write the change file: b.xml: it already exists"),
  )
  with_exports(() => {
    scenarios.write_file("yard.xml", "<station id='Yard'/>")
    scenarios.write_file("plan.xml", "<plan><pool radio='lte' arfcn='1' from='0' to='9'/></plan>")
    ran = run_command("--plan plan.xml yard.xml a.xml {flags}")
    expect ran.exit_code == 2 and ran.stderr == refusal(message).stderr
  })
}
