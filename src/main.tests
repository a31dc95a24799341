// The command's options and exit codes, and how it saves the change file. The other tests of the
// whole command are in the main_*.tests, by subject.
import server/scenarios { CommandResult, read_file, run_command }
import ./command { export, no_changes, outside, with_exports, with_tool, write_sketch }

const clash_report = """
  Audit of 2 cells and 2 neighbor entries: 2 findings
    collision: neighbors a and b share PCI 1 on NR 1
    outdated: a lists b with PCI 2 on NR 1, but it has PCI 1 on NR 1

  """

test "a sound network exits with 0" with scenarios {
  with_exports(() => {
    expect run_command("a.xml b.xml")
      == CommandResult { stdout: "Audit of 2 cells and 2 neighbor entries: 0 findings\n" }
  })
}

test "findings exit with 1, whatever the order of the exports" with scenarios {
  with_exports(() => {
    expect run_command("a.xml b-clash.xml") == CommandResult { exit_code: 1, stdout: clash_report }
    expect run_command("b-clash.xml a.xml") == CommandResult { exit_code: 1, stdout: clash_report }
  })
}

test "a proposal is saved, and audited again" with scenarios {
  with_exports(() => {
    stdout = """
      {clash_report}
      Proposal: 3 changes
        a: change its PCI from 1 to 0
        a: update the entry for b to PCI 1 on NR 1
        b: update the entry for a to PCI 0 on NR 1

      Audit after the changes: 0 findings

      """
    expect run_command("--propose one a.xml b-clash.xml") == CommandResult { exit_code: 1, stdout }
    expect run_command("--propose two b-clash.xml a.xml") == CommandResult { exit_code: 1, stdout }
    expect read_file("one")?.contains(`<set-pci pci="0" old-pci="1">`) == true
    expect read_file("one") == read_file("two")
  })
}

test "findings that the proposal leaves exit with 3" with scenarios {
  with_exports(() => {
    scenarios.write_file("b-fixed.xml", export("b", 1, "a", 1, fixed: "true"))
    expect run_command("--propose one a.xml b-fixed.xml").exit_code == 3
    expect run_command("--propose two a.xml b.xml").exit_code == 0
  })
}

test "cells that a fixed cell lists keep their clash, and the change file is empty" with scenarios {
  stdout = """
    Audit of 3 cells and 4 neighbor entries: 1 finding
      confusion: K's neighbors A and B share PCI 5 on NR 650688

    Proposal: 0 changes

    Audit after the changes: 1 finding
      confusion: K's neighbors A and B share PCI 5 on NR 650688

    Why they remain:
      A keeps its PCI, because the fixed cell K lists it
      B keeps its PCI, because the fixed cell K lists it

    """
  with_tool(() => {
    files = write_sketch("nr:650688 K=1! A=5 B=5 K-A K-B")
    expect run_command("--propose out {files}") == CommandResult { exit_code: 3, stdout }
    expect read_file("out") == no_changes
  })
}

test "an earlier change file stays as it was, and only the first audit is printed" with scenarios {
  stdout = """
    Audit of 2 cells and 1 neighbor entry: 1 finding
      one-way: A lists B, but B doesn't list A

    """
  stderr = "cell-audit: can't write the change file: out: it already exists\n"
  with_tool(() => {
    files = write_sketch("nr:650688 A=1 B=2 A>B")
    scenarios.write_file("out", "<changes></changes>\n")
    expect run_command("--propose out {files}") == CommandResult { exit_code: 2, stdout, stderr }
    expect read_file("out") == "<changes></changes>\n"
  })
}

test "an export that's taken for the change file isn't overwritten" with scenarios {
  with_exports(() => {
    ran = run_command("--propose a.xml b.xml")
    expect ran.exit_code == 2
    expect ran.stderr == "cell-audit: can't write the change file: a.xml: it already exists\n"
    expect read_file("a.xml") == export("a", 1, "b", 2)
  })
}

test "whatever fails, the change file is whole or absent" with scenarios {
  with_exports(() => scenarios.check_all_or_nothing("--propose out a.xml b.xml"))
}

test "of two runs that write one change file, one is refused" with scenarios {
  with_exports(
    () => scenarios.check_concurrent("--propose out a.xml b.xml", "--propose out a.xml b-clash.xml")
  )
}

test "a second --plan or --propose stops the run, so no file is passed over" with scenarios {
  (flags, option) = each(
    ("--plan outside.xml --plan pools.xml --propose out --remove-unknown a.xml", "--plan"),
    ("--plan=outside.xml a.xml --plan pools.xml", "--plan"),
    ("--plan pools.xml --plan pools.xml a.xml", "--plan"),
    ("--propose out --propose other a.xml", "--propose"),
    ("--propose=out a.xml --propose=out", "--propose"),
  )
  with_exports(() => {
    scenarios.write_file("outside.xml", "<plan>{outside("b")}</plan>")
    scenarios.write_file("pools.xml", "<plan><pool radio='nr' arfcn='1' from='0' to='9'/></plan>")
    ran = run_command(flags)
    expect ran.exit_code == 2 and ran.stdout.is_empty()
    expect ran.stderr.contains("{option} was given twice")
    expect read_file("out") is none and read_file("other") is none
  })
}
