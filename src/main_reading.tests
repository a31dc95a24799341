// Which exports, plans and names are read, and which stop a run.
import server/scenarios { CommandResult, read_file, run_command }
import ./command { export, no_changes, outside, refusal, with_exports, with_tool }
import ./operator
import ./sketch { sketch }

// The spellings in one row look the same.
const spellings: List<List<Text>> = [
  ["Gård 1", "Ga\u{30a}rd 1", "Gård\u{a0}1", "Gård  1", "G\u{ad}ård 1", "Gård 1\u{200b}"],
  ["Å", "A\u{30a}", "\u{212b}", "\u{feff}Å"],
  ["Gard 1"],
  ["gård 1"],
  ["Gård1"],
]

test "a station may be spread over several files" with scenarios {
  (first, second) =
    (sketch("nr:650688 A=1 A>B=2 A>C=2"), sketch("nr:650688 B=2 B>A=1 lte:1300 C=2"))
  stdout = """
    Audit of 3 cells and 3 neighbor entries: 3 findings
      confusion: A's neighbors B and C (as listed) share PCI 2 on NR 650688
      outdated: A lists C with PCI 2 on NR 650688, but it has PCI 2 on LTE 1300
      one-way: A lists C, but C doesn't list A

    """
  with_tool(() => {
    scenarios.write_file("a.xml", operator.export_of(first, "hall"))
    scenarios.write_file("b.xml", operator.export_of(second, "hall"))
    expect run_command("b.xml a.xml") == CommandResult { exit_code: 1, stdout }
  })
}

test "US-ASCII is read, and comments, namespaces, xsi:type and xsi:nil are ignored" with scenarios {
  opening = """
    <?xml version="1.0" encoding="US-ASCII"?>
    <!-- nightly export -->
    <station xmlns="urn:cells" xmlns:xsi="http://www.w3.org/2001/XMLSchema-instance"
      xsi:type="Station" xsi:nil="false"
    """
  stdout = """
    Audit of 2 cells and 2 neighbor entries: 0 findings

    Proposal: 0 changes

    Audit after the changes: 0 findings

    """
  with_tool(() => {
    plain = operator.export_of(sketch("nr:650688 A=1 B=2 A-B"), "hall")
    scenarios.write_file("hall.xml", plain.replace("<station", opening))
    expect run_command("--propose out hall.xml") == CommandResult { stdout }
    expect read_file("out") == no_changes
  })
}

test "nothing is audited unless every export can be read" with scenarios {
  with_exports(() => {
    expect run_command("a.xml c.xml") == refusal("c.xml: no such file or folder")
    expect run_command("b.xml b-clash.xml")
      == refusal("b-clash.xml: line 2: <cell> repeats b, which station hall-b already has")
    expect run_command("").exit_code == 2
  })
}

test "a missing plan stops the run" with scenarios {
  with_exports(() => {
    expect run_command("--plan plan.xml a.xml") == refusal("plan.xml: no such file or folder")
  })
}

test "a bad plan stops the run, with its file and line" with scenarios {
  alike = "look the same, but are spelled differently"
  (elements, problem) = each(
    (outside("a"), "<outside> names a, which is in station hall-a's export"),
    (outside("m") + outside("m"), "<outside> repeats m"),
    (
      "<pool radio='nr' arfcn='650688' from='119' to='90'/>",
      "<pool> has 119 for from, which is above its 90 for to",
    ),
    (outside("a\u{ad}"), "a in station hall-a and a&#xad; in the plan {alike}"),
    (outside("b\u{ad}"), "b in station hall-a and b&#xad; in the plan {alike}"),
    (outside("G 1"), "G 1 in the plan and G&#xa0;1 in station hall-c {alike}"),
    (outside("m 1") + outside("m\u{a0}1"), "m 1 in the plan and m&#xa0;1 in the plan {alike}"),
    ("text", "there's text outside a tag"),
  )
  with_exports(() => {
    scenarios.write_file("c.xml", export("c", 3, "G\u{a0}1", 9))
    scenarios.write_file("plan.xml", "<plan>\n{elements}</plan>")
    expect run_command("--plan plan.xml --propose out a.xml c.xml")
      == refusal("plan.xml: line 2: {problem}")
    expect read_file("out") is none
  })
}

test "UTF-8 that's labeled ISO-8859-1 is refused, so it costs no entries" with scenarios {
  with_tool(() => {
    label = "<?xml version='1.0' encoding='ISO-8859-1'?>"
    scenarios.write_file("one.xml", label + export("a", 1, "Gård", 2))
    scenarios.write_file("two.xml", export("Gård", 2, "a", 1))
    expect run_command("--propose out --remove-unknown one.xml two.xml") == refusal(
      "one.xml: line 3: <neighbor> has GÃ¥rd for cell, which a wrong encoding has garbled"
    )
  })
}

test "a name that Windows-1252 has garbled stops the run, so it costs no entries" with scenarios {
  (meant, garbled) = each(
    ("Östra", "Ã–stra"),
    ("Gård", "GÃƒÂ¥rd"),
    ("Gård Väst", "GÃ¥rd Väst"),
    ("Hall–2", "Hallâ€“2"),
  )
  (files, place, attribute) = each(
    ("lists-garbled.xml meant.xml", "lists-garbled.xml: line 3: <neighbor>", "cell"),
    ("lists-meant.xml garbled.xml", "garbled.xml: line 2: <cell>", "id"),
    ("--plan plan.xml lists-meant.xml", "plan.xml: line 2: <outside>", "cell"),
  )
  with_tool(() => {
    scenarios.write_file("lists-meant.xml", export("A", 1, meant, 2))
    scenarios.write_file("lists-garbled.xml", export("A", 1, garbled, 2))
    scenarios.write_file("meant.xml", export(meant, 2, "A", 1))
    scenarios.write_file("garbled.xml", export(garbled, 2, "A", 1).replace("hall-{garbled}", "T"))
    scenarios.write_file("plan.xml", "<plan>\n{outside(garbled)}</plan>")
    expect run_command("--propose out --remove-unknown {files}")
      == refusal("{place} has {garbled} for {attribute}, which a wrong encoding has garbled")
    expect read_file("out") is none
  })
}

test "names that are only unusual, or differ by a space, are cells of their own" with scenarios {
  network = sketch("UMEÅ–1=1 SÃO=2 Dock2=3 Dock_2=4 UMEÅ–1-SÃO UMEÅ–1-Dock2 UMEÅ–1-Dock_2")
  with_tool(() => {
    scenarios.write_file("hall.xml", operator.export_of(network, "hall").replace("_", " "))
    expect run_command("hall.xml")
      == CommandResult { stdout: "Audit of 4 cells and 6 neighbor entries: 0 findings\n" }
  })
}

test "an å that's written in two ways is refused, so it costs no entries" with scenarios {
  with_tool(() => {
    scenarios.write_file("one.xml", export("a", 1, "Ga\u{30a}rd", 2))
    scenarios.write_file("two.xml", export("Gård", 2, "a", 1))
    names = "Ga&#x30a;rd in station hall-a and G&#xe5;rd in station hall-Gård"
    expect run_command(
      "--propose out --remove-unknown {each("one.xml two.xml", "two.xml one.xml")}"
    ) == refusal("{names} look the same, but are spelled differently")
  })
}

test "a no-break space for a space is refused, so it costs no entries" with scenarios {
  with_tool(() => {
    dock = "<station id='Dock'><cell id='Dock 2' radio='nr' arfcn='1' pci='2'/></station>"
    scenarios.write_file("one.xml", export("A", 1, "Dock\u{a0}2", 2))
    scenarios.write_file("two.xml", dock)
    names = "Dock 2 in station Dock and Dock&#xa0;2 in station hall-A"
    expect run_command("--propose out --remove-unknown one.xml two.xml")
      == refusal("{names} look the same, but are spelled differently")
    expect read_file("out") is none
  })
}

test "two names are refused exactly if they differ and look the same" (
  first: (u8, u8),
  second: (u8, u8),
  is_exported: (Bool, Bool),
) with scenarios {
  with_tool(() => {
    drawn = [first, second].map(((row, column)) => {
      look = Int(row) % spellings.size
      (look, "{spellings[look][Int(column) % spellings[look].size]}")
    })

    (a, b) = (drawn[0].1, drawn[1].1)
    if a == b and is_exported.0 and is_exported.1 { return }  // That's a repeated cell.
    scenarios.write_file(
      "a.xml",
      if is_exported.0 { export(a, 1, "x", 3) } else { export("x", 3, a, 1) },
    )
    scenarios.write_file(
      "b.xml",
      if is_exported.1 { export(b, 2, "y", 4) } else { export("y", 4, b, 2) },
    )
    ran = run_command("a.xml b.xml")
    if a != b and drawn[0].0 == drawn[1].0 {
      expect ran.exit_code == 2 and ran.stderr.contains("look the same")
    } else {
      expect ran.exit_code == 1
    }
  })
}
