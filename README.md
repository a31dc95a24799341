# cell-audit

cell-audit checks the configuration of a private LTE or 5G network for mistakes that could strand a driverless cart, and proposes changes that repair them.

A **cell** is the area that one radio covers, and a **station** runs one or more cells. Each cell broadcasts a small number on its frequency, called its **PCI** (physical cell identity). That's all that a cart has to tell cells apart by, and there are so few PCIs that they get reused. Each cell also has a list of **neighbor entries**. An entry gives the name, the frequency and the PCI of a nearby cell that carts can be handed over to. A cart can lose its connection if an entry is wrong or missing, or if two nearby cells share a PCI on one frequency.

The program reads each station's **export**, which is an XML file of its cells and their entries, and reports what's wrong. If you ask, it also writes a **change file** for you to apply, and audits the network as it would be afterwards. It never edits an export.

## Auditing and repairing a network

Build the program with `stet build`, which needs Go 1.23 or later and a C compiler. That writes tmp/main and tmp/main.foreign, which have to stay together. Then run this from the project's folder, on the three exports in example/.

    $ tmp/main --propose tmp/changes.xml example/*.xml
    Audit of 4 cells and 5 neighbor entries: 3 findings
      confusion: M2's neighbors L1 and M1 share PCI 10 on NR 650688
      outdated: L1 lists G1 with PCI 30 on LTE 1934, but it has PCI 11 on LTE 1934
      one-way: L1 lists G1, but G1 doesn't list L1

    Proposal: 4 changes
      G1: add an entry for L1 with PCI 0 on NR 650688
      L1: change its PCI from 10 to 0
      L1: update the entry for G1 to PCI 11 on LTE 1934
      M2: update the entry for L1 to PCI 0 on NR 650688

    Audit after the changes: 0 findings

"NR 650688" is a frequency: the kind of radio, where NR means 5G, and a channel number.

Give the program every station's export, in any order. Leave out `--propose` if you only want the audit. The change file mustn't exist yet, so delete it before you run an example again. If findings remain after the changes, the report ends by saying why.

| Finding | Meaning |
|-|-|
| collision | A cell and its neighbor share a PCI and a frequency. |
| confusion | Two or more neighbors of one cell share a PCI and a frequency. |
| outdated | An entry's PCI or frequency isn't what its cell broadcasts. |
| one-way | A cell lists another that doesn't list it. |
| unknown | An entry names a cell that's in no export, and isn't in [the site's plan](#the-sites-plan). |
| off-plan | An exported cell has a PCI that the site's plan doesn't allow. |

Collisions and confusions are both called **clashes**. Two cells are neighbors if either lists the other. Both a neighbor's real PCI and the one in the entry for it can clash, and the report marks the second kind "(as listed)".

The program exits with 0 if nothing was found, 1 if there are findings, 2 for bad arguments or files, and 3 if findings remain after the proposal.

## The exports

An export looks like this. It's the only format that's read, so a vendor's own has to be converted to it.

    <station id="Lager">
      <cell id="L1" radio="nr" arfcn="650688" pci="10" fixed="pci">
        <neighbor cell="G1" radio="lte" arfcn="1934" pci="11"/>
      </cell>
    </station>

- A cell's `id` is its name, which is unique in the network. Spell it the same way everywhere. A cell lists each neighbor once, and never itself.
- `radio` (`lte` or `nr`) and the channel number `arfcn` make up the frequency. `pci` is 0 to 503 for LTE, and 0 to 1007 for NR.
- `fixed="true"` keeps the whole cell as it is. That includes its entries, so the cells that it lists keep their PCIs too. `fixed="pci"` keeps only its own PCI. The default is `false`.
- A file is read as UTF-8, unless it declares ISO-8859-1 or US-ASCII. It's refused if it declares another encoding, or isn't in the one that it declares.
- Comments, processing instructions and namespace declarations are ignored, and so are the attributes `xsi:type`, `xsi:nil`, `xsi:schemaLocation` and `xsi:noNamespaceSchemaLocation`. Any other element or attribute is refused, with its file and line, and so is a DOCTYPE or text between tags.

## The change file

The change file groups the edits by the station and the cell where they have to be made. This is the one from the first example.

    $ cat tmp/changes.xml
    <?xml version="1.0" encoding="UTF-8"?>
    <changes>
      <station id="Gård">
        <cell id="G1">
          <add-neighbor cell="L1" radio="nr" arfcn="650688" pci="0"></add-neighbor>
        </cell>
      </station>
      <station id="Lager">
        <cell id="L1">
          <set-pci pci="0" old-pci="10"></set-pci>
          <update-neighbor cell="G1" radio="lte" arfcn="1934" pci="11" old-radio="lte" old-arfcn="1934" old-pci="30"></update-neighbor>
        </cell>
      </station>
      <station id="Montering">
        <cell id="M2">
          <update-neighbor cell="L1" radio="nr" arfcn="650688" pci="0" old-radio="nr" old-arfcn="650688" old-pci="10"></update-neighbor>
        </cell>
      </station>
    </changes>

The fourth kind of edit is `<remove-neighbor>`. The attributes are those of the exports, and the values that an edit replaces have the prefix `old-`.

Make all of a file's changes or none, since they can clash midway, as when two entries swap PCIs. Each cell's removals come first, by the neighbor's name, so an old cell's entry is gone before its replacement's is added. Its other edits follow, in the report's order.

## Retiring a cell

An unknown cell is assumed to be on the air, so the cells that list it keep those entries and their own PCIs. If it's someone else's, name it in the site's plan. If you've taken it down, add `--retire CELL` to `--propose`, once for each such cell. Here the yard's station has been taken down, along with its cell G1.

    $ tmp/main --propose tmp/retired.xml --retire G1 example/assembly.xml example/warehouse.xml
    Audit of 3 cells and 5 neighbor entries: 2 findings
      confusion: M2's neighbors L1 and M1 share PCI 10 on NR 650688
      unknown: L1 lists G1, which is in no export

    Proposal: 3 changes
      L1: change its PCI from 10 to 0
      L1: remove the entry for G1
      M2: update the entry for L1 to PCI 0 on NR 650688

    Audit after the changes: 0 findings

The proposal removes the entries for retired cells, whatever PCI or frequency they give, and goes on as if they had never been there. But `--retire` never overrides a fixed list, an export or the plan.

- A `fixed="true"` cell keeps its entry, which still holds its PCI, and the report says that its list is fixed.
- Names are compared exactly. One that no entry gives stops the run, with exit code 2, no report and no change file.
- A cell that's still in an export or the plan stops the run too, since carts may need the way to it. Take it out of that file first.

If every unknown cell is gone, add `--remove-unknown` to remove the entries for all of them. With that option, a forgotten or empty export costs live cells their entries, and the second audit doesn't show it, so read the removals before you apply them.

## The site's plan

A plan says what no export does. Its **pools** are the ranges of PCIs that your cells may have, and its **outside cells** are someone else's, such as a public operator's. It has any number of each, in any order.

    $ cat example/site/plan.xml
    <?xml version="1.0" encoding="UTF-8"?>
    <plan>
      <pool radio="nr" arfcn="650688" from="10" to="19"/>
      <pool radio="lte" arfcn="1934" from="20" to="29"/>
      <outside cell="Macro" radio="lte" arfcn="1300" pci="77"/>
    </plan>

Add `--plan FILE` to any run. With this plan, G1 is off-plan, and both new PCIs come from the pools.

    $ tmp/main --plan example/site/plan.xml --propose tmp/planned.xml example/*.xml
    Audit of 4 cells and 5 neighbor entries: 4 findings
      confusion: M2's neighbors L1 and M1 share PCI 10 on NR 650688
      outdated: L1 lists G1 with PCI 30 on LTE 1934, but it has PCI 11 on LTE 1934
      one-way: L1 lists G1, but G1 doesn't list L1
      off-plan: G1 has PCI 11 on LTE 1934, which is in no pool

    Proposal: 5 changes
      G1: change its PCI from 11 to 20
      G1: add an entry for L1 with PCI 12 on NR 650688
      L1: change its PCI from 10 to 12
      L1: update the entry for G1 to PCI 20 on LTE 1934
      M2: update the entry for L1 to PCI 12 on NR 650688

    Audit after the changes: 0 findings

- A pool includes both its ends. Pools add up, and may overlap. A frequency with none allows every PCI. An off-plan cell is renumbered like a clashing one, and those in no clash come last.
- An outside cell broadcasts what the plan says and never lists yours, so an entry for it needs no way back and stops no renumbering. It can be in the clashes of the cells that list it, but has no neighbors of its own, and isn't counted among the audit's cells.
- Neighbors interfere if their PCIs have the same remainder mod 3. So with any plan, even an empty one, a new PCI is the free, allowed one whose remainder is shared by the fewest of the cell's neighbors on that frequency. Ties go to the least used, and then the lowest. A shared remainder is never a finding, or a reason to move.
- A plan is read as strictly as an export. It's also refused if a `from` is above its `to`, or an outside cell is given twice or is in an export.
- Keep the plan in one file. A second `--plan` stops the run, with exit code 2, no report and no change file. So does a second `--propose`, while the other options may be repeated.

## Warnings

A run that isn't stopped ends with a warning on standard error for each export that has no cells, and for each frequency that has a pool but no exported cell. Both can be meant, so they don't affect the report, the change file or the exit code. Here the yard's export has been forgotten.

    $ tmp/main --plan example/site/plan.xml example/assembly.xml example/warehouse.xml > /dev/null
    cell-audit: warning: example/site/plan.xml: LTE 1934 has a pool, but no exported cell

## What's proved

SPEC.md makes three promises, and the compiler proves each of them.

1. **Two same-frequency neighbors of one cell that share a PCI are always reported.** For every exported cell, they get a line in the report that names all three.
2. **A proposed change updates every entry for that cell, and creates no new clash.** When a cell gets a new PCI, every entry for it gets that too. Once all the changes are made, there's no collision or confusion that wasn't there before.
3. **Fixed cells are never changed.** A fixed cell keeps its PCI, and with `fixed="true"` its entries.

These and the proofs below hold for every network, in any run that finishes. They're about the exports that you give, so they can't cover an entry in one that's missing. The XML itself is read and written by Go's encoding/xml, so the proofs start from the elements that Go returns, and end with those that it's given.

### The audit is complete

- The findings are every case of each of the six kinds, and nothing else. The report has one line for each, which gives its kind and names its cells.
- There are no findings exactly when no cell is off-plan, and every entry is right, can't be taken for another, and has its way back unless it's for an outside cell.

### A proposal does no harm

- An entry that was right and in no clash stays so, and no entry that's added or updated is in a clash afterwards.
- An entry for an exported or outside cell is never removed or made wrong, and a new entry is only ever the way back of an old one.
- An entry for an unknown cell is never rewritten. It's removed exactly if you asked for that and its list isn't fixed.
- Only cells that are in a clash or off-plan are renumbered, and only to PCIs that the plan allows. A cell that keeps an entry for an unknown cell keeps its PCI.
- No cell changes frequency, no outside cell changes at all, and a network with no findings is left alone.

### What a proposal leaves has a reason

- A cell's real PCI stays in a clash or off-plan only if the cell can't move. That means that it's fixed or outside, a `fixed="true"` cell lists it, it lists an unknown cell, or every other allowed PCI is taken nearby, even if only by an outdated or unknown entry.
- An outdated or missing entry is left only in a fixed list, or where the right entry would clash, and the report says which. With the PCIs that the proposal ends with, no more entries could be repaired, even several at once.

### Files are read and written faithfully

- Each export is read, and one that's refused stops the run. An export or a plan that's accepted adds exactly what it says, and no outside cell is in an export.
- The run stops if a name has `â€`, or `Ã` or `Â` directly before a character outside ASCII. It also stops if any two cell names differ but look the same, though what counts as looking the same is only tested.
- The changes are exactly the difference between the first configuration and the one that's audited again, and the report has a line for each.
- The change file holds exactly those changes, each under its station and cell with its old and new values, and a cell's removals come first. It's saved under the name that you gave, and nothing else is.
- If you retire a name that no entry gives, or an exported or outside cell, the run exits with 2, and prints no report and saves nothing.
- A run that isn't stopped prints just the reports, warns of each empty export and unused pool, and exits with 0, 1 or 3 as described above. If a file or the output fails, it stops with 2.

The compiler also checks that the program only reads files and creates new ones.

## What's checked as it runs

The Go code runs in a sandbox, with no access to your files or the network. Lookups and ranges that the compiler couldn't prove safe are checked, and would end the run with exit code 101.

## What's only tested

- **Reading.** Only tests cover the command line, and the Go code that turns XML into elements and back. They also check which exports and plans are accepted, which other names are refused as garbled, and that all the exports go into one network, whatever their order.
- **Choosing.** Only tests check which cell of a clash moves, in what order cells move, and which free PCI each gets, including the rule on remainders mod 3.
- **Retiring.** Only tests check that the rest of a proposal is what it would be if the retired cells' entries had never been there, and that no good name is refused.
- **Reporting.** Only tests check the rest of the wording of the report, the warnings and the errors, including the PCIs, the frequencies and the counts of cells and entries. The same goes for the order of the lines, and for the reasons why a PCI or an unknown entry remains. They also check that no finding, change or warning is given twice, that there are no needless reasons or warnings, and that warnings reach standard error.
- **Finishing.** Only tests check that a run finishes, that the change file is whole or absent after a crash, and the order of its edits apart from removals coming first.

Besides hand-written cases, the whole command is run on generated networks, with and without plans and retired cells. Its change file is applied, and its report is compared with a plain model's. test/round_trip.py does much the same for 4,900 cells and no plan, with another XML library and an audit of its own. test/tight_pool.py checks the time and the changes for 1,000 cells in too small a pool, and test/example.sh runs the examples on this page.

To check the proofs and the tests, run `stet prove --thorough` and then `stet test --thorough --scripts`.

## Limits

### Entries that can't be repaired

A proposal adds or updates an entry only if that entry is in no clash once all the changes are made. Otherwise the link stays one-way, or the entry stays as it was, and the report has a line such as "H gets no entry for B, because it would clash". So of two missing entries that would share a PCI, neither is added. An entry that stays outdated still counts with the PCI that it gives: no cell is moved into a clash with it, and a cell that's in a clash with it moves if it may.

An unknown cell's PCI is only known from the entries for it. Entries that disagree about it aren't compared, so a new PCI may clash with its real one.

### The search for new PCIs

The search is greedy. It may renumber more cells than necessary, or leave a clash that renumbering the whole network would avoid.

If the pools are too small, some cells stay as they are, and so may the entries for them. An outdated entry can hold the PCI that a cell needs, while that cell's clash holds back the entry's repair, so a proposal may change nothing although a full repair exists. A second proposal may repair more once you've made the first one's changes, and a move may turn out needless.

A proposal starts over when a repair needed a cell to move and that cell finds no free PCI. After 50 such attempts the search is cut short, and repairs no longer count on a move on any frequency that has a pool. The report doesn't say when that happened. If nearly every cell clashes and nearly every entry is stale as well, the proposal may then repair little. Widen the pools, or correct the lists first.

### Names

- Two cell names that look the same are refused. That means that they differ only in invisible characters, in the kind or number of spaces between two words, or in how an accent is stored.
- A name is refused as garbled by a wrong encoding, even if it's meant, if it has `â€`, or `Ã` or `Â` directly before a character outside ASCII, as `Ã–stra` does. So is one that has U+FFFD, or whose Latin-1 bytes are UTF-8 for another name. `UMEÅ–1` and `SÃO` are fine. No rule recognizes every garbling, and others, such as `G†rd` and `G?rd`, are taken for different cells.
- Names that differ in case, a dash or an alphabet are different cells, and so are `Dock2` and `Dock 2`. So an entry that's misspelled or garbled in such a way is unknown, and `--remove-unknown` removes it.
