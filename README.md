# cell-audit

Audits the neighbor lists of a private LTE or 5G network, so that driverless carts aren't stranded between cells. It reads the stations' XML exports with Go's encoding/xml, reports clashing identifiers (PCIs) and stale entries, proposes a change file, and audits the changed configuration again. It never edits an export.

## Running it

Build it with `stet build`, which needs Go 1.23 or later and a C compiler. Keep tmp/main and tmp/main.foreign together.

    $ tmp/main --propose tmp/changes.xml example/*.xml
    Audit of 4 cells and 5 neighbor entries: 3 findings
      confusion: M2's neighbors L1 and M1 share PCI 10 on NR 650688
      outdated: L1 lists G1 with PCI 30 on LTE 1934, but it has PCI 11 on LTE 1934
      one-way: L1 lists G1, but G1 doesn't list L1

    Proposal: 4 changes
      G1: add an entry for L1 with PCI 0 on NR 650688
      L1: change its PCI from 10 to 0
      L1: update the entry for G1 to PCI 11 on LTE 1934
      M2: update the entry for L1 to PCI 0 on NR 650688

    Audit after the changes: 0 findings

Without `--propose`, it only audits. The change file mustn't exist yet. If findings remain, the report says why.

Give it every station's export. A cell that's in none is assumed to be on the air, so the cells that list it keep those entries and their own PCIs. If it's someone else's, name it in the site's plan. If you've taken it down, name it with `--retire` (see below). If all such cells are gone, add `--remove-unknown`. With that option, a forgotten or empty export costs live cells their entries, and the second audit doesn't show it, so read the removals before you apply them.

An unknown cell's PCI is only known from the entries for it. Entries that disagree about it aren't compared, so a new PCI may clash with its real one.

| Finding | Meaning |
|-|-|
| collision | A cell and its neighbor share a PCI and a frequency. |
| confusion | Two or more neighbors of one cell share a PCI and a frequency. |
| outdated | An entry's PCI or frequency isn't what its cell broadcasts. |
| one-way | A cell lists another that doesn't list it. |
| unknown | An entry names a cell that's in no export, and isn't an outside cell. |
| off-plan | An exported cell has a PCI that the plan doesn't allow. |

Two cells are neighbors if either lists the other. Both a neighbor's real PCI and the one in the entry for it can clash, and the report marks the second kind "(as listed)".

A proposal adds or updates an entry only if that entry is in no clash once all the changes are made. Otherwise the link stays one-way, or the entry stays as it was, and the report ends with a line for it:

    H gets no entry for B, because it would clash
    H keeps its outdated entry for B, because the right one would clash

So of two missing entries that would share a PCI, neither is added. An entry that stays outdated still counts with the PCI that it gives: no cell is moved into a clash with it, and a cell that's in a clash with it moves if it may.

The search for new PCIs is greedy. It may renumber more cells than necessary, or leave a clash that a complete new plan would avoid.

It exits with 0 if nothing was found, 1 if there are findings, 2 for bad arguments or files, and 3 if findings remain after the proposal.

A run that isn't stopped ends with a warning on standard error for each export that has no cells, and for each frequency that has a pool but no exported cell. Both can be meant, so they don't affect the report, the change file or the exit code.

    cell-audit: warning: plan.xml: NR 650686 has a pool, but no exported cell
    cell-audit: warning: yard.xml: the export has no cells

## Retiring a cell

Add `--retire CELL` to `--propose`, once for each cell that you've taken down, with or without a plan.

    $ tmp/main --propose changes.xml --retire Old --retire "Dock 2" exports/*.xml

The first audit still reports the entries for those cells. The proposal removes them, whatever PCI or frequency they give, and goes on as if they had never been there. Entries for other unknown cells stay, unless you add `--remove-unknown` too.

`--retire` never overrides a fixed list, an export or the plan.

- A `fixed="true"` cell keeps its entry, which still holds its PCI, and the report says that its list is fixed.
- Names are compared exactly. One that no entry gives stops the run, with exit code 2, no report and no change file.
- So does a cell that's still in an export, or is an outside cell in the plan, since carts may need the way to it. Take it out of that file first.

## The exports

This is the only format that's read, so a vendor's own has to be converted to it.

    <station id="Lager">
      <cell id="L1" radio="nr" arfcn="650688" pci="10" fixed="pci">
        <neighbor cell="G1" radio="lte" arfcn="1934" pci="11"/>
      </cell>
    </station>

- A cell's `id` is unique in the network. A cell lists each neighbor once, and never itself.
- `radio` (`lte` or `nr`) and the channel number `arfcn` make up the frequency. `pci` is 0 to 503 for LTE, and 0 to 1007 for NR.
- `fixed="true"` keeps the whole cell as it is. That includes its entries, so the cells that it lists keep their PCIs too. `fixed="pci"` keeps only its own PCI. The default is `false`.
- Files are UTF-8 or ISO-8859-1. Other elements and attributes are refused, with their file and line.
- Spell a cell's name the same way everywhere. Two names that look the same are refused: they differ only in invisible characters, in the kind or number of spaces between two words, or in how an accent is stored.
- A name is refused as garbled, even if it's meant, if it has `â€`, or `Ã` or `Â` directly before a character outside ASCII, as `Ã–stra` does. So is one that has U+FFFD, or whose Latin-1 bytes are UTF-8 for another name. `UMEÅ–1` and `SÃO` are fine. No rule recognizes every garbling: others, such as `G†rd` and `G?rd`, are taken for different cells.
- Names that differ in case, a dash or an alphabet are different cells, and so are `Dock2` and `Dock 2`. So an entry that's misspelled or garbled in such a way is unknown, and `--remove-unknown` removes it.

## The site's plan

Add `--plan FILE`, with or without `--propose`. It has any number of pools and outside cells, in any order. Keep them in one file: a second `--plan` stops the run, with exit code 2, no report and no change file. So does a second `--propose`.

    <plan>
      <pool radio="nr" arfcn="650688" from="90" to="119"/>
      <outside cell="Macro" radio="lte" arfcn="1300" pci="77"/>
    </plan>

- Pools give the PCIs that exported cells may have on a frequency, both ends included. They add up, and may overlap. A frequency with none allows every PCI. An off-plan cell is renumbered like a clashing one, and those in no clash come last.
- An outside cell is someone else's, such as a public operator's. It broadcasts what the plan says and never lists yours, so an entry for it needs no way back and stops no renumbering. It can be in the clashes of the cells that list it, but has no neighbors of its own, and isn't counted among the audit's cells.
- With any plan, a new PCI is the free, allowed one whose remainder mod 3 is shared by the fewest of the cell's neighbors on that frequency. Ties go to the least used, and then the lowest. A shared remainder is never a finding, or a reason to move.
- A plan is read as strictly as an export. It's also refused if a `from` is above its `to`, or an outside cell is given twice or is in an export.

If the pools are too small, some cells stay as they are, and so may the entries for them. A proposal starts over when a repair needed a cell to move and that cell finds no free PCI. After 50 such attempts the search is cut short: repairs no longer count on a move on any frequency that has a pool. When nearly every cell clashes and nearly every entry is stale as well, it may then repair little. Widen the pools, or correct the lists first.

In a tight pool, a second proposal may repair more once you've made the first one's changes, and a move may turn out needless. The report doesn't say when the search was cut short.

## The change file

`<changes>` holds a `<station id>` and a `<cell id>` for each place to edit, and in those, `<set-pci>`, `<add-neighbor>`, `<update-neighbor>` and `<remove-neighbor>`. Their attributes are those of the exports, and the values that they replace have the prefix `old-`.

Each cell's removals come first, by the neighbor's name, so a retired cell's entry is gone before its replacement's is added. Its other edits follow, in the report's order. Those can still clash midway, as when two entries swap PCIs. The promises below are about the file as a whole, so make all of its changes or none.

    <set-pci pci="0" old-pci="10"></set-pci>

## What's proved

These hold for every network, in any run that finishes. They're about the exports that you give it, so they can't cover an entry in one that's missing.

Reading, from the elements that Go's decoder returns:

- Each export is read, and one that's refused stops the run. One that's accepted adds exactly its cells and entries, with their stations, frequencies, PCIs and `fixed`.
- A plan that's accepted gives exactly its pools and outside cells, and none of those cells is in an export.
- The run stops if any name in an export or the plan has `â€`, or `Ã` or `Â` directly before a character outside ASCII.
- The run stops if two cell names, outside ones included, differ but look the same. It's proved that no pair is missed. What counts as looking the same is only tested.

The audit:

- Two same-frequency neighbors of one exported cell that share a PCI always get a line in the report, which names all three.
- The findings are every case of each of the six kinds, and nothing else, so every off-plan cell is reported. There are none exactly when no cell is off-plan, and every entry is right, can't be taken for another, and has its way back unless it's for an outside cell.
- The report has one line for each finding, which gives its kind and names its cells.

A proposal:

- When it changes a cell's PCI, every entry for that cell gets the new one.
- It creates no collision or confusion that wasn't there before. An entry that was right and in no clash stays so.
- No entry that it adds or updates is in a clash afterwards. Its PCI and frequency aren't those of the listing cell, or of another of that cell's neighbors, really or as listed.
- A fixed cell keeps its PCI, and with `fixed="true"` its entries. No cell changes frequency.
- Every new PCI is one that the plan allows.
- It never changes an outside cell, or removes an entry for one.
- It renumbers only cells that are in a clash or off-plan, and none that keeps an entry for an unknown cell. It leaves a network with no findings alone.
- A cell's real PCI stays in a clash or off-plan only if the cell can't move: it's fixed or outside, a `fixed="true"` cell lists it, it lists an unknown cell, or every other allowed PCI is taken nearby. A PCI counts as taken even if only an outdated or unknown entry gives it.
- An entry for an exported or outside cell is never removed or made wrong, and a new entry is only ever the way back of an old one.
- An outdated or missing entry is left only in a fixed list, or where the right entry would clash, and "Why they remain" has a line that says which. With the PCIs that it ends with, no more entries could be repaired, even several at once.
- An entry for an unknown cell is never rewritten. `--remove-unknown` removes all such entries, and `--retire` those for the cells that you name, except from `fixed="true"` lists. No other entry is removed.

It isn't proved that a proposal repairs all that could be repaired. An outdated entry can hold the PCI that a cell needs, while that cell's clash holds back the entry's repair. In a tight pool, a proposal may then change nothing although a full repair exists.

What you get:

- The changes are exactly the difference between the first configuration and the one that's audited again. The report has a line for each.
- The elements that go to Go's encoder are exactly those changes, each under its station and cell, with its old and new values. A cell's removals come before its other edits. What the encoder returns is all that's saved, under the name that you gave.
- If you retire a name that no entry gives, or an exported or outside cell, the run exits with 2, and prints no report and saves nothing.
- A run that isn't stopped has a warning that names each export with no cells, and one that names the plan and the frequency for each pool with no exported cell.
- A run that isn't stopped prints just those reports, and exits with 0, 1 or 3 as described above. If a file or the output fails, it stops with 2.

The compiler also checks that the program only reads files and creates new ones.

## What's checked as it runs

The Go code runs in a sandbox, with no access to your files or the network. Lookups and ranges that the compiler couldn't prove safe are checked, and would end the run with exit code 101.

## What's only tested

Besides hand-written cases, the whole command is run on generated networks, with and without plans and retired cells. Its change file is applied, and its report is compared with a plain model's. test/round_trip.py does much the same for 4,900 cells and no plan, with another XML library and an audit of its own. test/tight_pool.py checks the time and the changes for 1,000 cells in too small a pool.

- Reading the command line, and refusing a second `--plan` or `--propose`.
- The Go code, which turns XML into elements and back. Which exports and plans are accepted, which other names are refused as garbled, and that all the exports go into one network.
- The rest of each line's wording, such as "add" or "update", the PCIs and frequencies that it shows, and "(as listed)". The counts of cells and entries, and the rest of "Why they remain": the lines on PCIs and unknown entries, their order, and that there are no others.
- That the rest of a proposal is just what it would be if the entries for retired cells had never been there. That `--retire` needs `--propose`, that no other name is refused, and the wording of those errors.
- The rest of each warning's wording, including how it writes the frequency. That it reaches standard error, that it's given once, and that there are no others.
- That no finding or change is given twice, and that the order of the exports doesn't matter.
- The order of the edits in the change file, apart from removals coming first.
- That a run finishes, and that the change file is whole or absent after a crash.
- Which cell of a clash moves, in what order cells move, and which free PCI each gets, including the rule on remainders mod 3.
