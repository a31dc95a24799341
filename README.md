# cell-audit

Audits the neighbor lists of a private LTE or 5G network, so that driverless carts aren't stranded between cells. It reads the stations' XML exports with Go's encoding/xml, reports clashing identifiers (PCIs) and stale entries, proposes a change file, and audits the changed configuration again. It never edits an export.

## Running it

Build it with `stet build`, which needs Go 1.23 or later and a C compiler. Keep tmp/main and tmp/main.foreign together.

    $ tmp/main --propose tmp/changes.xml example/*.xml
    Audit of 4 cells and 5 neighbor entries: 3 findings
      confusion: M2's neighbors L1 and M1 share PCI 10 on NR 650688
      outdated: L1 lists G1 with PCI 30 on LTE 1934, but it has PCI 11 on LTE 1934
      one-way: L1 lists G1, but G1 doesn't list L1

    Proposal: 4 changes
      G1: add an entry for L1 with PCI 0 on NR 650688
      L1: change its PCI from 10 to 0
      L1: update the entry for G1 to PCI 11 on LTE 1934
      M2: update the entry for L1 to PCI 0 on NR 650688

    Audit after the changes: 0 findings

Without `--propose`, it only audits. The change file mustn't exist yet. If findings remain, the report says why.

Give it every station's export. A cell that's in none is assumed to be on the air, so the cells that list it keep those entries and their own PCIs. If such cells are really retired, add `--remove-unknown`.

| Finding | Meaning |
|-|-|
| collision | A cell and its neighbor share a PCI and a frequency. |
| confusion | Two or more neighbors of one cell share a PCI and a frequency. |
| outdated | An entry's PCI or frequency isn't what its cell broadcasts. |
| one-way | A cell lists another that doesn't list it. |
| unknown | An entry names a cell that's in no export. |

Two cells are neighbors if either lists the other. Both a neighbor's real PCI and the one in the entry for it can clash, and the report marks the second kind "(as listed)".

It exits with 0 if nothing was found, 1 if there are findings, 2 for bad arguments or files, and 3 if findings remain after the proposal.

## The exports

    <station id="Lager">
      <cell id="L1" radio="nr" arfcn="650688" pci="10" fixed="pci">
        <neighbor cell="G1" radio="lte" arfcn="1934" pci="11"/>
      </cell>
    </station>

- A cell's `id` is unique in the network. A cell lists each neighbor once, and never itself.
- `radio` (`lte` or `nr`) and the channel number `arfcn` make up the frequency. `pci` is 0 to 503 for LTE, and 0 to 1007 for NR.
- `fixed="true"` keeps the whole cell as it is. That includes its entries, so the cells that it lists keep their PCIs too. `fixed="pci"` keeps only its own PCI. The default is `false`.
- Files are UTF-8 or ISO-8859-1. Other elements and attributes are refused, with their file and line.

## The change file

`<changes>` holds a `<station id>` and a `<cell id>` for each place to edit, and in those, `<set-pci>`, `<add-neighbor>`, `<update-neighbor>` and `<remove-neighbor>`. Their attributes are those of the exports, and the values that they replace have the prefix `old-`. The promises below are about the file as a whole, so make all of its changes or none.

    <set-pci pci="0" old-pci="10"></set-pci>

## What's proved

For every network, once it has been read:

- Two same-frequency neighbors of one cell that share a PCI are always among the findings.
- The search for each of the five kinds of finding returns every case of it, and nothing else.
- When a proposal changes a cell's PCI, every entry for that cell gets the new one.
- A proposal creates no collision or confusion that wasn't there before.
- A fixed cell keeps its PCI, and with `fixed="true"` its entries. No cell changes frequency.
- An entry for an exported cell is never removed or made wrong. After a repair, only a fixed cell's list can have an outdated or missing entry.
- The list of changes is exactly the difference between the first configuration and the one that's audited again.

The compiler also checks that the program only reads files and creates new ones. The Go code runs in a sandbox, with no access to your files or the network.

## What's only tested

- Reading the exports, writing the change file, assembling and printing the report, and the exit codes. test/round_trip.py applies a change file for 4,900 cells with another XML library, and audits the result.
- That a clash is resolved when one of its cells may move and has a free PCI, and that cells that are in no clash or list an unknown cell keep their PCIs. The search is greedy, so it may renumber more cells than necessary, or leave a clash that a complete new plan would avoid.
