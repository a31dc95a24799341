# Reviews

## 2027-01-08, at 28d59df

One bug, in reading names. None found in the audit, the proposal or `--retire`.

### Bug: a name garbled by Windows-1252 is accepted, and a live cell loses its entry

Windows tools that misread UTF-8 turn Å, Ä and Ö into `Ã…`, `Ã„` and `Ã–`. Here that has happened to `Östra` in a.xml. Both files are saved as UTF-8, and the dash in `Ã–stra` is U+2013.

    a.xml: <station id="S"><cell id="A" radio="nr" arfcn="1" pci="1"><neighbor cell="Ã–stra" radio="nr" arfcn="1" pci="2"/></cell></station>
    b.xml: <station id="T"><cell id="Östra" radio="nr" arfcn="1" pci="2"/></station>

    $ tmp/main --propose c.xml --remove-unknown a.xml b.xml

**Right answer:** exit code 2, no report and no change file, as for `GÃ¥rd`. README.md says "A name that a wrong encoding has garbled is refused". NOTES.md describes only the Latin-1 and U+FFFD kinds, but the harm is the same, and Swedish names often begin with these letters.

**What it did:** it exited with 1, and wrote a change file that takes away A's way to Östra, whose export was given.

    Audit of 2 cells and 1 neighbor entry: 1 finding
      unknown: A lists Ã–stra, which is in no export

    Proposal: 1 change
      A: remove the entry for Ã–stra

    Audit after the changes: 0 findings

- `Ã„ngen`, `Ã…ker`, `Hallâ€“2` and even `GÃ¥rd Ã–st` are accepted too. So is such a name for an outside cell in a plan, and the entries for that cell are then removed.
- It does harm without `--remove-unknown` too. If Östra lists A, the audit reports a confusion between Östra and its own garbled name, and the proposal renumbers Östra from 2 to 0 for nothing.

### For the owner to decide

1. **Should a second `--plan` be refused?** Only the last one is read, with no warning, even if the first doesn't exist. With outside cells in p.xml and pools in q.xml, `--plan p.xml --plan q.xml --propose c.xml --remove-unknown` removed the entry for the outside cell, and ended with 0 findings. If the pools are in the first file, off-plan cells go unreported. Many commands take an option's last value, so I don't count it as a bug, but `--retire` does add up. A second `--propose` also replaces the first.
2. **Should the report say when the search was cut short?** The limit of 50 attempts is settled, but it also hits a frequency whose own pool is large enough. Take LTE cells H (PCI 0, `fixed="pci"`), A and B (both PCI 1) and a pool of 0 to 2, where A and B list H, and H lists both with PCI 2. Alone, two changes repair everything. Beside an unconnected NR ring like test/tight_pool.py's, they get no changes, and the report says "A keeps its PCI, because its pools have no free one". That points the user at the wrong pool.
3. **Should a proposal go on until a second one would change nothing?** In 1 of 4,000 generated networks, which had a tight pool, proposing again after applying the changes repaired more. In a smaller version of it, the second proposal moved a cell of which the first had said "its pools have no free one". That's within "the search is greedy", but nothing tells the user that a second run may help.
4. **Should a fixed list keep its entry for a retired cell?** This is NOTES.md's open question. It works as README.md says, with exit code 3. A clash with that entry stays in the second audit.
5. **Should an export with no cells, or a pool on a frequency that no cell uses, get a warning?** With `--remove-unknown`, the first costs live cells their entries, as README.md says. A mistyped `arfcn` in a pool leaves the real frequency without one, so off-plan cells audit clean.

### What I tried

- The 24 given cases, which all match.
- 4,000 generated networks with fixed, unknown, outside and retired cells and tight pools, against an audit of my own. I applied each change file, shuffled the exports and options, and compared `--retire` with deleting the entries by hand.
- Retired names that are empty, repeated, not UTF-8 or differently composed, or have commas, spaces or a leading dash.
- Exports that are cut short, empty, nested, joined, given twice, linked, piped or in other encodings. Cells in comments and CDATA, namespaces, odd numbers and odd names.
- The report and the change file as input, a change file that exists or is a link, a full output, and six runs racing for one change file.
- Size: 40,000 cells with 5,000 retired names took 4 s, 300 cells that all list each other 4 s, and a cell with 3,000 neighbors 2 s. The slowest was 22 s, for 2,000 cells with 32 stale entries each in a tight pool.
