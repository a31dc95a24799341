# Reviews

## 2027-01-08, at 28d59df

One bug, in reading names. None found in the audit, the proposal or `--retire`.

### Bug: a name garbled by Windows-1252 is accepted, and a live cell loses its entry

Windows tools that misread UTF-8 turn Å, Ä and Ö into `Ã…`, `Ã„` and `Ã–`. Here that has happened to `Östra` in a.xml. Both files are saved as UTF-8, and the dash in `Ã–stra` is U+2013.

    a.xml: <station id="S"><cell id="A" radio="nr" arfcn="1" pci="1"><neighbor cell="Ã–stra" radio="nr" arfcn="1" pci="2"/></cell></station>
    b.xml: <station id="T"><cell id="Östra" radio="nr" arfcn="1" pci="2"/></station>

    $ tmp/main --propose c.xml --remove-unknown a.xml b.xml

**Right answer:** exit code 2, no report and no change file, as for `GÃ¥rd`. README.md says "A name that a wrong encoding has garbled is refused". NOTES.md describes only the Latin-1 and U+FFFD kinds, but the harm is the same, and Swedish names often begin with these letters.

**What it did:** it exited with 1, and wrote a change file that takes away A's way to Östra, whose export was given.

    Audit of 2 cells and 1 neighbor entry: 1 finding
      unknown: A lists Ã–stra, which is in no export

    Proposal: 1 change
      A: remove the entry for Ã–stra

    Audit after the changes: 0 findings

- `Ã„ngen`, `Ã…ker`, `Hallâ€“2` and even `GÃ¥rd Ã–st` are accepted too. So is such a name for an outside cell in a plan, and the entries for that cell are then removed.
- It does harm without `--remove-unknown` too. If Östra lists A, the audit reports a confusion between Östra and its own garbled name, and the proposal renumbers Östra from 2 to 0 for nothing.

### For the owner to decide

1. **Should a second `--plan` be refused?** Only the last one is read, with no warning, even if the first doesn't exist. With outside cells in p.xml and pools in q.xml, `--plan p.xml --plan q.xml --propose c.xml --remove-unknown` removed the entry for the outside cell, and ended with 0 findings. If the pools are in the first file, off-plan cells go unreported. Many commands take an option's last value, so I don't count it as a bug, but `--retire` does add up. A second `--propose` also replaces the first.
2. **Should the report say when the search was cut short?** The limit of 50 attempts is settled, but it also hits a frequency whose own pool is large enough. Take LTE cells H (PCI 0, `fixed="pci"`), A and B (both PCI 1) and a pool of 0 to 2, where A and B list H, and H lists both with PCI 2. Alone, two changes repair everything. Beside an unconnected NR ring like test/tight_pool.py's, they get no changes, and the report says "A keeps its PCI, because its pools have no free one". That points the user at the wrong pool.
3. **Should a proposal go on until a second one would change nothing?** In 1 of 4,000 generated networks, which had a tight pool, proposing again after applying the changes repaired more. In a smaller version of it, the second proposal moved a cell of which the first had said "its pools have no free one". That's within "the search is greedy", but nothing tells the user that a second run may help.
4. **Should a fixed list keep its entry for a retired cell?** This is NOTES.md's open question. It works as README.md says, with exit code 3. A clash with that entry stays in the second audit.
5. **Should an export with no cells, or a pool on a frequency that no cell uses, get a warning?** With `--remove-unknown`, the first costs live cells their entries, as README.md says. A mistyped `arfcn` in a pool leaves the real frequency without one, so off-plan cells audit clean.

### What I tried

- The 24 given cases, which all match.
- 4,000 generated networks with fixed, unknown, outside and retired cells and tight pools, against an audit of my own. I applied each change file, shuffled the exports and options, and compared `--retire` with deleting the entries by hand.
- Retired names that are empty, repeated, not UTF-8 or differently composed, or have commas, spaces or a leading dash.
- Exports that are cut short, empty, nested, joined, given twice, linked, piped or in other encodings. Cells in comments and CDATA, namespaces, odd numbers and odd names.
- The report and the change file as input, a change file that exists or is a link, a full output, and six runs racing for one change file.
- Size: 40,000 cells with 5,000 retired names took 4 s, 300 cells that all list each other 4 s, and a cell with 3,000 neighbors 2 s. The slowest was 22 s, for 2,000 cells with 32 stale entries each in a tight pool.

## 2027-01-08, second review, at 9937e2d

No new bug. The one above is still there, and is wider than it says.

### More cases of the bug in garbled names

With the two files above, a cell `Gård`, and an entry for it under any of these names, `--remove-unknown` removes the entry. README.md says that a garbled name is refused.

| The entry's name | How it got that way |
|-|-|
| `GÃƒÂ¥rd` | UTF-8 read as Windows-1252 twice. Read that way once, it's refused. |
| `G†rd`, `G├Ñrd` | Code page 850, which a Swedish Windows console uses, in each direction. |
| `G√•rd` | UTF-8 read as Mac Roman. |
| `G?rd` | Saved as ASCII. |

The same happens to `GÃ¥rd Väst` for `Gård Väst`, where only part of the name is garbled. `G?rd` could be a real name, so README.md's promise can't be met in full as it's worded.

### For the owner to decide

6. **Should a cell's removals come first in the change file?** Its edits are in order of the neighbors' names. Say that New has replaced Old and has its PCI, 2. H lists Old, and New lists H. With `--retire Old`, H's edits are `<add-neighbor cell="New" … pci="2">` and then `<remove-neighbor cell="Old" … old-pci="2">`. The end result is right, and README.md promises no more. But a station that checks each edit in turn sees two entries with one PCI, and an earlier ticket says that it may then refuse the whole file.
7. **Should `Dock2` and `Dock 2` count as looking the same?** README.md and NOTES.md say that names which differ only in their "number of spaces" stop the run, but none against one is accepted. A test asks for that, so I don't count it as a bug. If A lists `Dock2` and the exported cell is `Dock 2`, `--remove-unknown` takes away A's way to it, and ends with 0 findings. Without that option, if `Dock 2` lists A, it's renumbered from 2 to 0 for nothing. The same entry is removed if it has a zero-width space or U+2800 for the space.
8. **Should the advice on unknown entries name `--retire`?** H lists Old, which is down, and Live, whose export is missing. After `--retire Old`, the report ends with "H keeps its unknown entries: add the missing exports, or use --remove-unknown". The only option that it names is the one that would cost Live its entry, which the ticket set out to avoid.
9. **Is a needless move acceptable when a pool runs out?** NOTES.md says that a held-back entry "can cause a move, even if it's repaired in the end". I saw it in two generated networks. In one, a cell on a frequency with no pool and no real clash was renumbered, because a pool on another frequency was full. The report doesn't say why it moved. It's rare, but it interrupts that cell's service.

### What I tried

- 10,000 generated networks against a proposer of my own, written in Python to README.md's and NOTES.md's rules after I'd read the code. It covers what's only tested: which cell moves, in what order, to which PCI, and every line of "Why they remain". All agree, including 1,165 that had to start over. None reached 50 attempts.
- The greedy search's limit. In a chain of four cells with PCIs 2, 1, 1 and 0, right lists and a pool of 0 to 2, it proposes nothing, though two moves would repair it. README.md allows that.
- The time for 1,000 cells with six neighbors each, stale entries and a tight pool, in over 2,500 regular layouts and a search for the slowest. That took 7 s on a busy machine, which is at the edge of the plan ticket's "a few seconds at most". With 4,000 cells, two slow layouts took 21 s and 28 s.
- Running out of PCIs with no plan, with up to 1,000 LTE cells that all list one umbrella cell: about 1 s at most.
- One export of 147 MB, whose change file had all of its 1.8 million changes (39 s). 20,000 exports (1 s), and a million nested elements.
- 150 runs that were sent SIGKILL, SIGINT or SIGTERM at random moments. The change file was always whole or absent. Four left a hidden temporary file beside it.
- A change file that's too large for `ulimit -f`, which gives exit code 2 and no file. With a limit of 512 KB or less, even a one-cell audit panics with "too many open files", in the call to Go. Nobody is likely to have such a limit.
- An export from a pipe, and a reader of the report, that each wait for two minutes. Closed standard streams, an empty environment, a link to the program, and a missing main.foreign.
- Empty, long and Latin-1 file names, `--option=value`, options among the exports, and 3,000 refused names for `--retire`, all of which the error gives.
- Line numbers in a plan's errors, with CRLF and a declaration over several lines. They're right, but an error about the encoding that's declared gives only the file.
