# Notes

## Open questions
None.

## Rules that must always hold
1. Two neighbors of one cell that share an identifier on the same frequency are always reported.
2. Every one-way link, outdated entry, collision and off-plan cell is reported, and nothing that's in order is.
3. When a cell gets a new identifier, every entry that refers to it gets it too.
4. A proposal creates no new clash, and no entry that it adds or updates is in a clash afterwards.
5. A fixed cell is never changed.
6. A proposal never takes away a cart's way to a cell that exists. So a cell that keeps an entry for an unknown cell keeps its PCI, and such an entry is never rewritten. Without `--remove-unknown`, no entry is removed unless `--retire` named its cell.
7. The change file holds exactly the changes that were audited, and no export is overwritten.
8. A proposal renumbers only cells that are in a clash or off-plan, and links only cells that were neighbors already.
9. An outdated or missing entry is left only in a fixed list, or where the right entry would clash, and the report says which.
10. A proposal moves every clashing or off-plan cell that may move and has a free, allowed PCI, even if it clashes only with an entry that stays outdated.
11. Every new PCI is one that the plan allows.
12. A proposal never changes an outside cell, or removes an entry for one.
13. A name in an export or a plan always stops the run if it has `â€`, or `Ã` or `Â` directly before a character outside ASCII.
14. No export or plan that the user names is ignored in silence.
15. In a change file, a cell's removals come before its other edits.

## Other rules
- The entries for retired cells are removed first, and the rest is worked out as if they had never been there. One that stays in a fixed list counts like any other unknown entry.
- The names given to `--retire` are checked after the exports and the plan, and before anything is printed. The error gives every name that's refused, in sorted order. A name that only fixed lists give is accepted.
- Lists are mended before any cell is renumbered, so a clash that only a stale entry causes costs no new PCI, unless that entry has to stay.
- If a repair needed a cell to move, and it finds no free PCI, the proposal is worked out again, expecting only the cells that did move to move. An entry that's held back then can cause a move, even if it's repaired in the end.
- After 50 such attempts, no cell on a frequency with a pool is expected to move. Those cells still move where they can, and their entries are then repaired.
- Cells are renumbered in order of how many clashes they're in, which isn't counted again after each move. Ties go to the one with fewer neighbors, outside ones included, and then by name.
- A new PCI is the free one that's least used on that frequency, and the lowest of those. With a plan, even an empty one, having the fewest neighbors with the same remainder mod 3 comes before both.
- An unknown cell counts as using each PCI that an entry gives for it. An outside cell counts once, with the plan's PCI, whoever lists it.
- "Why they remain" gives the cells that keep their PCIs, then the fixed lists and those with unknown entries, and then the repairs that were left out, by listing cell and neighbor.
- A one-way link is repaired by adding the way back. There's no limit on the length of a list.
- The order of the exports doesn't affect the report or the change file.
- One invalid export or an invalid plan stops the run before anything is audited. The plan is read last, so a cell that's in both is the plan's error. A station may be spread over several files.
- Names are compared exactly as they're spelled, including their case. Two cell names stop the run if they differ only in invisible characters, in the kind or number of spaces between two words, or in whether å is one character or two.
- An export that isn't in the encoding that it declares is refused. Stations' names are checked for garbling like cells'. Only the single characters `Ã`, `Â` and `â` count, and not a letter with a separate accent.
- A DOCTYPE or text between tags is refused. Comments, namespaces and schema locations are ignored.
- A second `--remove-unknown` is accepted, and changes nothing.
- Warnings are in sorted order, and a run that's stopped gives none. An empty export that's named twice in the same way gets one. An empty plan gets none, since it still affects which PCI a cell gets.
- With nothing to change, `--propose` still writes a change file, with an empty `<changes>`.
