# Notes

## Open questions
None.

## Rules that must always hold
1. Two neighbors of one cell that share a PCI on the same frequency are always reported. So is every one-way link, outdated entry, collision and off-plan cell, and nothing that's in order is.
2. When a cell gets a new PCI, every entry that refers to it gets it too.
3. A proposal creates no new clash, and no entry that it adds or updates is in a clash afterwards.
4. A fixed or outside cell is never changed.
5. A proposal never takes away a cart's way to a cell that exists, whether it's exported, outside or unknown. So the only entries that it removes are for unknown cells, and without `--remove-unknown`, only for those that `--retire` named. An entry for an unknown cell is never rewritten, and a cell that keeps one keeps its PCI.
6. A proposal renumbers only cells that are in a clash or off-plan, and only to PCIs that the plan allows. It moves every such cell that may move and has a free, allowed PCI, even if it clashes only with an entry that stays outdated.
7. A proposal links only cells that were neighbors already.
8. An outdated or missing entry is left only in a fixed list, or where the right entry would clash, and the report says which.
9. The change file holds exactly the changes that were audited, with a cell's removals before its other edits.
10. No export is overwritten, and no export or plan that the user names is ignored in silence.
11. A name in an export or a plan always stops the run if it has `â€`, or `Ã` or `Â` directly before a character outside ASCII.

## Other rules
Reading:
- One invalid export or an invalid plan stops the run before anything is audited. The plan is read last, so a cell that's in both is the plan's error.
- A station may be spread over several files.
- Stations' names are checked for garbling like cells'. Only the single characters `Ã`, `Â` and `â` count, and not a letter with a separate accent.
- The names given to `--retire` are checked after the exports and the plan. The error gives every name that's refused, in sorted order. A name that only fixed lists give is accepted.

Proposing:
- Lists are mended before any cell is renumbered, so a clash that only a stale entry causes costs no new PCI, unless that entry has to stay.
- A one-way link is repaired by adding the way back, however long that makes the list.
- A retired cell's entry that stays in a fixed list counts like any other unknown entry.
- When a proposal starts over, it expects only the cells that did move to move. An entry that's held back then can cause a move, even if it's repaired in the end. A cell that's no longer expected to move still does where it can, and its entries are then repaired.
- Cells are renumbered in order of how many clashes they're in, which isn't counted again after each move. Ties go to the one with fewer neighbors, outside ones included, and then by name.
- Without a plan, a new PCI is the free one that's least used on that frequency, and the lowest of those.
- An unknown cell counts as using each PCI that an entry gives for it. An outside cell counts once, with the plan's PCI, whoever lists it.

Reporting:
- "Why they remain" gives the cells that keep their PCIs, then the fixed lists and those with unknown entries, and then the repairs that were left out, by listing cell and neighbor.
- Warnings are in sorted order. An empty export that's named twice in the same way gets one. An empty plan gets none, since it still affects which PCI a cell gets.
- With nothing to change, `--propose` still writes a change file, with an empty `<changes>`.
