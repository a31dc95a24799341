# Notes

## Open questions
- **Does "fixed" cover a cell's neighbor list?** The spec wants every entry for a changed cell updated, and fixed cells never changed. To keep both promises, `fixed="true"` covers the list too, so a cell that a fixed cell lists can't be renumbered. If only the identifier has to stay, mark the cell `fixed="pci"`.
- **What do the real exports look like?** The spec names no vendor or schema, so README.md defines a small format. A vendor's format would replace src/exports.stet.
- **Is a cell that's in no export retired, or is its export missing?** The program can't tell, so it assumes that the cell is on the air unless it's given `--remove-unknown`. With that flag, a forgotten or empty export costs live cells their entries, and the second audit finds nothing. The alternative is to have the user name each retired cell.
- **Are `m1` and `M1` the same cell?** They're taken as two, and so are names that differ by a hyphen and a dash, or by a letter from another alphabet. So an entry that's misspelled in such a way is unknown, and `--remove-unknown` removes it. The alternative is to refuse such pairs, which would also stop the cleanup after `m1` is renamed `M1`.
- **Should a list be repaired into a clash that has to stay?** Say that H lists A with PCI 5, and B, also with PCI 5, lists H, and neither A nor B may move. The proposal adds H's entry for B, so H has two entries with one PCI. That counts as the old confusion, and it's reported before and after. But a station may refuse the second entry, or stop handing carts over to A. The alternative is to leave B's link one-way. The same goes for updating an outdated entry.
- **Is it worth a longer search to renumber fewer cells?** Now and then a cell moves although every cell that it clashed with moves later, which interrupts its service for nothing. The alternative is a last pass that undoes such moves.

## Rules that must always hold
1. Two neighbors of one cell that share an identifier on the same frequency are always reported.
2. Every one-way link, outdated entry and collision is reported, and nothing that's in order is.
3. When a cell gets a new identifier, every entry that refers to it gets it too.
4. A proposal creates no new clash.
5. A fixed cell is never changed.
6. A proposal never takes away a cart's way to a cell that exists. So a cell that keeps an entry for an unknown cell keeps its PCI, and such an entry is never rewritten, or removed without `--remove-unknown`.
7. The change file holds exactly the changes that were audited, and no export is overwritten.
8. A proposal renumbers only cells that are in a clash, and links only cells that were neighbors already.
9. A proposal repairs every list that isn't fixed, and moves every clashing cell that may move and has a free PCI.

## Other rules
- Lists are mended before any cell is renumbered, so a clash that only a stale entry causes costs no new PCI, unless that entry has to stay.
- Cells are renumbered in order of how many clashes they're in, which isn't counted again after each move. Ties go to the one with fewer neighbors, and then by name.
- A new PCI is the free one that's least used on that frequency, and the lowest of those. A cell that's in no export counts as using each PCI that an entry gives for it. Planning rules such as PCI mod 3 aren't considered.
- A one-way link is repaired by adding the way back. There's no limit on the length of a list.
- The order of the exports doesn't affect the report or the change file.
- One invalid export stops the run before anything is audited. A station may be spread over several files.
- Names are compared exactly as they're spelled, including their case. Two cell names stop the run if they differ only in invisible characters, in the kind or number of spaces, or in whether å is one character or two.
- An export that isn't in the encoding that it declares is refused. So is a name that looks garbled, even if it's meant: one that has U+FFFD, or whose Latin-1 bytes are UTF-8 for another name, as with `GÃ¥rd`.
- A DOCTYPE or text between tags is refused. Comments, namespaces and schema locations are ignored.
- With nothing to change, `--propose` still writes a change file, with an empty `<changes>`.
