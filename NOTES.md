# Notes

## Open questions about the spec
None.

## Rules that must always hold
1. Every cell has exactly one owner, and the lookup names that owner.
2. Whatever one patch is told to send, its neighbor is told to receive, and nobody waits for something that isn't sent.
3. Grids that divide evenly keep their old patch boundaries.
4. A patch receives every cell of its border exactly once, from that cell's owner, however thin the patches are.
5. No patch is more than one row taller, or one column wider, than another.
6. A comparison never hides a fault, and never reports one that isn't there.
7. A fault in the old border lists never counts against the new formulas.
8. No layout of a sweep is worse than the one that it names as the worst, and none before that one is as bad. This goes for missing border cells, for the most uneven load, where only layouts with uneven loads compete, and for the heaviest new load, where every compared layout does.
9. After a move, every TO patch and its border hold each of their cells exactly once, from the rank that had it, and nothing is written elsewhere.
10. Any two ranks are told of the same pieces between them, in the same order, so a model needs no tags for them.
11. With FROM equal to TO, and without `--old`, the pieces are each patch itself and exactly the messages of `borders`. With `--old --border 0`, nothing travels in such a move if the grid divides evenly.
12. `--in-place` leaves out just the pieces that a rank already has at the same place and the same offsets, so the cells end up right whether a model goes by offsets or by place on the grid. It never drops a piece that travels, and never changes or reorders one that's left. So of rule 11's pieces, it leaves just the messages of `borders`.

## Other rules
README.md and SPEC.md give the rest.

**Borders**
- A border has corners, and stops at the poles. One that's 0 wide needs no messages.
- A message of `borders` is known by its sender, its receiver and its laps. Two patches may exchange several, and their lists needn't have them in the same order, so a model has to tag them by laps. A patch that meets itself around the globe sends to itself.

**The C module**
- Its faults stay as they are, since measuring them is the point.
- It wraps around in longitude, and gives leftover columns to the last patch, as it does rows. Where a border is wider than the adjacent patch, it sends that whole patch and nothing beyond it.
- If it gives an answer that can't be used, the program stops with a message and exits with 101, with no verdict and no part of a move printed. Examples are an edge more than a billion from 0, the wrong number of owners and, in a move, an empty patch.

**Comparisons and sweeps**
- A border list has changed even if only its order has. A fault in the old lists at any rank excuses every changed list of that layout.
- A sweep goes by columns, then rows, across, down and border, each in the order written. It takes a number once even if a list repeats it.
- A sweep skips and counts each layout that the other commands would refuse, even where a range goes past the grid's size, and is refused if none is left.
- A sweep prints any layout that fails, even without `--list`.
- Two loads tie only when their heaviest patches hold exactly the same multiple of an even share, and not when their percentages only print alike.

**Moves**
- Processors keep their ranks, and no piece is empty.
- The totals count a cell each time that it's delivered. The "Most" lines count only traveling cells and name the lowest rank of a tie. They're left out if nothing travels, and with `--rank`.
- A move that has no piece left has totals of 0, its table is the header alone, and it exits with 0.

**Every command**
- The totals are exact, even where they pass 2^63, as those of a very wide border can.
- An option that takes a value is refused if it's given twice, and so is `--list` together with `--table`. A refusal prints no answer.
