# Notes

## Open questions about the spec
None.

## Rules that must always hold
1. Every cell has exactly one owner, and the lookup names that owner.
2. Whatever one patch is told to send, its neighbor is told to receive, and nobody waits for something that isn't sent.
3. Grids that divide evenly keep their old patch boundaries.
4. A patch receives every cell of its border exactly once, from that cell's owner, however thin the patches are.
5. No patch is more than one row taller, or one column wider, than another.
6. A comparison never hides a fault, and never reports one that isn't there.
7. No layout of a sweep is worse than the one that it names as the worst, and none before that one is as bad. This goes for missing border cells, for the most uneven load, where only layouts with uneven loads compete, and for the heaviest new load, where every compared layout does.
8. After a move, every TO patch and its border hold each of their cells exactly once, from the rank that had it, and nothing is written elsewhere. With `--in-place`, that counts the cells that the rank already has at the same place and the same offsets, so they end up right whether a model goes by offsets or by place on the grid.
9. Any two ranks are told of the same pieces between them, in the same order, so a model needs no tags for them.
10. With FROM equal to TO, and without `--old`, the pieces are each patch itself and exactly the messages of `borders`. `--in-place` leaves just those messages. With FROM equal to TO and `--old --border 0`, nothing travels on a grid that divides evenly.
11. `--in-place` never drops, changes or reorders a piece that travels.
12. A fault in the old border lists never counts against the new formulas.

## Other rules
- The faults in legacy/ stay as they are, since measuring them is the point.
- The old module wraps around in longitude, and gives leftover columns to the last patch, as it does rows.
- A border has corners, and stops at the poles.
- No patch may be empty, so more patches than columns or rows is refused.
- Where a border is wider than the adjacent patch, the old module sends that whole patch and nothing beyond it.
- A message of `borders` is known by its sender, its receiver and its number of laps around the globe. Two patches may exchange several, and their lists needn't have them in the same order, so a model has to tag them by laps.
- A patch that meets itself around the globe sends to itself.
- A border may be 0 wide, which needs no messages. One that's wider than the globe goes around it again.
- A direction that divides evenly keeps its old boundaries even if the other one doesn't.
- A grid that divides evenly also keeps its old border lists, in order, unless the old lists had a missing cell, a stray cell or an unmatched message, at any rank. Any other change to such a grid is "needless", and fails a comparison.
- An option that takes a value is refused if it's given twice. A sweep takes several sizes as one list, as in `--rows 180,182`.
- A sweep counts a number once even if a list repeats it. It goes by columns, then rows, across, down and border, each in the order written.
- Two loads tie only when their heaviest patches hold exactly the same multiple of an even share. Otherwise the greater is worse, even if their percentages print alike.
- A sweep skips and counts the layouts that other commands refuse, and is refused if none is left. It prints any layout that fails, even without `--list`.
- A sweep's range doesn't stop at the grid's size. Each layout beyond it is skipped and counted.
- Nothing is refused for the time or the memory that it would take.
- The totals of a comparison or a move are exact, even where they pass 2^63, as those of a very wide border can.
- If the C module gives an answer that can't be checked, such as an edge more than a billion from 0 or the wrong number of owners, the program stops with a message and exits with 101. It gives no verdict.
- A move's TO patches are always cut by the new formulas. Processors keep their ranks.
- A piece is the whole rectangle that one FROM patch gives to one TO patch and its border together, on one lap. None is empty. Pieces go in order of receiver, then first row, then the first column where they're placed.
- A move counts a cell each time that it's delivered. Its "Most" lines count only traveling cells and name the lowest rank of a tie. They're left out if nothing travels, and with `--rank`.
- A move refuses `--list` together with `--table`, and a `--rank` that's in neither layout. A refusal prints no answer.
- If the C module's answers would lose or double a cell of a move, it stops with 101 before it prints anything. So it does if an old patch is empty, or the old patches don't line up in rows and columns by rank.
- `move --old --rank R` checks only R's own patch, those that R receives from, and the neighbors of all these. A fault that's further away goes unseen, though the same move without `--rank` would stop for it.
- `--in-place` leaves out just the pieces that a rank gives to itself with 0 laps, and whose column and row offsets both stay the same. The rest keep their order, wording and offsets, and the totals count only them. One that a rank gives to itself doesn't travel. If none is left, the totals are 0, the table is its header alone, and the exit code is 0.
- A move's time follows its pieces, counting any that `--in-place` leaves out, and not its cells. With `--rank`, it follows only that rank's pieces.
