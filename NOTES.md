# Notes

## Open questions about the spec
- **Can a layout whose loads are even be a sweep's worst?** Not here: only those with uneven loads compete for "Most uneven load". An even one can have the greater percentage, as 5 rows in 4 patches (+60%) have beside 42 rows in 4 (+14.3%), but no split could do better, and naming it would report a fault that isn't there.
- **Should a layout that's too large for the machine be refused?** Not here, since the spec gives no limit. So `compare 1x1 1x1 --border 1000000000` takes memory until there's none, and then exits with 102 or is killed by the system. A limit on messages or patches would refuse it at once, but could also refuse a run that a larger machine can do.
- **Should a sweep's range stop at the grid's size by itself?** Not here: each layout beyond it is skipped and counted, so `--across 1:1000000000` takes about two minutes for each combination of the other lists. Stopping early would be quick, but the count of skipped layouts would have to go, or be worked out another way.

## Rules that must always hold
1. Every cell has exactly one owner, and the lookup names that owner.
2. Whatever one patch is told to send, its neighbor is told to receive, and nobody waits for something that isn't sent.
3. Grids that divide evenly keep their old patch boundaries.
4. A patch receives every cell of its border exactly once, from that cell's owner, however thin the patches are.
5. No patch is more than one row taller, or one column wider, than another.
6. A comparison never hides a fault, and never reports one that isn't there.
7. No layout of a sweep is worse than the one that it names as the worst, and none before that one is as bad. This goes for loads and for missing border cells.

## Other rules
- The faults in legacy/ stay as they are, since measuring them is the point.
- The old module wraps around in longitude, and gives leftover columns to the last patch, as it does rows.
- A border has corners, and stops at the poles.
- No patch may be empty, so more patches than columns or rows is refused.
- Where a border is wider than the adjacent patch, the old module sends that whole patch and nothing beyond it.
- A message is known by its sender, its receiver and its number of laps around the globe. Two patches may exchange several, and their lists needn't have them in the same order, so a model has to tag them by laps.
- A patch that meets itself around the globe sends to itself.
- A border may be 0 wide, which needs no messages. One that's wider than the globe goes around it again.
- A direction that divides evenly keeps its old boundaries even if the other one doesn't.
- A grid that divides evenly also keeps its old border lists, in order, unless they had gaps. Any other change to such a grid is "needless", and fails a comparison.
- An option that takes a value is refused if it's given twice. A sweep takes several sizes as one list, as in `--rows 180,182`.
- A sweep counts a number once even if a list repeats it. It goes by columns, then rows, across, down and border, each in the order written.
- Two loads tie only when their heaviest patches hold exactly the same multiple of an even share. Otherwise the greater is worse, even if their percentages print alike.
- A sweep skips and counts the layouts that other commands refuse, and is refused if none is left. It prints any layout that fails, even without `--list`.
- A comparison's totals are exact, even where they pass 2^63, as those of a very wide border can.
- If the C module gives an answer that can't be checked, such as an edge more than a billion from 0 or the wrong number of owners, the program stops with a message and exits with 101. It gives no verdict.
