# Notes

## Open questions about the spec
- **Does the old module wrap around in longitude?** The spec names only two faults in it, so it's written to wrap, as a global model has to.
- **What does it do with leftover columns?** The spec speaks only of rows. It's written with one formula for both, so the last patch gets those too.
- **What lies past a pole?** Nothing here: a border stops at the first and the last row. Some models fold it over to the opposite longitude.
- **Does a border have corners?** It does here, so diagonal neighbors exchange cells too.
- **May a patch be empty?** Not here: more patches than columns or rows is refused. The old lookup would divide by zero.

## Rules that must always hold
1. Every cell has exactly one owner, and the lookup names that owner.
2. Whatever one patch is told to send, its neighbor is told to receive, and nobody waits for something that isn't sent.
3. Grids that divide evenly keep their old patch boundaries.
4. A patch receives every cell of its border exactly once, from that cell's owner, however thin the patches are.
5. No patch is more than one row taller, or one column wider, than another.
6. A comparison never hides a fault, and never reports one that isn't there.

## Other rules
- The faults in legacy/ stay as they are, since measuring them is the point.
- Where a border is wider than the adjacent patch, the old module sends that whole patch and nothing beyond it.
- A message is known by its sender, its receiver and its number of laps around the globe. Two patches may exchange several, and their lists needn't have them in the same order, so a model has to tag them by laps.
- A patch that meets itself around the globe sends to itself.
- A border may be 0 wide, which needs no messages. One that's wider than the globe goes around it again.
- A direction that divides evenly keeps its old boundaries even if the other one doesn't.
- A grid that divides evenly also keeps its old border lists, in order, unless they had gaps. Any other change to such a grid is "needless", and fails a comparison.
- A sweep counts a number once even if a list repeats it, and names the first layout when two tie for the worst.
- A sweep skips and counts the layouts that other commands refuse, and is refused if none is left. It prints any layout that fails, even without `--list`.
