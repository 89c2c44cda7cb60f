# Notes

## Open questions about the spec
- **Does the old module wrap around in longitude?** The spec names only two faults in it, so it's written to wrap, as a global model has to.
- **What does it do with leftover columns?** The spec speaks only of rows. It's written with one formula for both, so the last patch gets those too.
- **What lies past a pole?** Nothing here: a border stops at the first and the last row. Some models fold it over to the opposite longitude.
- **Does a border have corners?** It does here, so diagonal neighbors exchange cells too.
- **May a patch be empty?** Not here: more patches than columns or rows is refused. The old lookup would divide by zero.

## Rules that must always hold
1. Every cell has exactly one owner, and the lookup names that owner.
2. Whatever one patch is told to send, its neighbor is told to receive, and nobody waits for something that isn't sent.
3. Grids that divide evenly keep their old patch boundaries.
4. A patch receives every cell of its border exactly once, from that cell's owner, however thin the patches are.
5. No patch is more than one row taller, or one column wider, than another.
6. A comparison never hides a fault, and never reports one that isn't there.
