# Reviews

## 2027-01-08, at 8b9840f
No bug was found.

### What was tried
- **Answers.** The built program agreed with a separate model that follows one cell at a time. That covered 4,000 random moves, to the byte, mixing `--old`, `--in-place`, `--rank`, `--list`, `--table` and borders wider than the globe. It also covered 1,000 layouts under `split`, `owner`, `borders` and `compare`, and 300 sweeps. The 23 given cases pass.
- **Command lines.** Repeated, misspelled and empty options, numbers at and past each limit, and bytes that aren't UTF-8 were each read rightly or refused with 2.
- **Sizes.** The 1 km grid, a billion columns and rows, one rank among a billion, and totals past 2^63 all ran. The README's times and memory hold. Runs with billions of pieces or messages were stopped at 100 seconds or ran out of memory, as it warns.
- **Its surroundings.** It works through a link. A full or closed output, a signal, a missing .foreign folder and killing the C module's process each end it with a code other than 0 or 1.
- **A faulty C module,** in a scratch copy. With a gap, an overlap, a wild edge or a crash in one patch, `move --old` stopped with 101 before it printed anything. A faraway `--rank` didn't see the fault, as the owner has accepted.

### For the owner to decide
1. **`--in-place` can leave out a piece whose offsets change, with no warning.** In `move 6x4 2x1 3x2 --table`, rank 1 gets `1,1,0,3,0,2,3,0,0,1,0`, which takes six cells from column offset 0 to offset 1. `--in-place` drops that line. A model that indexes its arrays by the table's offsets then has wrong data there, unless it shifts those cells itself. This is the usual case when the patches change: in `move 1440x721 24x32 24x32 --old --in-place`, it's 720 of the 768 pieces that are left out, and 660,960 cells. The ticket's cases ask for it, and NOTES.md has it as an open question. A border exchange, with FROM equal to TO and no `--old`, is safe.
2. **`--in-place` keeps some pieces that a rank gives to itself,** though the ticket says that it leaves them out. `move 6x4 1x2 1x2 --in-place` prints `Pieces: 10, traveling: 6`, and the other four wrap around the globe. The borders need them, so keeping them looks right. But a model that was written from the ticket may skip those lines, or wait on a send to itself. NOTES.md has this as an open question too.
3. **A wide sweep takes minutes, and prints nothing meanwhile without `--list`.** `sweep --across 1:16 --down 1:64` took 4 minutes 20 seconds, for 36,864 layouts with 10 million patches in all. The README's notes on time don't mention that each patch costs about 25 microseconds.
