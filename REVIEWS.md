# Reviews

## 2027-01-08, at 8b9840f
No bug was found.

### What was tried
- **Answers.** The built program agreed with a separate model that follows one cell at a time. That covered 4,000 random moves, to the byte, mixing `--old`, `--in-place`, `--rank`, `--list`, `--table` and borders wider than the globe. It also covered 1,000 layouts under `split`, `owner`, `borders` and `compare`, and 300 sweeps. The 23 given cases pass.
- **Command lines.** Repeated, misspelled and empty options, numbers at and past each limit, and bytes that aren't UTF-8 were each read rightly or refused with 2.
- **Sizes.** The 1 km grid, a billion columns and rows, one rank among a billion, and totals past 2^63 all ran. The README's times and memory hold. Runs with billions of pieces or messages were stopped at 100 seconds or ran out of memory, as it warns.
- **Its surroundings.** It works through a link. A full or closed output, a signal, a missing .foreign folder and killing the C module's process each end it with a code other than 0 or 1.
- **A faulty C module,** in a scratch copy. With a gap, an overlap, a wild edge or a crash in one patch, `move --old` stopped with 101 before it printed anything. A faraway `--rank` didn't see the fault, as the owner has accepted.

### For the owner to decide
1. **`--in-place` can leave out a piece whose offsets change, with no warning.** In `move 6x4 2x1 3x2 --table`, rank 1 gets `1,1,0,3,0,2,3,0,0,1,0`, which takes six cells from column offset 0 to offset 1. `--in-place` drops that line. A model that indexes its arrays by the table's offsets then has wrong data there, unless it shifts those cells itself. This is the usual case when the patches change: in `move 1440x721 24x32 24x32 --old --in-place`, it's 720 of the 768 pieces that are left out, and 660,960 cells. The ticket's cases ask for it, and NOTES.md has it as an open question. A border exchange, with FROM equal to TO and no `--old`, is safe.
2. **`--in-place` keeps some pieces that a rank gives to itself,** though the ticket says that it leaves them out. `move 6x4 1x2 1x2 --in-place` prints `Pieces: 10, traveling: 6`, and the other four wrap around the globe. The borders need them, so keeping them looks right. But a model that was written from the ticket may skip those lines, or wait on a send to itself. NOTES.md has this as an open question too.
3. **A wide sweep takes minutes, and prints nothing meanwhile without `--list`.** `sweep --across 1:16 --down 1:64` took 4 minutes 20 seconds, for 36,864 layouts with 10 million patches in all. The README's notes on time don't mention that each patch costs about 25 microseconds.

## 2027-01-08, at 780e8cf
No bug was found. This review looked where the one above didn't.

### What was tried
- **Answers on large grids,** which a cell-by-cell model can't reach. A separate model that works on ranges agreed on 4,000 random runs of `move --rank`, as a table and as totals, with sizes and borders up to a billion. Over half had more than a million ranks. It agreed with `owner` and the counts of `borders --old` on those grids too. Every field of those tables fits a 32-bit int.
- **Running the tables as a model would.** In 600 random moves, each rank loaded its own `--in-place --rank` table and ran it in order, with blocking sends and no tags, on one array indexed by place on the grid. Nothing deadlocked or was overwritten, and every patch and border came out right.
- **A shared machine.** 512 ranks asked for their tables, 64 at a time, and each got its share of the whole table. The answers were the same on one core, in 16 sweeps at once, after a 70-second suspension, through a stalled pipe, with the program's files deleted during a run, with an empty environment, and under tight limits on the stack, files and address space. Busy cores slowed the default sweep from 3 seconds to 21 at worst. Running out of address space exits with 102, so it can't be taken for a verdict.
- **Growth.** A sweep of 73,000 layouts stays at 5 MB, counting the C module's process. Time stayed in line with the patches or pieces on very thin grids, with one cell for each rank, and in moves from strips to bands, from one rank to four million, and back.
- **A faulty C module under `compare` and `sweep`,** in a scratch copy. A gap, an overlap, a wrong owner, and a dropped, doubled or misaddressed message were each reported. A wild edge or a crash stopped `compare` with 101. A rebuild picks up a change to legacy/.

### For the owner to decide
1. **A sweep says nothing of a heavy load if the patches differ by only one row or column.** `sweep --columns 360 --rows 181 --across 8 --down 180 --border 1 --list` counts no uneven load and lists nothing, though `compare 360x181 8x180` shows a patch with 98.9% more than an even share. That's how the README defines "uneven". But it means that a sweep never shows the new formulas' load, which is +81.7% in 360x72 16x64, one of its defaults. Someone who picks a number of processors from a sweep has to run `compare` too.
2. **If legacy/ is ever replaced, its faults can fail the new formulas.** The README says that the old module's faults don't affect the exit code, which holds for the module that's committed. In the scratch copy, with one send dropped or one receive doubled on a grid that divides evenly, `compare` found no fault in the new formulas, yet printed "The new formulas FAIL." and exited with 1. NOTES.md excuses a changed list only if the old one had gaps. `borders --old` listed the doubled receive without a warning.
3. **The README doesn't say that the C module's sandbox needs support from the kernel.** By `stet doc FOREIGN.sandbox`, a sandboxed module refuses to start where the kernel can't limit files. That wasn't tried, so try it on the facility's machines. When the module couldn't start because gridsplit.foreign was missing, even `--help` and a `move` without `--old` stopped. They gave a clear message, but exited with 2, as for a wrong command line.
