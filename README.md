# gridsplit

A weather model cuts the globe into rectangular patches, one for each processor, and each patch needs a border of its neighbors' cells. The facility's C module, in legacy/, gives all leftover rows to the last patch, and assumes that a border touches only adjacent patches.

gridsplit has new formulas for the split, the owner lookup and the border lists. They spread the leftovers, reach past thin patches and wrap around in longitude. It runs them beside the C module, and reports uneven loads and missing border cells. It also says who sends what, to move a model's data from one set of patches to another.

## Running it
Build it with `stet build -o tmp/gridsplit`, which needs a C compiler. Keep the folder gridsplit.foreign beside the program.

    $ tmp/gridsplit sweep
    layouts, of 1,008, with  old  new
    uneven loads             656    0
    missing border cells     168    0
    stray border cells         0    0
    unmatched messages         0    0
    wrong owners               0    0

    Layouts that divide evenly: 176, of which 0 changed needlessly
    Most uneven old load: +2994.5%, in 360x91 16x48 --border 1
    Most cells missing from old borders: 112,632, in 360x72 16x64 --border 3
    Heaviest new load: +81.7%, in 360x72 16x64 --border 1
    The new formulas pass.

A layout is a grid (columns x rows), its patches (across x down) and a border's width, which is 1 unless you give it.

| To | Run |
|-|-|
| Try your own sizes, and list those with faults | `tmp/gridsplit sweep --columns 360 --rows 180:182 --across 8 --down 16:64:16 --border 1,3 --list` |
| Compare old and new on one layout | `tmp/gridsplit compare 360x181 8x64 --border 3` |
| List the patches | `tmp/gridsplit split 360x181 2x7` |
| Find the owner of column -1, row 90 | `tmp/gridsplit owner 360x181 8x64 -1 90` |
| List what rank 16 sends and receives | `tmp/gridsplit borders 360x181 8x64 16 --border 3` |
| See what the C module left out of that | `tmp/gridsplit borders 360x181 8x64 16 --border 3 --old` |
| Total what it takes to move data from the old split to the new | `tmp/gridsplit move 360x181 8x64 8x64 --old` |
| List the pieces of a move to more processors | `tmp/gridsplit move 360x181 8x12 8x64 --list` |
| Give rank 16 its own pieces, as a table to load | `tmp/gridsplit move 360x181 8x12 8x64 --rank 16 --table` |
| Make the table of a border exchange, for a model that updates in place | `tmp/gridsplit move 360x181 8x12 8x12 --in-place --table` |

Columns, rows and ranks count from 0, ranks go row by row, and `4:7` includes both ends. Loads are *uneven* if patches differ by more than one row or column, and a percentage is the heaviest patch's excess over an even share. A *stray* cell arrives twice, outside the border, or not from its owner.

Thin patches can carry a heavy load without being uneven, since one row more may nearly double them. So a sweep also names its *heaviest new load*, out of every layout that it compares, and the first of a tie. It leaves that line out if they all divide evenly. The line doesn't affect the verdict.

It exits with 1 if the new formulas fail a comparison. A fault in the old border lists never counts against the new formulas. But a moved boundary on a grid that divides evenly always fails, even if it's the old module that has it in the wrong place.

It exits with 2 for a wrong command line. That code can also mean that the old module couldn't start, which stops every command, even `--help`, so read the message. The module needs the folder gridsplit.foreign, and it runs in a sandbox that needs support from the kernel. It won't start where the kernel can't limit which files it uses, as under gVisor.

Sizes, widths and the number of patches can be up to a billion, to fit the C module's ints. But nothing is refused for the time or the memory that it would take:
- A comparison looks up every cell. A 1 km grid (43200x21601) on 262,144 processors takes 17 to 35 seconds, depending on the machine, and about 20 MB.
- It holds every patch, and each message until it has reached both of that message's ranks. That grows quickly with the border: `compare 360x181 64x64 --border 360` takes 1.4 GB.
- Each lap of a border around the globe has its own messages, so even `compare 1x1 1x1 --border 1000000000` runs out of memory.
- A sweep's time grows in line with the patches and the cells of all its layouts added together. Allow about 25 microseconds for each patch, or more if a border reaches past its neighbors, and 40 nanoseconds for each cell. So doubling the end of a range of patches, from `1:16` to `1:32`, takes up to four times as long. `sweep --across 1:8 --down 1:32` has 9,216 layouts, with 684,288 patches and 211 million cells, and has taken from 23 to 42 seconds. It shows no progress meanwhile.
- A sweep visits the layouts that it skips too, at about 8 million a second, so end a range near the grid's size.
- A move's time follows its pieces, counting any that `--in-place` leaves out, and it holds none of them. Moving 43200x21601 from 512x512 to 500x400, which is about a million pieces, takes 0.3 seconds, or 1 with `--old`. One rank's pieces don't wait for the others'. With `--old`, it holds the old boundaries that it needs.

## Moving data
`move GRID FROM TO` starts with the data in the FROM patches, cut by the new formulas, or by the C module with `--old`. It ends with the data in the TO patches, always cut by the new formulas, and their borders filled.

    $ tmp/gridsplit move 6x4 2x1 3x2
    Pieces: 12, traveling: 10
    Cells: 72, traveling: 57
    Most cells sent: 30, by rank 1
    Most cells received: 12, by rank 2

A *piece* is the whole rectangle that one FROM patch gives to one TO patch and its border, on one lap. It *travels* if its sender and receiver are different ranks. `--list` prints every piece before the totals, and `--rank R` keeps only those that R sends or receives. `--table` prints only a header and a line of integers for each piece:

| Fields | Meaning |
|-|-|
| `sender,receiver` | The two ranks |
| `laps` | It's placed this many times the grid's width further east, which can be negative |
| `column,row,width,height` | Its first cell on the grid, and its size |
| `from_column,from_row` | That cell's offset from the first cell of the sender's FROM patch |
| `to_column,to_row` | Its offset, as placed, from the first cell of the receiver's TO patch, which can be negative in the border |

`--in-place` is for a model that updates its arrays in place. It leaves out a piece only if its sender is its receiver, its laps are 0, and both of its offsets stay the same. Those cells are already where they belong, whether a model goes by offsets or by place on the grid. The other pieces don't change, and the totals count only them. A model has to copy any line whose sender is its receiver, and there are two kinds:
- A rank that meets itself around the globe, as in `move 6x4 1x2 1x2`, still gets those pieces from itself, since nothing else fills that part of its border.
- A rank whose patch starts at another cell afterwards, as rank 1's does in `move 6x4 2x1 3x2`, gets a piece that takes the cells that it keeps to their new offsets.

**A model whose patch starts at another cell afterwards, and that goes by offsets in one array, has to read all its pieces before it writes any.** Otherwise it may overwrite cells that it has yet to copy or send.

## What's proved
**The new formulas,** on every layout:
- Every cell has exactly one owner, and the lookup names that owner. No patch is empty or leaves the grid.
- No patch is more than one row taller, or one column wider, than another.
- Where a direction divides evenly, the boundaries are the multiples of the patch size. That the C module puts them there too is only tested.
- Whatever one patch is told to send, its neighbor is told to receive, and the other way round. No two messages of a list have the same sender, receiver and laps.
- Each cell of a border arrives exactly once, from its owner, and nothing is written outside the border.

**The checks** of `compare` and `sweep`, whether the answers that they judge are right or wrong:
- Loads are called uneven exactly when two patches differ by more than one row or column, and the heaviest and lightest figures are right.
- The figures for owners, and for needed, missing and stray border cells, are what counting the cells one by one would give. So each fault's figure is 0 exactly when there's no such cell.
- Unmatched messages are 0 exactly when each rank lists only its own messages, and each is sent as often as it's awaited. Any other value of that figure is only tested.
- A comparison passes exactly when these checks find no new fault and no change is counted as needless. On a grid that divides evenly, a moved boundary always counts, and a changed list counts exactly when the old lists had no missing cell, stray cell or unmatched message. On other grids, no change counts. Finding changed border lists, and counting the cells that have another owner, are only tested.
- The command exits with 1 if any comparison fails, and with 0 if none does.

These start from the formulas' answers. The few lines that fetch those are only tested.

**A sweep** compares each layout that it comes to, unless the other commands would refuse it, and counts it once under each fault that it has. Of those with uneven loads, none has a greater load than the one that's picked as the worst, and none before that one has as great a load. Loads are compared exactly. The same goes for missing border cells, and for the heaviest new load, for which every compared layout competes. The count of those that divide evenly is right. It compares only sizes from its lists, but reading those lists, and taking every combination once and in order, are only tested.

**A move,** from the new formulas' patches:
- Every TO patch and its border get each of their cells exactly once, from the rank that had it, and nothing is written elsewhere. With `--in-place`, that counts the cells that are already there.
- Every piece is found once, in order of receiver, first row and first placed column. With `--rank`, just that rank's pieces are found, in the same order. So any two ranks get the same pieces between them, in the same order.
- `--in-place` leaves out a piece exactly when its receiver already has those cells at the same place on the grid, and at the same offsets from its patch's first cell. The pieces that travel are the same, in the same order.
- With FROM equal to TO, the pieces are each patch itself and exactly the messages of `borders`. `--in-place` leaves just those messages.
- A rank is refused exactly when it's in neither layout.

Turning the pieces into the list, the table and the totals is only tested.

**A move with `--old`** is proved to keep the same rules, apart from the one for FROM equal to TO, for whatever boundaries it starts from. Starting from the C module's boundaries is only tested, and so is the run-time check of them, described below. With `--rank`, each rank reads its own part of the boundaries, so two ranks' lists rely on that check to agree. That nothing travels on an even grid with `--old --border 0` is only tested too.

**The command line.** `360x181` is read as those two numbers, and each command works on the layout, cell or rank that it was given. A grid and its patches are refused exactly when a patch would be empty, or there would be more than a billion. Sorting the words into operands and options is left to Stet's library, and only tested.

**`split` and `owner`** print the proved answers: every rank's new patch, in order, and the cell's new owner.

**`borders`** prints both of the proved lists, unless you give `--old`. Its send and receive lines are proved to the byte, and "placed at" gives exactly the columns that a message fills in the proof of whole borders.

**Overflow.** No sum, product or index in the program's Stet code can go out of range, in the border lists, a move's pieces or a comparison's totals. The exceptions count cells or layouts one at a time, or add up a move's totals in 128 bits, and are checked at run time. Nothing is proved about memory or time.

## What's checked at run time
Nothing is proved about the C module. Each of its answers is checked to be small enough to compute with, and to have one owner for each cell that was asked about.

Before `move --old` prints anything, it checks that the module's patches line up in rows and columns, and hold each cell exactly once. If they don't, it stops with 101. With `--rank` it checks only that rank's patch, those that it receives from, and their neighbors.

## What's only tested
Besides what's named above: the text of the reports, including percentages and the lines that name a sweep's worst and heaviest layouts, a sweep's count of skipped layouts, and all else that `split`, `owner` and `borders` print, such as areas and the old answers. The tests run the real C code, set the checks against counts of single cells, and plant wrong patches, owners and lists for the checks to find and the reports to show, and faults in the old lists that mustn't change the verdict. They set a move's pieces and totals against a model that follows one cell at a time, and carry out its table as a weather model would, both by offsets and by place on the grid.
