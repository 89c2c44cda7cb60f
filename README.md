# gridsplit

A weather model divides the globe into a grid of cells, and gives each processor a rectangle of them to work on. Each processor also needs a copy of the cells around its rectangle, which its neighbors send to it.

The facility's C module, in legacy/, decides who gets what, and it has two faults. It gives all leftover rows to the last rectangle, so the other processors wait for that one. It also assumes that only adjacent rectangles are neighbors, so some cells never arrive when the rectangles are thin.

gridsplit has new formulas that spread the leftovers, reach past thin rectangles and wrap around in longitude. Its main job is to run them beside the C module on many grid sizes, and to report the faults of each. It can also say who sends what, to move a model's data from one set of rectangles to another.

## The words that it uses
- A *grid* is written as columns x rows, as in `360x181`. Columns and rows count from 0, and a range such as `4:7` includes both ends.
- A *patch* is one processor's rectangle. The patches are written as across x down, so `8x64` cuts a grid into 512 of them. A grid *divides evenly* if that leaves no column or row over.
- A *rank* is the number of a processor, and of its patch. Ranks count from 0, and go row by row. A cell's *owner* is the rank whose patch has it, and the *lookup* finds that rank.
- A patch's *border* is the band of cells around it. It's 1 cell wide unless you give `--border`. Each rank has two *border lists*, of the messages that it sends and of those that it receives.
- A *layout* is a grid, its patches and a border's width.
- A *lap* is one trip around the globe. On a grid of 360 columns, the cell west of column 0 comes from column 359 and is placed at column -1, which is -1 laps away. A border that's wider than the globe goes around it again.
- A patch's *load* is its number of cells. Loads are *uneven* if patches differ by more than one row or column. A percentage is the heaviest patch's excess over an even share.
- A border cell is *missing* if it never arrives. A cell is *stray* if it arrives twice, outside the border, or not from its owner. A message is *unmatched* if its sender and its receiver don't both list it.
- *Old* means the C module, and *new* means gridsplit's formulas.

## Running it
Building it needs a C compiler. Keep the folder gridsplit.foreign, which the build makes, beside the program. A *sweep* compares the old formulas with the new on every combination of some sizes, and counts the layouts that have each fault. This one uses the default sizes, and takes a few seconds:

    $ stet build -o tmp/gridsplit
    $ tmp/gridsplit sweep
    layouts, of 1,008, with  old  new
    uneven loads             656    0
    missing border cells     168    0
    stray border cells         0    0
    unmatched messages         0    0
    wrong owners               0    0

    Layouts that divide evenly: 176, of which 0 changed needlessly
    Most uneven old load: +2994.5%, in 360x91 16x48 --border 1
    Most cells missing from old borders: 112,632, in 360x72 16x64 --border 3
    Heaviest new load: +81.7%, in 360x72 16x64 --border 1
    The new formulas pass.

The last line is the verdict. The new formulas pass if they have none of the five faults and make no *needless* change. A grid that divides evenly has to keep its old patches, even if it's the old module that has a boundary in the wrong place. It has to keep its old border lists too, unless those had a missing cell, a stray cell or an unmatched message. Other grids may change freely.

Thin patches can carry a heavy load without being uneven, since one row more may nearly double them. So a sweep also names its *heaviest new load*, out of every layout that it compares. It leaves that line out if they all divide evenly, and the line doesn't affect the verdict.

| To | Run |
|-|-|
| Try your own sizes, and list those with faults | `tmp/gridsplit sweep --columns 360 --rows 180:182 --across 8 --down 16:64:16 --border 1,3 --list` |
| Compare old and new on one layout | `tmp/gridsplit compare 360x181 8x64 --border 3` |
| List the patches | `tmp/gridsplit split 360x181 2x7` |
| Find the owner of column -1, row 90 | `tmp/gridsplit owner 360x181 8x64 -1 90` |
| List what rank 16 sends and receives | `tmp/gridsplit borders 360x181 8x64 16 --border 3` |
| See what the C module left out of that | `tmp/gridsplit borders 360x181 8x64 16 --border 3 --old` |
| Total what it takes to move data from the old split to the new | `tmp/gridsplit move 360x181 8x64 8x64 --old` |
| List the pieces of a move to more processors | `tmp/gridsplit move 360x181 8x12 8x64 --list` |
| Give rank 16 its own pieces, as a table to load | `tmp/gridsplit move 360x181 8x12 8x64 --rank 16 --table` |
| Make the table of a border exchange, for a model that updates in place | `tmp/gridsplit move 360x181 8x12 8x12 --in-place --table` |

## Moving data
`move GRID FROM TO` starts with the data in the FROM patches, cut by the new formulas, or by the C module with `--old`. It ends with the data in the TO patches, always cut by the new formulas, and their borders filled.

    $ tmp/gridsplit move 6x4 2x1 3x2
    Pieces: 12, traveling: 10
    Cells: 72, traveling: 57
    Most cells sent: 30, by rank 1
    Most cells received: 12, by rank 2

A *piece* is the whole rectangle that one FROM patch gives to one TO patch and its border, on one lap. It *travels* if its sender and receiver are different ranks. `--list` prints every piece before the totals, and `--rank R` keeps only those that R sends or receives. `--table` prints only a header and a line of integers for each piece:

| Fields | Meaning |
|-|-|
| `sender,receiver` | The two ranks |
| `laps` | It's placed this many times the grid's width further east, which can be negative |
| `column,row,width,height` | Its first cell on the grid, and its size |
| `from_column,from_row` | That cell's offset from the first cell of the sender's FROM patch |
| `to_column,to_row` | Its offset, as placed, from the first cell of the receiver's TO patch, which can be negative in the border |

`--in-place` is for a model that updates its arrays in place. It leaves out a piece only if its sender is its receiver, its laps are 0, and both of its offsets stay the same. Those cells are already where they belong, whether a model goes by offsets or by place on the grid. The other pieces don't change, and the totals count only them. A model has to copy any line whose sender is its receiver, and there are two kinds:
- A rank that meets itself around the globe, as in `move 6x4 1x2 1x2`, still gets those pieces from itself, since nothing else fills that part of its border.
- A rank whose patch starts at another cell afterwards, as rank 1's does in `move 6x4 2x1 3x2`, gets a piece that takes the cells that it keeps to their new offsets.

**A model whose patch starts at another cell afterwards, and that goes by offsets in one array, has to read all its pieces before it writes any.** Otherwise it may overwrite cells that it has yet to copy or send.

## Exit codes
- It exits with 0 when it has answered, and the new formulas passed any comparison that it made.
- It exits with 1 if the new formulas fail a comparison.
- It exits with 2 for a wrong command line. That code can also mean that the old module couldn't start, which stops every command, even `--help`, so read the message. The module needs the folder gridsplit.foreign, and it runs in a sandbox that needs support from the kernel. It won't start where the kernel can't limit which files it uses, as under gVisor.
- It exits with 101 if one of the checks under "What's checked at run time" fails.

## Limits of time and memory
Sizes, widths and the number of patches can be up to a billion, to fit the C module's ints. But nothing is refused for the time or the memory that it would take:
- A comparison looks up every cell. A 1 km grid (43200x21601) on 262,144 processors takes 17 to 35 seconds, depending on the machine, and about 20 MB.
- It holds every patch, and each message until it has reached both of that message's ranks. That grows quickly with the border: `compare 360x181 64x64 --border 360` takes 1.4 GB.
- Each lap of a border around the globe has its own messages, so even `compare 1x1 1x1 --border 1000000000` runs out of memory.
- A sweep's time grows in line with the patches and the cells of all its layouts added together. Allow about 25 microseconds for each patch, or more if a border reaches past its neighbors, and 40 nanoseconds for each cell. So doubling the end of a range of patches, from `1:16` to `1:32`, takes up to four times as long. `sweep --across 1:8 --down 1:32` has 9,216 layouts, with 684,288 patches and 211 million cells, and has taken from 23 to 42 seconds. It shows no progress meanwhile.
- A sweep visits even the layouts that it skips for having too many patches, at about 8 million a second, so end a range near the grid's size.
- A move's time follows its pieces, counting any that `--in-place` leaves out, and it holds none of them. Moving 43200x21601 from 512x512 to 500x400, which is about a million pieces, takes 0.3 seconds, or 1 with `--old`. One rank's pieces don't wait for the others'. With `--old`, it holds the old boundaries that it needs.

## What's proved
Stet's prover has shown that these hold for every input.

**The new formulas** keep these rules on every layout:
- Every cell has exactly one owner, and the lookup names that owner. No patch is empty or leaves the grid.
- No patch is more than one row taller, or one column wider, than another.
- Where a direction divides evenly, its boundaries are the multiples of the patch size, whatever the other direction does.
- Whatever one patch is told to send, its neighbor is told to receive, and the other way round. No two messages of a list have the same sender, receiver and laps.
- Each cell of a border arrives exactly once, from its owner, and nothing is written outside the border.

**The checks** of `compare` and `sweep` are right about the answers that they're given, whether those answers are right or wrong:
- Loads are called uneven exactly when two patches differ by more than one row or column, and the heaviest and lightest figures are right.
- The figures for owners, and for needed, missing and stray border cells, are what counting the cells one by one would give. So each fault's figure is 0 exactly when there's no such cell.
- Unmatched messages are 0 exactly when each rank lists only its own messages, and each is sent as often as it's awaited.
- The verdict follows from these figures, and from the counts of changed patches and lists, exactly as "Running it" says. The count of changed patches is right.
- The command exits with 1 if any comparison fails, and with 0 if none does.

**A sweep** keeps these rules:
- It compares only sizes from its lists. It compares each layout that it comes to, unless the other commands would refuse it, and counts it once under each fault that it has.
- Of the layouts with uneven loads, none has a greater load than the one that's picked as the worst, and none before that one has as great a load. Loads are compared exactly. The same goes for missing border cells, and for the heaviest new load, for which every compared layout competes.
- Its count of the layouts that divide evenly is right.

**A move** from the new formulas' patches keeps these rules:
- Every TO patch and its border get each of their cells exactly once, from the rank that had it, and nothing is written elsewhere. With `--in-place`, that counts the cells that are already there.
- Every piece is found once, in order of receiver, first row and first placed column. With `--rank`, just that rank's pieces are found, in the same order. So any two ranks get the same pieces between them, in the same order.
- `--in-place` leaves out a piece exactly when its receiver already has those cells at the same place on the grid, and at the same offsets from its patch's first cell. The pieces that travel are the same, in the same order.
- With FROM equal to TO, the pieces are each patch itself and exactly the messages of `borders`. `--in-place` leaves just those messages.
- A rank is refused exactly when it's in neither layout.

**A move with `--old`** keeps the same rules, apart from the one for FROM equal to TO, for whatever boundaries it starts from. With `--rank`, each rank reads its own part of the boundaries, so two ranks' lists rely on the run-time check below to agree.

**The command line** and the smaller commands keep these rules:
- `360x181` is read as those two numbers, and each command works on the layout, cell or rank that it was given.
- A grid and its patches are refused exactly when a patch would be empty, or there would be more than a billion.
- `split` prints every rank's new patch, in order, and `owner` prints the cell's new owner.
- `borders` prints both of the proved lists, unless you give `--old`. Its send and receive lines are right to the byte, and "placed at" gives exactly the columns that a message fills.

**No number overflows** in the program's Stet code, whether it's a sum, a product or an index, apart from the counts that are checked at run time.

## What's checked at run time
- Each of the C module's answers is checked to be small enough to compute with, and to have one owner for each cell that was asked about.
- Before `move --old` prints anything, it checks that the module's patches line up in rows and columns, and hold each cell exactly once. With `--rank`, it checks only that rank's patch, those that it receives from, and their neighbors, so a fault that's further away goes unseen.
- The counts that go up by one cell or one layout at a time, and a move's totals, which have 128 bits, are checked for overflow.

## What's only tested
- **The C module** has no proofs. So it's only tested that its boundaries are the new ones where a direction divides evenly, and that nothing travels on an even grid with `--old --border 0` and FROM equal to TO.
- **In a comparison,** fetching the formulas' answers, finding the changed border lists and counting the cells that have another owner are only tested. So is the number of unmatched messages, when it isn't 0.
- **In a sweep,** reading the lists of sizes, taking every combination once and in order, and counting the skipped layouts are only tested.
- **In a move,** turning the pieces into the list, the table and the totals is only tested. So are reading the C module's boundaries, and the run-time check of them.
- **The text of the reports** is only tested, including the percentages and the lines that name a sweep's worst and heaviest layouts. So is all else that `split`, `owner` and `borders` print, such as areas and the old answers.
- **Sorting the command line's words** into operands and options is left to Stet's library, and is only tested.

Nothing is proved about time or memory. The figures above were measured.

The tests run the real C code, and set the checks against counts of single cells. They plant wrong patches, owners and lists for the checks to find and the reports to show, and faults in the old lists that mustn't change the verdict. They set a move's pieces and totals against a model that follows one cell at a time, and carry out its table as a weather model would, both by offsets and by place on the grid.

## Working on it
Run the proofs with `stet prove`, and the tests with `stet test --scripts`. The program starts in src/main.stet. Each module's tests are beside it, each command's tests are in src/commands/, and the longer proofs are in src/proofs/. NOTES.md lists the rules that must always hold, and the smaller ones that this page leaves out.
