#!/bin/sh
# Runs the built program and its C module at real sizes, and at the limit of each number.
set -eu

has() { grep -Eq "$1" out || { echo "no line matches: $1"; cat out; exit 1; }; }

"$PROGRAM" sweep > out
has '^layouts, of 1,008, with'
has '^uneven loads +656 +0$'
has '^missing border cells +168 +0$'
has '^Heaviest new load: \+81\.7%, in 360x72 16x64 --border 1$'

# Every layout up to 8x8: 36 ways to cut the columns, 36 for the rows, and 6 borders.
"$PROGRAM" sweep --columns 1:8 --rows 1:8 --across 1:8 --down 1:8 --border 0:4,9 > out
has '^layouts, of 7,776, with'
has '^Layouts that divide evenly: 2,400, of which 0 changed needlessly$'

# A grid of a tenth of a degree on 32,768 processors. The old patches are 3 rows tall, so each lacks
# the fourth row on both sides. That's 2 x 510 rows, of 3,600 + 64 x 8 cells each.
"$PROGRAM" compare 3600x1801 64x512 --border 4 > out
has '^missing border cells +4,194,240 +0$'

billion=1000000000
"$PROGRAM" owner ${billion}x$billion 1x$billion -1 999999999 > out
has '^column 999999999, row 999999999: rank 999999999, as before$'

"$PROGRAM" borders ${billion}x$billion 100x100 9999 --border $billion > out
has '^0 of 2,009,900,000,000,000,000 border cells are missing$'

"$PROGRAM" borders ${billion}x$billion ${billion}x1 999999999 --border $billion --old > out
has '^1,999,999,998,000,000,000 of 2,000,000,000,000,000,000 border cells are missing$'

# A 1 km grid. The borders add 2 columns to each of 500 patches, and 2 rows at each of 399 cuts.
for cut_by in "" --old; do
  "$PROGRAM" move 43200x21601 512x512 500x400 $cut_by > out
  has "^Cells: 990,035,800, traveling: "
done

# One rank among a billion, with all the patches in one direction.
for patches in ${billion}x1 1x$billion; do
  "$PROGRAM" move ${billion}x$billion $patches $patches --old --rank 500000000 --border 0 > out
  has '^Pieces: 1, traveling: 0$'
done

# One cell, on two million laps.
"$PROGRAM" move 1x1 1x1 1x1 --border 1000000 --old > out
has '^Pieces: 2,000,001, traveling: 0$'

# In place, only the lap on which the cell already lies is left out.
"$PROGRAM" move 1x1 1x1 1x1 --border 1000000 --old --in-place > out
has '^Pieces: 2,000,000, traveling: 0$'

# A border exchange on the 1 km grid. Each patch has 8 neighbors, or 5 at a pole.
"$PROGRAM" move 43200x21601 512x512 512x512 --in-place > out
has '^Pieces: 2,094,080, traveling: 2,094,080$'

# Without its folder the old module can't start, and that has the code of a wrong command line.
mkdir alone
cp "$PROGRAM" alone/gridsplit
code=0
alone/gridsplit --help > out 2>&1 || code=$?
has "the foreign module src/legacy can't start"
[ "$code" -eq 2 ]
