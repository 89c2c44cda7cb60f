// What `split` prints and refuses.
import server/scenarios
import ../main { expect_output, expect_refusal }

test "split shows each patch beside the old one" with scenarios {
  expect_output(
    "split 4x11 1x4",
    """
      rank 0: columns 0:3, rows 0:1 (8 cells), as before
      rank 1: columns 0:3, rows 2:4 (12 cells), was columns 0:3, rows 2:3 (8 cells)
      rank 2: columns 0:3, rows 5:7 (12 cells), was columns 0:3, rows 4:5 (8 cells)
      rank 3: columns 0:3, rows 8:10 (12 cells), was columns 0:3, rows 6:10 (20 cells)
      """,
  )
}

test "split numbers the patches row by row" with scenarios {
  expect_output(
    "split 5x3 3x2",
    """
      rank 0: columns 0, rows 0 (1 cell), as before
      rank 1: columns 1:2, rows 0 (2 cells), was columns 1, rows 0 (1 cell)
      rank 2: columns 3:4, rows 0 (2 cells), was columns 2:4, rows 0 (3 cells)
      rank 3: columns 0, rows 1:2 (2 cells), as before
      rank 4: columns 1:2, rows 1:2 (4 cells), was columns 1, rows 1:2 (2 cells)
      rank 5: columns 3:4, rows 1:2 (4 cells), was columns 2:4, rows 1:2 (6 cells)
      """,
  )
}

test "split spreads several leftover columns, which the C module gives to one patch"
    with scenarios {
  expect_output(
    "split 11x5 4x2",
    """
      rank 0: columns 0:1, rows 0:1 (4 cells), as before
      rank 1: columns 2:4, rows 0:1 (6 cells), was columns 2:3, rows 0:1 (4 cells)
      rank 2: columns 5:7, rows 0:1 (6 cells), was columns 4:5, rows 0:1 (4 cells)
      rank 3: columns 8:10, rows 0:1 (6 cells), was columns 6:10, rows 0:1 (10 cells)
      rank 4: columns 0:1, rows 2:4 (6 cells), as before
      rank 5: columns 2:4, rows 2:4 (9 cells), was columns 2:3, rows 2:4 (6 cells)
      rank 6: columns 5:7, rows 2:4 (9 cells), was columns 4:5, rows 2:4 (6 cells)
      rank 7: columns 8:10, rows 2:4 (9 cells), was columns 6:10, rows 2:4 (15 cells)
      """,
  )
}

test "split refuses a layout that can't exist" with scenarios {
  (arguments, message) = each(
    ("split 4x11 5x1", "grid can't fill"),
    ("split 4x11 1x12", "grid can't fill"),
    ("split 4x11 0x1", "must be two numbers"),
    ("split 4 1x1", "must be two numbers"),
    ("split 1000000001x1 1x1", "must be two numbers"),
    ("split 99999x99999 99999x99999", "more than 1,000,000,000 patches"),
  )

  expect_refusal(arguments, message)
}
