// What `owner` prints and refuses.
import server/scenarios
import ../main { expect_output, expect_refusal }

test "owner wraps the column, and names the old owner too" with scenarios {
  (arguments, line) = each(
    ("owner 10x11 3x4 -1 0", "column 9, row 0: rank 2, as before"),
    ("owner 10x11 3x4 13 7", "column 3, row 7: rank 7, was rank 10"),
    ("owner 10x11 3x4 -97 7", "column 3, row 7: rank 7, was rank 10"),
    ("owner 360x181 8x64 -1 90", "column 359, row 90: rank 263, was rank 367"),
  )

  expect_output(arguments, line)
}

test "owner refuses a row that's off the grid" with scenarios {
  (arguments, message) = each(
    ("owner 4x11 1x1 0 11", "the row must be from 0 to 10"),
    ("owner 4x11 1x1 0 -1", "the row must be from 0 to 10"),
  )

  expect_refusal(arguments, message)
}
