// What `borders` prints and refuses.
import server/scenarios
import ../main { expect_output, expect_refusal }

test "borders lists a rank's messages, past thin patches and around the globe" with scenarios {
  expect_output(
    "borders 10x2 5x1 0 --border 3",
    """
      rank 0 owns columns 0:1, rows 0:1 (4 cells)
      send to rank 3: columns 0, rows 0:1, placed at columns 10
      send to rank 4: columns 0:1, rows 0:1, placed at columns 10:11
      send to rank 1: columns 0:1, rows 0:1
      send to rank 2: columns 1, rows 0:1
      receive from rank 3: columns 7, rows 0:1, placed at columns -3
      receive from rank 4: columns 8:9, rows 0:1, placed at columns -2:-1
      receive from rank 1: columns 2:3, rows 0:1
      receive from rank 2: columns 4, rows 0:1
      0 of 12 border cells are missing
      """,
  )
}

test "borders reaches past thin rows, and meets one neighbor on both sides" with scenarios {
  expect_output(
    "borders 6x4 2x4 0 --border 2",
    """
      rank 0 owns columns 0:2, rows 0 (3 cells)
      send to rank 1: columns 0:1, rows 0, placed at columns 6:7
      send to rank 1: columns 1:2, rows 0
      send to rank 3: columns 0:1, rows 0, placed at columns 6:7
      send to rank 2: columns 0:2, rows 0
      send to rank 3: columns 1:2, rows 0
      send to rank 5: columns 0:1, rows 0, placed at columns 6:7
      send to rank 4: columns 0:2, rows 0
      send to rank 5: columns 1:2, rows 0
      receive from rank 1: columns 4:5, rows 0, placed at columns -2:-1
      receive from rank 1: columns 3:4, rows 0
      receive from rank 3: columns 4:5, rows 1, placed at columns -2:-1
      receive from rank 2: columns 0:2, rows 1
      receive from rank 3: columns 3:4, rows 1
      receive from rank 5: columns 4:5, rows 2, placed at columns -2:-1
      receive from rank 4: columns 0:2, rows 2
      receive from rank 5: columns 3:4, rows 2
      0 of 18 border cells are missing
      """,
  )
}

test "borders --old shows the cells that never arrive" with scenarios {
  expect_output(
    "borders 10x2 5x1 0 --border 3 --old",
    """
      rank 0 owns columns 0:1, rows 0:1 (4 cells)
      send to rank 4: columns 0:1, rows 0:1, placed at columns 10:11
      send to rank 1: columns 0:1, rows 0:1
      receive from rank 4: columns 8:9, rows 0:1, placed at columns -2:-1
      receive from rank 1: columns 2:3, rows 0:1
      missing: columns -3, rows 0:1 (2 cells)
      missing: columns 4, rows 0:1 (2 cells)
      4 of 12 border cells are missing
      """,
  )
}

test "borders --old shows a rank that sends to itself, and lacks a whole row" with scenarios {
  expect_output(
    "borders 6x7 1x4 0 --border 2 --old",
    """
      rank 0 owns columns 0:5, rows 0 (6 cells)
      send to rank 0: columns 0:1, rows 0, placed at columns 6:7
      send to rank 0: columns 4:5, rows 0, placed at columns -2:-1
      send to rank 1: columns 0:1, rows 0, placed at columns 6:7
      send to rank 1: columns 0:5, rows 0
      send to rank 1: columns 4:5, rows 0, placed at columns -2:-1
      receive from rank 0: columns 4:5, rows 0, placed at columns -2:-1
      receive from rank 0: columns 0:1, rows 0, placed at columns 6:7
      receive from rank 1: columns 4:5, rows 1, placed at columns -2:-1
      receive from rank 1: columns 0:5, rows 1
      receive from rank 1: columns 0:1, rows 1, placed at columns 6:7
      missing: columns -2:7, rows 2 (10 cells)
      10 of 24 border cells are missing
      """,
  )
}

test "borders refuses a rank or a width that can't exist" with scenarios {
  (arguments, message) = each(
    ("borders 4x11 2x3 6", "the rank must be from 0 to 5"),
    ("borders 4x11 2x3 -1 --old", "the rank must be from 0 to 5"),
    ("borders 4x11 2x3 0 --border -1", "--border"),
  )

  expect_refusal(arguments, message)
}
