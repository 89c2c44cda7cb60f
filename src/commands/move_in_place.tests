// What `move --in-place` leaves out, and what it has to keep.
import server/scenarios
import ../main { expect_output }

test "move --in-place lists the pieces that are left, as they were" with scenarios {
  expect_output(
    "move 6x4 2x1 3x2 --in-place --list",
    """
      rank 1 to rank 0: columns 5, rows 0:2, placed at columns -1
      rank 0 to rank 1: columns 1:2, rows 0:2
      rank 1 to rank 1: columns 3:4, rows 0:2
      rank 1 to rank 2: columns 3:5, rows 0:2
      rank 0 to rank 2: columns 0, rows 0:2, placed at columns 6
      rank 1 to rank 3: columns 5, rows 1:3, placed at columns -1
      rank 0 to rank 3: columns 0:2, rows 1:3
      rank 0 to rank 4: columns 1:2, rows 1:3
      rank 1 to rank 4: columns 3:4, rows 1:3
      rank 1 to rank 5: columns 3:5, rows 1:3
      rank 0 to rank 5: columns 0, rows 1:3, placed at columns 6
      Pieces: 11, traveling: 10
      Cells: 63, traveling: 57
      Most cells sent: 30, by rank 1
      Most cells received: 12, by rank 2
      """,
  )
}

test "move --in-place makes a move to the same patches a border exchange" with scenarios {
  expect_output(
    "move 1440x721 24x30 24x30 --border 3 --in-place",
    """
      Pieces: 5,616, traveling: 5,616
      Cells: 379,440, traveling: 379,440
      Most cells sent: 540, by rank 24
      Most cells received: 540, by rank 24
      """,
  )
}

test "move --in-place keeps the offsets in a rank's table" with scenarios {
  expect_output(
    "move 12x6 3x2 3x2 --in-place --rank 3 --table",
    """
      sender,receiver,laps,column,row,width,height,from_column,from_row,to_column,to_row
      3,0,0,0,3,4,1,0,0,0,3
      3,1,0,3,3,1,1,3,0,-1,3
      3,2,1,0,3,1,1,0,0,4,3
      2,3,-1,11,2,1,1,3,2,-1,-1
      0,3,0,0,2,4,1,0,2,0,-1
      1,3,0,4,2,1,1,0,2,4,-1
      5,3,-1,11,3,1,3,3,0,-1,0
      4,3,0,4,3,1,3,0,0,4,0
      3,4,0,3,3,1,3,3,0,-1,0
      3,5,1,0,3,1,3,0,0,4,0
      """,
  )
}

test "move --in-place finds one rank's pieces among a billion patches" with scenarios {
  expect_output(
    "move 1000000000x1000000000 40000x25000 40000x25000 --border 2 --in-place --rank 500020000",
    """
      Pieces: 16, traveling: 16
      Cells: 520,032, traveling: 520,032
      """,
  )
}

test "move --in-place works from the C module's patches" with scenarios {
  expect_output(
    "move 4x11 1x4 1x4 --old --border 0 --in-place --list",
    """
      rank 2 to rank 1: columns 0:3, rows 4
      rank 2 to rank 2: columns 0:3, rows 5
      rank 3 to rank 2: columns 0:3, rows 6:7
      rank 3 to rank 3: columns 0:3, rows 8:10
      Pieces: 4, traveling: 2
      Cells: 28, traveling: 12
      Most cells sent: 8, by rank 3
      Most cells received: 8, by rank 2
      """,
  )
}

test "move --in-place works for one rank of the C module's patches" with scenarios {
  expect_output(
    "move 12x7 4x2 3x2 --old --in-place --rank 1 --list",
    """
      rank 1 to rank 0: columns 3:4, rows 0:2
      rank 1 to rank 1: columns 3:5, rows 0:2
      rank 2 to rank 1: columns 6:8, rows 0:2
      rank 5 to rank 1: columns 3:5, rows 3
      rank 6 to rank 1: columns 6:8, rows 3
      rank 1 to rank 3: columns 3:4, rows 2
      rank 1 to rank 4: columns 3:5, rows 2
      Pieces: 7, traveling: 6
      Cells: 35, traveling: 26
      """,
  )
}

test "move --in-place has totals of 0 if no piece is left" with scenarios {
  expect_output(
    "move 12x6 3x2 3x2 --old --border 0 --in-place",
    """
      Pieces: 0, traveling: 0
      Cells: 0, traveling: 0
      """,
  )
}

test "move --in-place prints only the table's header if no piece is left" with scenarios {
  expect_output(
    "move 12x6 3x2 3x2 --old --border 0 --in-place --table",
    """
      sender,receiver,laps,column,row,width,height,from_column,from_row,to_column,to_row
      """,
  )
}

// Rank 1's patch starts at column 3 before, and at column 2 afterwards. Rank 0's starts at 0.
test "move --in-place keeps a rank's own piece if its offsets change" with scenarios {
  expect_output(
    "move 6x4 2x1 3x2 --in-place --table",
    """
      sender,receiver,laps,column,row,width,height,from_column,from_row,to_column,to_row
      1,0,-1,5,0,1,3,2,0,-1,0
      0,1,0,1,0,2,3,1,0,-1,0
      1,1,0,3,0,2,3,0,0,1,0
      1,2,0,3,0,3,3,0,0,-1,0
      0,2,1,0,0,1,3,0,0,2,0
      1,3,-1,5,1,1,3,2,1,-1,-1
      0,3,0,0,1,3,3,0,1,0,-1
      0,4,0,1,1,2,3,1,1,-1,-1
      1,4,0,3,1,2,3,0,1,1,-1
      1,5,0,3,1,3,3,0,1,-1,-1
      0,5,1,0,1,1,3,0,1,2,-1
      """,
  )
}

test "move --in-place counts the cells that shift, but not as traveling" with scenarios {
  expect_output(
    "move 1440x721 24x32 24x32 --old --in-place",
    """
      Pieces: 4,560, traveling: 3,840
      Cells: 1,101,744, traveling: 440,784
      Most cells sent: 1,102, by rank 744
      Most cells received: 1,070, by rank 720
      """,
  )
}

// Rank 30003's patch starts a column further east afterwards. Rank 30002's only grows.
test "move --in-place tells a shifted patch from a grown one, on the largest grid" with scenarios {
  expect_output(
    "move 1000000000x1000000000 30000x25000 30000x25000 --old --border 0 --in-place --rank 30003 --table",
    """
      sender,receiver,laps,column,row,width,height,from_column,from_row,to_column,to_row
      30003,30002,0,99999,40000,1,40000,0,0,33333,0
      30003,30003,0,100000,40000,33332,40000,1,0,0,0
      30004,30003,0,133332,40000,1,40000,0,0,33332,0
      """,
  )

  expect_output(
    "move 1000000000x1000000000 30000x25000 30000x25000 --old --border 0 --in-place --rank 30002 --table",
    """
      sender,receiver,laps,column,row,width,height,from_column,from_row,to_column,to_row
      30003,30002,0,99999,40000,1,40000,0,0,33333,0
      """,
  )
}

// Nothing else would fill columns -1 and 6 of a rank's own rows.
test "move --in-place keeps what a rank gives to its own border around the globe" with scenarios {
  expect_output(
    "move 6x4 1x2 1x2 --in-place --list",
    """
      rank 0 to rank 0: columns 5, rows 0:1, placed at columns -1
      rank 0 to rank 0: columns 0, rows 0:1, placed at columns 6
      rank 1 to rank 0: columns 5, rows 2, placed at columns -1
      rank 1 to rank 0: columns 0:5, rows 2
      rank 1 to rank 0: columns 0, rows 2, placed at columns 6
      rank 0 to rank 1: columns 5, rows 1, placed at columns -1
      rank 0 to rank 1: columns 0:5, rows 1
      rank 0 to rank 1: columns 0, rows 1, placed at columns 6
      rank 1 to rank 1: columns 5, rows 2:3, placed at columns -1
      rank 1 to rank 1: columns 0, rows 2:3, placed at columns 6
      Pieces: 10, traveling: 6
      Cells: 24, traveling: 16
      Most cells sent: 8, by rank 0
      Most cells received: 8, by rank 0
      """,
  )

  expect_output(
    "move 8x4 1x2 1x2 --in-place --list",
    """
      rank 0 to rank 0: columns 7, rows 0:1, placed at columns -1
      rank 0 to rank 0: columns 0, rows 0:1, placed at columns 8
      rank 1 to rank 0: columns 7, rows 2, placed at columns -1
      rank 1 to rank 0: columns 0:7, rows 2
      rank 1 to rank 0: columns 0, rows 2, placed at columns 8
      rank 0 to rank 1: columns 7, rows 1, placed at columns -1
      rank 0 to rank 1: columns 0:7, rows 1
      rank 0 to rank 1: columns 0, rows 1, placed at columns 8
      rank 1 to rank 1: columns 7, rows 2:3, placed at columns -1
      rank 1 to rank 1: columns 0, rows 2:3, placed at columns 8
      Pieces: 10, traveling: 6
      Cells: 28, traveling: 20
      Most cells sent: 10, by rank 0
      Most cells received: 10, by rank 0
      """,
  )
}
