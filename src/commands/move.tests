// What `move` prints and refuses. move_in_place.tests has the cases for --in-place.
import sim
import tasks
import server/scenarios
import ../helpers { rect }
import ../legacy { Legacy }
import ../main { expect_output, expect_refusal, run_directly }

test "move --list prints every piece, and then the totals" with scenarios {
  expect_output(
    "move 6x4 2x1 3x2 --list",
    """
      rank 1 to rank 0: columns 5, rows 0:2, placed at columns -1
      rank 0 to rank 0: columns 0:2, rows 0:2
      rank 0 to rank 1: columns 1:2, rows 0:2
      rank 1 to rank 1: columns 3:4, rows 0:2
      rank 1 to rank 2: columns 3:5, rows 0:2
      rank 0 to rank 2: columns 0, rows 0:2, placed at columns 6
      rank 1 to rank 3: columns 5, rows 1:3, placed at columns -1
      rank 0 to rank 3: columns 0:2, rows 1:3
      rank 0 to rank 4: columns 1:2, rows 1:3
      rank 1 to rank 4: columns 3:4, rows 1:3
      rank 1 to rank 5: columns 3:5, rows 1:3
      rank 0 to rank 5: columns 0, rows 1:3, placed at columns 6
      Pieces: 12, traveling: 10
      Cells: 72, traveling: 57
      Most cells sent: 30, by rank 1
      Most cells received: 12, by rank 2
      """,
  )
}

test "move --table prints only its header and the pieces" with scenarios {
  expect_output(
    "move 5x3 2x1 1x2 --table",
    """
      sender,receiver,laps,column,row,width,height,from_column,from_row,to_column,to_row
      1,0,-1,4,0,1,2,2,0,-1,0
      0,0,0,0,0,2,2,0,0,0,0
      1,0,0,2,0,3,2,0,0,2,0
      0,0,1,0,0,1,2,0,0,5,0
      1,1,-1,4,0,1,3,2,0,-1,-1
      0,1,0,0,0,2,3,0,0,0,-1
      1,1,0,2,0,3,3,0,0,2,-1
      0,1,1,0,0,1,3,0,0,5,-1
      """,
  )
}

test "move names no busiest rank if nothing travels" with scenarios {
  expect_output("move 6x4 1x1 1x1", "Pieces: 3, traveling: 0\nCells: 32, traveling: 0")
}

test "move's totals are exact past 2^63" with scenarios {
  expect_output(
    "move 1000000000x1000000000 1x1 1x5 --border 1000000000",
    """
      Pieces: 15, traveling: 12
      Cells: 15,000,000,000,000,000,000, traveling: 12,000,000,000,000,000,000
      Most cells sent: 12,000,000,000,000,000,000, by rank 0
      Most cells received: 3,000,000,000,000,000,000, by rank 1
      """,
  )
}

test "move --rank counts only that rank's pieces, and names no busiest rank" with scenarios {
  expect_output("move 6x4 2x1 3x2 --rank 1", "Pieces: 7, traveling: 6\nCells: 42, traveling: 36")
}

test "move --rank takes a rank that's in only one layout" with scenarios {
  expect_output(
    "move 6x4 2x1 3x2 --rank 5 --list",
    """
      rank 1 to rank 5: columns 3:5, rows 1:3
      rank 0 to rank 5: columns 0, rows 1:3, placed at columns 6
      Pieces: 2, traveling: 2
      Cells: 12, traveling: 12
      """,
  )

  expect_output(
    "move 6x4 3x2 2x1 --rank 5 --list",
    """
      rank 5 to rank 0: columns 5, rows 2:3, placed at columns -1
      rank 5 to rank 1: columns 4:5, rows 2:3
      Pieces: 2, traveling: 2
      Cells: 6, traveling: 6
      """,
  )
}

test "move --rank reads only a few of a billion patches" with scenarios {
  expect_output(
    "move 1000000000x1000000000 40000x25000 30000x20000 --old --rank 599999999 --list",
    """
      rank 599999999 to rank 359970000: columns 999999999, rows 599960000:599999999, placed at columns -1
      rank 599999999 to rank 359999999: columns 999975000:999999999, rows 599960000:599999999
      rank 599999999 to rank 360000000: columns 999999999, rows 599999999, placed at columns -1
      rank 599999999 to rank 360029999: columns 999975000:999999999, rows 599999999
      rank 999959998 to rank 599999999: columns 999966665:999974999, rows 999949999:999959999
      rank 999959999 to rank 599999999: columns 999975000:999999999, rows 999949999:999959999
      rank 999920000 to rank 599999999: columns 0, rows 999949999:999959999, placed at columns 1000000000
      rank 999999998 to rank 599999999: columns 999966665:999974999, rows 999960000:999999999
      rank 999999999 to rank 599999999: columns 999975000:999999999, rows 999960000:999999999
      rank 999960000 to rank 599999999: columns 0, rows 999960000:999999999, placed at columns 1000000000
      Pieces: 10, traveling: 10
      Cells: 2,666,898,337, traveling: 2,666,898,337
      """,
  )
}

test "move --old starts from the C module's patches" with scenarios {
  expect_output(
    "move 4x11 1x4 1x4 --old --border 0 --list",
    """
      rank 0 to rank 0: columns 0:3, rows 0:1
      rank 1 to rank 1: columns 0:3, rows 2:3
      rank 2 to rank 1: columns 0:3, rows 4
      rank 2 to rank 2: columns 0:3, rows 5
      rank 3 to rank 2: columns 0:3, rows 6:7
      rank 3 to rank 3: columns 0:3, rows 8:10
      Pieces: 6, traveling: 2
      Cells: 44, traveling: 12
      Most cells sent: 8, by rank 3
      Most cells received: 8, by rank 2
      """,
  )
}

test "move --old counts the cells that change owner" with scenarios {
  expect_output(
    "move 360x181 8x64 8x64 --old --border 0",
    """
      Pieces: 832, traveling: 800
      Cells: 65,160, traveling: 62,280
      Most cells sent: 2,340, by rank 504
      Most cells received: 135, by rank 24
      """,
  )
}

test "move --old moves nothing on a grid that divides evenly" with scenarios {
  expect_output(
    "move 12x6 3x2 3x2 --old --border 0",
    """
      Pieces: 6, traveling: 0
      Cells: 72, traveling: 0
      """,
  )
}

test "move --table gives offsets from the old patch and the new one" with scenarios {
  expect_output(
    "move 7x5 4x2 2x2 --old --rank 3 --table",
    """
      sender,receiver,laps,column,row,width,height,from_column,from_row,to_column,to_row
      3,0,-1,6,0,1,2,3,0,-1,0
      3,0,0,3,0,1,2,0,0,3,0
      3,1,0,3,0,4,2,0,0,0,0
      3,2,-1,6,1,1,1,3,1,-1,-1
      3,2,0,3,1,1,1,0,1,3,-1
      2,3,0,2,1,1,1,0,1,-1,-1
      3,3,0,3,1,4,1,0,1,0,-1
      0,3,1,0,1,1,1,0,1,4,-1
      6,3,0,2,2,1,3,0,0,-1,0
      7,3,0,3,2,4,3,0,0,0,0
      4,3,1,0,2,1,3,0,0,4,0
      """,
  )
}

// A panic exits with 101, which a simulated machine takes for a failed test.
test "move panics before it prints anything, if the C module loses a cell" {
  sim.allow_panics(1)
  options = "{each("", "--list", "--table")} {each("", "--in-place")} {each("", "--rank 0")}"
  Legacy.patch.answer_next(rect(3, 4, 0, 2))
  expect tasks.isolated(
    () => run_directly("move 4x2 2x1 1x1 --old {options}")
  ) fails tasks.StopReport(_)
  expect Console.print never called
}

test "move refuses a FROM or a TO layout that can't exist" with scenarios {
  (arguments, message) = each(
    ("move 4x11 5x1 1x1", "grid can't fill"),
    ("move 4x11 1x1 1x12", "grid can't fill"),
    ("move 99999x99999 99999x99999 1x1", "more than 1,000,000,000 patches"),
    ("move 99999x99999 1x1 99999x99999", "more than 1,000,000,000 patches"),
    ("move 4x11 1x1 1x1 --border -1", "--border"),
  )

  expect_refusal(arguments, message)
}

test "move refuses a rank that's in neither layout" with scenarios {
  (arguments, message) = each(
    ("move 12x7 5x2 3x2 --rank 10", "the rank must be from 0 to 9"),
    ("move 12x7 3x2 5x2 --rank 10 --table", "the rank must be from 0 to 9"),
    ("move 12x7 5x2 3x2 --rank -1 --list", "the rank must be from 0 to 9"),
    ("move 12x7 5x2 3x2 --rank 10 --in-place", "the rank must be from 0 to 9"),
  )

  expect_refusal(arguments, message)
}

test "move refuses --list together with --table" with scenarios {
  (arguments, message) = each(
    ("move 4x11 1x1 1x1 --list --table", "--list and --table can't both be given"),
    ("move 4x11 1x1 1x1 --in-place --list --table", "--list and --table can't both be given"),
  )

  expect_refusal(arguments, message)
}
