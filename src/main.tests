// These run the real main, and the real C module, on a simulated machine.
import server/scenarios { CommandResult, run_command }
import ./formulas { Formulas }
import ./geometry { Rect, Span }
import ./helpers { Faulty, rect }
import ./legacy { Legacy }
import ./transfer { Transfer }

pub fn on_a_machine(steps: fn()) { scenarios.run(main, autostart: false, steps) }

pub fn expect_output(arguments: Str, lines: Str) {
  on_a_machine(() => {
    expect run_command(arguments) == CommandResult { stdout: "{lines}\n" }
  })
}

pub fn expect_refusal(arguments: Str, message: Str) {
  on_a_machine(() => {
    result = run_command(arguments)
    expect result.exit_code == 2 and result.stdout == ""
    expect result.stderr.contains(message)
  })
}

// Runs a command without a simulated machine, so that a test can replace the C module, or expect a
// panic. Returns the exit code.
pub fn run_directly(arguments: Str) -> u8 {
  run(cli.parse<Command>("gridsplit", arguments.words().list()))
}

test "split shows each patch beside the old one" with scenarios {
  expect_output(
    "split 4x11 1x4",
    """
      rank 0: columns 0:3, rows 0:1 (8 cells), as before
      rank 1: columns 0:3, rows 2:4 (12 cells), was columns 0:3, rows 2:3 (8 cells)
      rank 2: columns 0:3, rows 5:7 (12 cells), was columns 0:3, rows 4:5 (8 cells)
      rank 3: columns 0:3, rows 8:10 (12 cells), was columns 0:3, rows 6:10 (20 cells)
      """,
  )
}

test "split numbers the patches row by row" with scenarios {
  expect_output(
    "split 5x3 3x2",
    """
      rank 0: columns 0, rows 0 (1 cell), as before
      rank 1: columns 1:2, rows 0 (2 cells), was columns 1, rows 0 (1 cell)
      rank 2: columns 3:4, rows 0 (2 cells), was columns 2:4, rows 0 (3 cells)
      rank 3: columns 0, rows 1:2 (2 cells), as before
      rank 4: columns 1:2, rows 1:2 (4 cells), was columns 1, rows 1:2 (2 cells)
      rank 5: columns 3:4, rows 1:2 (4 cells), was columns 2:4, rows 1:2 (6 cells)
      """,
  )
}

test "owner wraps the column, and names the old owner too" with scenarios {
  (arguments, line) = each(
    ("owner 10x11 3x4 -1 0", "column 9, row 0: rank 2, as before"),
    ("owner 10x11 3x4 13 7", "column 3, row 7: rank 7, was rank 10"),
    ("owner 10x11 3x4 -97 7", "column 3, row 7: rank 7, was rank 10"),
  )

  expect_output(arguments, line)
}

test "borders lists a rank's messages, past thin patches and around the globe" with scenarios {
  expect_output(
    "borders 10x2 5x1 0 --border 3",
    """
      rank 0 owns columns 0:1, rows 0:1 (4 cells)
      send to rank 3: columns 0, rows 0:1, placed at columns 10
      send to rank 4: columns 0:1, rows 0:1, placed at columns 10:11
      send to rank 1: columns 0:1, rows 0:1
      send to rank 2: columns 1, rows 0:1
      receive from rank 3: columns 7, rows 0:1, placed at columns -3
      receive from rank 4: columns 8:9, rows 0:1, placed at columns -2:-1
      receive from rank 1: columns 2:3, rows 0:1
      receive from rank 2: columns 4, rows 0:1
      0 of 12 border cells are missing
      """,
  )
}

test "borders --old shows the cells that never arrive" with scenarios {
  expect_output(
    "borders 10x2 5x1 0 --border 3 --old",
    """
      rank 0 owns columns 0:1, rows 0:1 (4 cells)
      send to rank 4: columns 0:1, rows 0:1, placed at columns 10:11
      send to rank 1: columns 0:1, rows 0:1
      receive from rank 4: columns 8:9, rows 0:1, placed at columns -2:-1
      receive from rank 1: columns 2:3, rows 0:1
      missing: columns -3, rows 0:1 (2 cells)
      missing: columns 4, rows 0:1 (2 cells)
      4 of 12 border cells are missing
      """,
  )
}

test "compare sets the old figures beside the new" with scenarios {
  expect_output(
    "compare 3x7 1x4 -b 2",
    """
      3x7 1x4 --border 2                             old     new
      cells in the heaviest patch                     12       6
      cells in the lightest patch                      3       3
      heaviest, over an even share               +128.6%  +14.3%
      loads                                       uneven    even
      cells not in their owner's patch                 0       0
      cells in a patch that isn't their owner's        0       0
      border cells needed                            105     105
      missing border cells                            28       0
      stray border cells                               0       0
      unmatched messages                               0       0

      Cells with another owner: 9 of 21
      Patches with other boundaries: 3 of 4
      Patches with other border lists: 4 of 4
      Patches whose old border has gaps: 4 of 4, starting with rank 0
      The new formulas pass.
      """,
  )
}

test "an even grid whose old patches are different exits with 1" with scenarios {
  on_a_machine(() => {
    Legacy.patch.answer_next(rect(0, 3, 0, 2))
    result = run_command("compare 4x2 2x1")
    expect result.exit_code == 1
    expect result.stdout.ends_with("so it shouldn't change.\nThe new formulas FAIL.\n")
  })
}

// Stands in for the C module, which has no such fault today.
data FaultyModule { faulty: Faulty }

FaultyModule is Legacy {
  fn patch(self, layout: Layout, rank: Int) -> Rect { @faulty.patch(layout, rank) }

  fn owners(self, layout: Layout, columns: Span, row: Int) -> List<Int> {
    @faulty.owners(layout, columns, row)
  }

  fn sends(self, layout: Layout, rank: Int) -> List<Transfer> { @faulty.sends(layout, rank) }

  fn receives(self, layout: Layout, rank: Int) -> List<Transfer> { @faulty.receives(layout, rank) }
}

test "an old module that drops a send, or doubles a receive, doesn't fail the new formulas" {
  (faulty, columns) = each((Faulty.lost_send, 8), (Faulty.repeated_receive, 12))
  arguments = each(
    "compare {columns}x4 2x2",
    "sweep --columns {columns} --rows 4 --across 2 --down 2 --border 1",
  )

  with Legacy = FaultyModule { faulty } { expect run_directly(arguments) == 0 }
  expect Console.print.calls.size == 1
  expect Console.print.calls[0].args.t.ends_with("\nThe new formulas pass.")
}

test "a layout or a cell that can't exist is refused" with scenarios {
  (arguments, message) = each(
    ("split 4x11 5x1", "grid can't fill"),
    ("split 4x11 1x12", "grid can't fill"),
    ("split 4x11 0x1", "must be two numbers"),
    ("split 4 1x1", "must be two numbers"),
    ("split 1000000001x1 1x1", "must be two numbers"),
    ("split 99999x99999 99999x99999", "more than 1,000,000,000 patches"),
    ("owner 4x11 1x1 0 11", "the row must be from 0 to 10"),
    ("owner 4x11 1x1 0 -1", "the row must be from 0 to 10"),
    ("borders 4x11 2x3 6", "the rank must be from 0 to 5"),
    ("borders 4x11 2x3 -1 --old", "the rank must be from 0 to 5"),
    ("borders 4x11 2x3 0 --border -1", "--border"),
  )

  expect_refusal(arguments, message)
}

// To keep only the last value would report on less than was asked for.
test "an option that's given twice is refused" with scenarios {
  (arguments, option) = each(
    ("sweep --columns 360 --rows 182 --rows 180 --across 8 --down 12 -b 1", "--rows"),
    ("sweep --columns 8 --columns 9", "--columns"),
    ("sweep --across 1 --across 2", "--across"),
    ("sweep --down 2 --down 6", "--down"),
    ("sweep -b 3 --border=1", "--border"),
    ("compare 3x7 1x4 -b 2 --border 1", "--border"),
    ("borders 10x2 5x1 0 --border 3 --old --border 1", "--border"),
    ("move 6x4 2x1 3x2 -b 2 --border 1", "--border"),
    ("move 6x4 2x1 3x2 --rank 0 --rank 1", "--rank"),
  )

  expect_refusal(arguments, "{option} was given twice")
}

test "only move takes --in-place, and it has no value" with scenarios {
  arguments = each(
    "split 6x4 2x1 --in-place",
    "owner 6x4 2x1 0 0 --in-place",
    "borders 6x4 2x1 0 --in-place",
    "compare 6x4 2x1 --in-place",
    "sweep --in-place",
    "move 6x4 2x1 3x2 --in-place=1",
  )

  expect_refusal(arguments, "--in-place")
}
