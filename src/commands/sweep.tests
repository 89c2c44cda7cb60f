// What `sweep` prints and refuses.
import server/scenarios { run_command }
import ../helpers { rect }
import ../legacy { Legacy }
import ../main { expect_output, expect_refusal, on_a_machine }

// The table, and the blank line below it, of a sweep whose only faults are these old ones.
fn fault_table(layouts: Int, uneven: Int = 0, missing: Int = 0) -> Text {
  """
    {"layouts, of {layouts}, with".pad_end(20)}  old  new
    uneven loads          {"{uneven}".pad_start(3)}    0
    missing border cells  {"{missing}".pad_start(3)}    0
    stray border cells      0    0
    unmatched messages      0    0
    wrong owners            0    0

    """
}

test "sweep lists and counts the old module's faults" with scenarios {
  expect_output(
    "sweep --columns 3 --rows 3,7,8 --across 1 --down 4 -b 1:2 --list",
    """
      3x7 1x4 --border 1: old has uneven loads (+128.6%); new has no faults
      3x7 1x4 --border 2: old has uneven loads (+128.6%), missing border cells (28); new has no faults
      layouts, of 4, with   old  new
      uneven loads            2    0
      missing border cells    1    0
      stray border cells      0    0
      unmatched messages      0    0
      wrong owners            0    0

      Skipped for having too many patches: 2
      Layouts that divide evenly: 2, of which 0 changed needlessly
      Most uneven old load: +128.6%, in 3x7 1x4 --border 1
      Most cells missing from old borders: 28, in 3x7 1x4 --border 2
      Heaviest new load: +14.3%, in 3x7 1x4 --border 1
      The new formulas pass.
      """,
  )
}

test "sweep steps through a range, and takes a repeated number once" with scenarios {
  expect_output(
    "sweep --columns 12 --rows 7:14:3,10 --across 2 --down 4 --border 0:2:2 --list",
    """
      12x7 2x4 --border 0: old has uneven loads (+128.6%); new has no faults
      12x7 2x4 --border 2: old has uneven loads (+128.6%), missing border cells (80); new has no faults
      12x10 2x4 --border 0: old has uneven loads (+60.0%); new has no faults
      12x10 2x4 --border 2: old has uneven loads (+60.0%); new has no faults
      {fault_table(layouts: 6, uneven: 4, missing: 1)}
      Layouts that divide evenly: 0, of which 0 changed needlessly
      Most uneven old load: +128.6%, in 12x7 2x4 --border 0
      Most cells missing from old borders: 80, in 12x7 2x4 --border 2
      Heaviest new load: +23.1%, in 12x13 2x4 --border 0
      The new formulas pass.
      """,
  )
}

// Every one of these layouts has uneven old loads, so each is listed.
test "a sweep takes every layout once: by columns, rows, across, down, then border" with scenarios {
  var expected = List<Text>()
  for grid in ["23x11", "23x19", "14x11", "14x19"] {
    for patches in ["4x3", "4x2", "3x3", "3x2"] {
      for border in [2, 0] { expected.push("{grid} {patches} --border {border}") }
    }
  }

  on_a_machine(() => {
    result =
      run_command("sweep --columns 23,14,23 --rows 11,19 --across 4,3 --down 3,2 -b 2,0 --list")
    listed = result.stdout.lines().filter(line => line.contains(": old has"))
    expect listed.map(line => "{line.cut(':').0}") == expected
    expect result.stdout.contains("layouts, of 32, with")
  })
}

// Few numbers, so that lists often repeat one, and layouts are often skipped or divide evenly.
type Number = Int where 1 <= it <= 6
type Numbers = List<Number> where 1 <= it.size <= 3

fn written(numbers: [Number]) -> Text { numbers.map(number => "{number}").join(",") }

test "a sweep's totals are those of every combination of its lists" (
  columns: Numbers,
  rows: Numbers,
  across: Numbers,
  down: Numbers,
  borders: Numbers,
) with scenarios {
  var compared = 0, skipped = 0, even = 0
  copies = Set.of(borders).size
  for width in Set.of(columns) {
    for height in Set.of(rows) {
      for x in Set.of(across) {
        for y in Set.of(down) {
          if x <= width and y <= height { compared += copies } else { skipped += copies }
          if width % x == 0 and height % y == 0 { even += copies }
        }
      }
    }
  }

  arguments = "sweep --columns {written(columns)} --rows {written(rows)} "
    + "--across {written(across)} --down {written(down)} --border {written(borders)}"
  if compared == 0 {
    return expect_refusal(arguments, "every layout has too many patches")
  }

  on_a_machine(() => {
    report = run_command(arguments).stdout
    expect report.starts_with("layouts, of {compared}, with")
    expect report.contains("Skipped for having too many patches: {skipped}\n") == (skipped > 0)
    expect report.contains("Layouts that divide evenly: {even}, of which 0 changed needlessly\n")
  })
}

test "one failing layout fails a sweep, and is named without --list" with scenarios {
  on_a_machine(() => {
    Legacy.patch.answer_next(rect(0, 3, 0, 2))
    result = run_command("sweep --columns 4,6 --rows 2 --across 2 --down 1 -b 0")
    expect result.exit_code == 1
    expect result.stdout.lines()[0]
      == "4x2 2x1 --border 0: old has wrong owners; new has no faults; changed needlessly"
    expect result.stdout.ends_with("2, of which 1 changed needlessly\nThe new formulas FAIL.\n")
  })
}

// Both 96x73 and 144x73 have an old patch with exactly 100/73 of an even share.
test "of the default grids whose loads tie, the first is named" with scenarios {
  expect_output(
    "sweep --across 12 --down 10",
    """
      {fault_table(layouts: 36, uneven: 12)}
      Layouts that divide evenly: 12, of which 0 changed needlessly
      Most uneven old load: +37.0%, in 96x73 12x10 --border 1
      Heaviest new load: +11.1%, in 96x72 12x10 --border 1
      The new formulas pass.
      """,
  )
}

test "of loads that tie with more columns, the first is named" with scenarios {
  expect_output(
    "sweep --columns 8,12 --rows 17 --across 1 --down 5 --border 1 --list",
    """
      8x17 1x5 --border 1: old has uneven loads (+47.1%); new has no faults
      12x17 1x5 --border 1: old has uneven loads (+47.1%); new has no faults
      {fault_table(layouts: 2, uneven: 2)}
      Layouts that divide evenly: 0, of which 0 changed needlessly
      Most uneven old load: +47.1%, in 8x17 1x5 --border 1
      Heaviest new load: +17.6%, in 8x17 1x5 --border 1
      The new formulas pass.
      """,
  )
}

test "of loads that tie with more rows, the first is named" with scenarios {
  expect_output(
    "sweep --columns 5 --rows 8,14 --across 3 --down 1 --border 1",
    """
      {fault_table(layouts: 2, uneven: 2)}
      Layouts that divide evenly: 0, of which 0 changed needlessly
      Most uneven old load: +80.0%, in 5x8 3x1 --border 1
      Heaviest new load: +20.0%, in 5x8 3x1 --border 1
      The new formulas pass.
      """,
  )
}

test "the first of a tie is the first grid as written, and not the smallest" with scenarios {
  expect_output(
    "sweep --columns 12,8 --rows 17 --across 1 --down 5 --border 1",
    """
      {fault_table(layouts: 2, uneven: 2)}
      Layouts that divide evenly: 0, of which 0 changed needlessly
      Most uneven old load: +47.1%, in 12x17 1x5 --border 1
      Heaviest new load: +17.6%, in 12x17 1x5 --border 1
      The new formulas pass.
      """,
  )
}

test "the first of a tie has the first patches as written, and not the fewest" with scenarios {
  expect_output(
    "sweep --columns 12 --rows 17 --across 3,1 --down 6 --border 3 --list",
    """
      12x17 3x6 --border 3: old has uneven loads (+147.1%), missing border cells (240); new has no faults
      12x17 1x6 --border 3: old has uneven loads (+147.1%), missing border cells (144); new has no faults
      {fault_table(layouts: 2, uneven: 2, missing: 2)}
      Layouts that divide evenly: 0, of which 0 changed needlessly
      Most uneven old load: +147.1%, in 12x17 3x6 --border 3
      Most cells missing from old borders: 240, in 12x17 3x6 --border 3
      Heaviest new load: +5.9%, in 12x17 3x6 --border 3
      The new formulas pass.
      """,
  )
}

// The old load of 360x304 is a little greater, though both print as +5.9%.
test "loads that only print alike don't tie" with scenarios {
  expect_output(
    "sweep --columns 360 --rows 205,304 --across 8 --down 7 --border 1 --list",
    """
      360x205 8x7 --border 1: old has uneven loads (+5.9%); new has no faults
      360x304 8x7 --border 1: old has uneven loads (+5.9%); new has no faults
      {fault_table(layouts: 2, uneven: 2)}
      Layouts that divide evenly: 0, of which 0 changed needlessly
      Most uneven old load: +5.9%, in 360x304 8x7 --border 1
      Heaviest new load: +2.4%, in 360x205 8x7 --border 1
      The new formulas pass.
      """,
  )
}

test "of layouts that miss as many cells, the first is named" with scenarios {
  expect_output(
    "sweep --columns 6 --rows 9,8 --across 1 --down 4 --border 3 --list",
    """
      6x9 1x4 --border 3: old has missing border cells (48); new has no faults
      6x8 1x4 --border 3: old has missing border cells (48); new has no faults
      {fault_table(layouts: 2, missing: 2)}
      Layouts that divide evenly: 1, of which 0 changed needlessly
      Most cells missing from old borders: 48, in 6x9 1x4 --border 3
      Heaviest new load: +33.3%, in 6x9 1x4 --border 3
      The new formulas pass.
      """,
  )
}

// One band of patches has 2 rows, and the other 179 have 1.
test "a sweep names a heavy new load, though it isn't called uneven" with scenarios {
  expect_output(
    "sweep --columns 360 --rows 181 --across 8 --down 180 --border 1 --list",
    """
      {fault_table(layouts: 1)}
      Layouts that divide evenly: 0, of which 0 changed needlessly
      Heaviest new load: +98.9%, in 360x181 8x180 --border 1
      The new formulas pass.
      """,
  )
}

test "the heaviest new load needn't be where the old one is" with scenarios {
  expect_output(
    "sweep --columns 12,8 --rows 17 --across 1 --down 6,4,20 --border 3,1",
    """
      {fault_table(layouts: 8, uneven: 4, missing: 2)}
      Skipped for having too many patches: 4
      Layouts that divide evenly: 0, of which 0 changed needlessly
      Most uneven old load: +147.1%, in 12x17 1x6 --border 3
      Most cells missing from old borders: 144, in 12x17 1x6 --border 3
      Heaviest new load: +17.6%, in 12x17 1x4 --border 3
      The new formulas pass.
      """,
  )
}

test "a sweep names no new load if all that it compares divide evenly" with scenarios {
  expect_output(
    "sweep --columns 12 --rows 6 --across 3 --down 2,7 --border 1",
    """
      {fault_table(layouts: 1)}
      Skipped for having too many patches: 1
      Layouts that divide evenly: 1, of which 0 changed needlessly
      The new formulas pass.
      """,
  )
}

test "sweep refuses a list that's malformed, or that leaves it nothing to compare" with scenarios {
  (arguments, message) = each(
    ("sweep --rows 0:3", "--rows: must be at least 1"),
    ("sweep --rows 3:1", "rising ranges"),
    ("sweep --rows 1", "every layout has too many patches"),
  )

  expect_refusal(arguments, message)
}
