// These call the real C code, and pin down what it does, faults included.
import ./helpers { even_ring }

const ten_by_eleven = Layout { columns: 10, rows: 11, across: 3, down: 4, border: 1 }

fn span(start: Int, end: Int) -> Span { Span { start, end } }

test "the last patch gets all the leftovers" {
  expect Legacy.patch(ten_by_eleven, 0) == Rect { columns: span(0, 3), rows: span(0, 2) }
  expect Legacy.patch(ten_by_eleven, 4) == Rect { columns: span(3, 6), rows: span(2, 4) }
  expect Legacy.patch(ten_by_eleven, 11) == Rect { columns: span(6, 10), rows: span(6, 11) }
}

test "the lookup gives leftover cells to the last patch" {
  expect Legacy.owners(ten_by_eleven, span(0, 10), 0) == [0, 0, 0, 1, 1, 1, 2, 2, 2, 2]
  expect Legacy.owners(ten_by_eleven, span(5, 10), 10) == [10, 11, 11, 11, 11]
}

test "the largest layout fits the module's ints" {
  billion = 1_000_000_000
  layout = Layout { columns: billion, rows: billion, across: 1, down: billion, border: billion }
  last = billion - 1
  expect Legacy.patch(layout, last) == Rect { columns: span(0, billion), rows: span(last, billion) }
  expect Legacy.owners(layout, span(last, billion), last) == [last]
  expect Legacy.receives(layout, last).map(each => each.sender)
    == [last - 1, last - 1, last - 1, last, last]
}

test "a border wraps around in longitude" {
  expect Legacy.receives(even_ring, 0) == [
    Transfer {
      sender: 2,
      receiver: 0,
      cells: Rect { columns: span(11, 12), rows: span(0, 2) },
      laps: -1,
    },
    Transfer {
      sender: 1,
      receiver: 0,
      cells: Rect { columns: span(4, 5), rows: span(0, 2) },
      laps: 0,
    },
  ]

  expect Legacy.sends(even_ring, 0) == [
    Transfer {
      sender: 0,
      receiver: 2,
      cells: Rect { columns: span(0, 1), rows: span(0, 2) },
      laps: 1,
    },
    Transfer {
      sender: 0,
      receiver: 1,
      cells: Rect { columns: span(3, 4), rows: span(0, 2) },
      laps: 0,
    },
  ]
}

test "a border stops at the poles" {
  expect Legacy.receives(ten_by_eleven, 1).map(each => each.sender) == [0, 2, 3, 4, 5]
  expect Legacy.sends(ten_by_eleven, 10).map(each => each.receiver) == [6, 7, 8, 9, 11]
}

test "a border that's wider than a patch still gets only the adjacent ones" {
  thin = Layout { columns: 10, rows: 1, across: 5, down: 1, border: 3 }
  expect Legacy.receives(thin, 2).map(each => each.cells.columns) == [span(2, 4), span(6, 8)]
}

expect Legacy.sends(Layout { ..ten_by_eleven, border: 0 }, 4).is_empty()
