// These call the real C code, and pin down what it does, faults included.

const ten_by_eleven = Layout { columns: 10, rows: 11, across: 3, down: 4, border: 1 }

fn span(start: Int, end: Int) -> Span { Span { start, end } }

test "the last patch gets all the leftovers" {
  expect Legacy.patch(ten_by_eleven, 0) == Rect { columns: span(0, 3), rows: span(0, 2) }
  expect Legacy.patch(ten_by_eleven, 4) == Rect { columns: span(3, 6), rows: span(2, 4) }
  expect Legacy.patch(ten_by_eleven, 11) == Rect { columns: span(6, 10), rows: span(6, 11) }
}

test "the lookup gives leftover cells to the last patch" {
  expect Legacy.owners(ten_by_eleven, span(0, 10), 0) == [0, 0, 0, 1, 1, 1, 2, 2, 2, 2]
  expect Legacy.owners(ten_by_eleven, span(5, 10), 10) == [10, 11, 11, 11, 11]
}

test "the largest layout fits the module's ints" {
  billion = 1_000_000_000
  layout = Layout { columns: billion, rows: billion, across: 1, down: billion, border: billion }
  last = billion - 1
  expect Legacy.patch(layout, last) == Rect { columns: span(0, billion), rows: span(last, billion) }
  expect Legacy.owners(layout, span(last, billion), last) == [last]
}
