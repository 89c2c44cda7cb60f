import ./helpers { Small, rect }
import ./legacy { Legacy }

const ten_by_eleven = Layout { columns: 10, rows: 11, across: 3, down: 4, border: 1 }

test "leftover rows are spread over the patches" {
  expect [0, 3, 6, 9].map(rank => patch(ten_by_eleven, rank).rows.size()) == [2, 3, 3, 3]
  expect patch(ten_by_eleven, 11) == rect(6, 10, 8, 11)
}

test "the lookup wraps around in longitude" {
  expect [-11, -1, 0, 9, 10, 13].map(column => owner(ten_by_eleven, column, 2))
    == [5, 5, 3, 5, 3, 4]
  expect owner(ten_by_eleven, Int.min_value(), 0) == 0
}

test "a direction that divides evenly has the C module's boundaries, whatever the other does" (
  small: Small,
) {
  any_grid = small.layout()
  even_columns = Layout { ..any_grid, columns: small.columns * any_grid.across }
  even_rows = Layout { ..any_grid, rows: small.rows * any_grid.down }
  for rank in 0..any_grid.patch_count() {
    expect patch(even_columns, rank).columns == Legacy.patch(even_columns, rank).columns
    expect patch(even_rows, rank).rows == Legacy.patch(even_rows, rank).rows
  }
}

test "a grid that divides evenly has the C module's patches and owners" (small: Small) {
  layout = Layout { ..small.even_layout(), border: 0 }
  for rank in 0..layout.patch_count() { expect patch(layout, rank) == Legacy.patch(layout, rank) }
  for row in 0..layout.rows {
    expect List.filled_by(layout.columns, column => owner(layout, column, row))
      == Legacy.owners(layout, rect(0, layout.columns, 0, 0).columns, row)
  }
}
