import ./geometry { Rect }
import ./layout { Layout }

// One message of a border exchange. Its sender and its receiver list the same value.
pub data Transfer {
  from: Int,
  to: Int,
  cells: Rect,  // part of the sender's patch

  // A border goes on past the grid's edge, so the one west of column 0 is at column -1. The
  // receiver puts the cells this many trips around the globe east of where they are on the grid.
  laps: Int,
}

// Whether the receiver puts one of the message's cells at this position.
pub spec fn fills(layout: Layout, transfer: Transfer, column: Int, row: Int) -> Bool {
  cells = transfer.cells
  cells.columns.start <= column - transfer.laps * layout.columns < cells.columns.end
    and cells.rows.start <= row < cells.rows.end
}

// Where the receiver puts the cells.
pub fn Transfer.destination(self, layout: Layout) -> Rect {
  claim every column: Int, row: Int { result.has(column, row) == fills(layout, self, column, row) }

  @cells.moved_east(@laps * layout.columns)
}
