import ./geometry { Rect }
import ./layout { Layout, max_distance }

// One message of a border exchange. Its sender and its receiver list the same value.
pub data Transfer {
  sender: Int,
  receiver: Int,
  cells: Rect,  // part of the sender's patch

  // A border goes on past the grid's edge, so the one west of column 0 is at column -1. The
  // receiver puts the cells this many trips around the globe east of where they are on the grid.
  laps: Int,
}

// Whether the receiver puts one of the message's cells at this position.
pub spec fn fills(layout: Layout, transfer: Transfer, column: Int, row: Int) -> Bool {
  cells = transfer.cells
  cells.columns.start <= column - transfer.laps * layout.columns < cells.columns.end
    and cells.rows.start <= row < cells.rows.end
}

// Where the receiver puts the cells.
pub fn Transfer.destination(self, layout: Layout) -> Rect {
  proved require @is_in_range()

  claim every column: Int, row: Int { result.has(column, row) == fills(layout, self, column, row) }

  @cells.moved_east(@laps * layout.columns)
}

// Near enough to the largest grid that its destination fits in an Int.
pub fn Transfer.is_in_range(self) -> Bool {
  @cells.is_in_range() and -max_distance <= @laps <= max_distance
}

// Whether a list's messages can be placed, and their cells counted, in Ints.
pub spec fn are_in_range(messages: [Transfer]) -> Bool {
  (every message in messages { message.is_in_range() })
    and messages.sum(message => message.cells.cell_count()) <= Int.max_value()
}
