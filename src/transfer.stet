import ./geometry { Rect }
import ./layout { Layout }

// One message of a border exchange. Its sender and its receiver list the same value.
pub data Transfer {
  from: Int,
  to: Int,
  cells: Rect,  // part of the sender's patch

  // A border goes on past the grid's edge, so the one west of column 0 is at column -1. The
  // receiver puts the cells this many trips around the globe east of where they are on the grid.
  laps: Int,
}

// Where the receiver puts the cells.
pub fn Transfer.destination(self, layout: Layout) -> Rect {
  @cells.moved_east(@laps * layout.columns)
}
