// The facility's C module, which is in legacy/. legacy.c answers the port by calling it.
import ./geometry { Rect, Span }
import ./layout { Layout }
import ./transfer { Transfer }

pub port Legacy {
  patch(layout: Layout, rank: Int) readonly -> Rect
    require layout.has_rank(rank)

  // The owner of each cell in part of a row. A call for each cell would take far longer.
  owners(layout: Layout, columns: Span, row: Int) readonly -> List<Int>
    require 0 <= columns.start <= columns.end <= layout.columns and 0 <= row < layout.rows

  sends(layout: Layout, rank: Int) readonly -> List<Transfer>
    require layout.has_rank(rank)

  receives(layout: Layout, rank: Int) readonly -> List<Transfer>
    require layout.has_rank(rank)
}
