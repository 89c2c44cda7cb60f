// The new split of the whole grid, and its owner lookup.
import ./axis { Axis }
import ./geometry { Rect }
import ./layout { Layout }

pub fn longitude(layout: Layout) -> Axis { Axis { cells: layout.columns, patches: layout.across } }

pub fn latitude(layout: Layout) -> Axis { Axis { cells: layout.rows, patches: layout.down } }

pub fn patch(layout: Layout, rank: Int) -> Rect {
  require layout.has_rank(rank)

  claim never panics
  claim 0 <= result.columns.start < result.columns.end <= layout.columns
  claim 0 <= result.rows.start < result.rows.end <= layout.rows

  Rect {
    columns: longitude(layout).patch(rank % layout.across),
    rows: latitude(layout).patch(rank / layout.across),
  }
}

// Any column will do, since longitude wraps around.
pub fn owner(layout: Layout, column: Int, row: Int) -> Int {
  require 0 <= row < layout.rows

  // **One owner.** The cell is in the patch that's named, and in no other.
  claim never panics
  claim layout.has_rank(result)
  claim every rank in 0..layout.patch_count() {
    patch(layout, rank).has(column.floor_mod(layout.columns), row) == (rank == result)
  }

  across = longitude(layout).owner(column.floor_mod(layout.columns))
  latitude(layout).owner(row) * layout.across + across
}

// **Even loads.** No patch is more than one column wider, or one row taller, than another.
pub proof fn sizes_differ_by_one_at_most(layout: Layout, a: Int, b: Int) {
  require layout.has_rank(a), layout.has_rank(b)

  claim patch(layout, a).columns.size() <= patch(layout, b).columns.size() + 1
  claim patch(layout, a).rows.size() <= patch(layout, b).rows.size() + 1
}

// **Old boundaries.** In a direction that divides evenly, boundaries are the multiples of the
// patch size, which is the old module's formula.
pub proof fn even_grids_keep_their_boundaries(layout: Layout, rank: Int) {
  require layout.has_rank(rank)

  spec width = layout.columns / layout.across
  spec height = layout.rows / layout.down

  claim if layout.columns % layout.across == 0 {
    patch(layout, rank).columns.start == (rank % layout.across) * width
      and patch(layout, rank).columns.size() == width
  }

  claim if layout.rows % layout.down == 0 {
    patch(layout, rank).rows.start == (rank / layout.across) * height
      and patch(layout, rank).rows.size() == height
  }
}
