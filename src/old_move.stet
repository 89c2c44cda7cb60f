// A move whose data was cut by the C module.
//
// The module's boundaries are read into Cuts, which can't lose or double a cell. Each patch that
// matters then has to be just what those Cuts say.
import ./axis { Axis }
import ./block { Block }
import ./cuts { Cuts, Pin }
import ./formulas { Formulas, Old }
import ./geometry { Rect, Span, fits }
import ./layout { Layout, Width, max_distance }
import ./move { Move }
import ./split

fn unusable() -> never {
  panic("the C module's patches line up, and hold each cell exactly once")
}

// Visits the patches that matter to the whole move, or to one rank's pieces.
fn for_each_that_matters(
  from: Layout,
  to: Layout,
  only: Int?,
  senders_to: fn(Int) -> Block,
  visit: fn(Int, Int),
) {
  whole = Block.between((0, 0), (from.across - 1, from.down - 1))
  rank = only else return for_each_around(from, whole, visit)

  if from.has_rank(rank) {
    own = (rank % from.across, rank / from.across)
    for_each_around(from, Block.between(own, own), visit)
  }

  if to.has_rank(rank) { for_each_around(from, senders_to(rank), visit) }
}

// Each patch of a block once, and its neighbors too, since one of them could claim the same cells.
fn for_each_around(from: Layout, block: Block, visit: fn(Int, Int)) {
  proved require can_grow(block.across), can_grow(block.down)

  Block { across, down } = block
  runs = Span { start: across.start - 1, end: across.end + 1 }.on_ring(from.across)
  for y in max(down.start - 1, 0)..min(down.end + 1, from.down) {
    for run in runs {
      for x in run.start..run.end { visit(x, y) }
    }
  }
}

// Whether a span can take in one more index at each end, and still be measured in Ints.
spec fn can_grow(span: Span) -> Bool {
  fits(span.start - 1) and fits(span.end + 1) and fits(span.end - span.start + 2)
}

// The indexes of the patch that the module's lookup names for a position.
fn look_up(from: Layout, column: Int, row: Int) -> (Int, Int) {
  require 0 <= row < from.rows
  proved require -max_distance <= column <= max_distance

  on_grid = column.floor_mod(from.columns)
  rank = Old {}.owners(from, Span { start: on_grid, end: on_grid + 1 }, row)[0]
  if not from.has_rank(rank) { panic("the C module's lookup names a rank") }
  (rank % from.across + column.floor_div(from.columns) * from.across, rank / from.across)
}

fn senders_by_lookup(from: Layout, to: Layout, receiver: Int) -> Block {
  require from.rows == to.rows, to.has_rank(receiver)

  Rect { columns, rows } = split.patch(to, receiver).grown(to.border)
  Block.between(
    look_up(from, columns.start, max(rows.start, 0)),
    look_up(from, columns.end - 1, min(rows.end, to.rows) - 1),
  )
}

// Pins both edges of each of these patches.
fn read_cuts(axis: Axis, patches: Set<Width>, start_of: fn(Int) -> Int) -> Cuts {
  claim result.cells == axis.cells and result.patches == axis.patches

  var edges = patches.keys().flat_map(index => [Int(index), index + 1])
  edges.sort()
  edges.dedup()

  var pins = List<Pin>()
  for index in edges {
    if not (0 < index < axis.patches) { continue }
    pins.push(Pin { index, position: Width.of(start_of(index)) else unusable() })
  }

  Cuts.pinned(axis, pins) else unusable()
}

// With `only`, the answer is good for just that rank's pieces.
pub fn read(from: Layout, to: Layout, only: Int?) -> Move {
  require from.columns == to.columns, from.rows == to.rows

  claim result.to == to
  claim result.longitude.patches == from.across and result.latitude.patches == from.down

  var across = Set<Width>(), down = Set<Width>()
  for_each_that_matters(
    from,
    to,
    only,
    rank => senders_by_lookup(from, to, rank),
    (x, y) => {
      across.add(x)
      down.add(y)
    },
  )

  move = Move {
    longitude: read_cuts(split.longitude(from), across, x => Old {}.patch(from, x).columns.start),
    latitude: read_cuts(
      split.latitude(from),
      down,
      y => Old {}.patch(from, y * from.across).rows.start,
    ),
    to,
  }

  // The lookup only said where to read. The pieces come from the patches that the Cuts name.
  for_each_that_matters(
    from,
    to,
    only,
    rank => move.senders_to(rank),
    (x, y) => {
      rank = y * from.across + x
      if Old {}.patch(from, rank) != move.source(rank) { unusable() }
    },
  )

  move
}
