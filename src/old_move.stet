// A move whose data was cut by the C module.
//
// The module's boundaries are read into Cuts, which can't lose or double a cell. Each patch that
// matters then has to be just what those Cuts say.
import ./axis { Axis }
import ./cuts { Cuts, Pin }
import ./formulas { Formulas, Old }
import ./geometry { Rect, Span }
import ./layout { Layout, Width }
import ./move { Move }
import ./split

fn unusable() -> never {
  panic("the C module's patches line up, and hold each cell exactly once")
}

// The patches in these columns and rows of patches.
data Block { across: List<Int>, down: List<Int> }

// Takes in the neighbors too, since one of them could claim the same cells.
fn Block.around(from: Layout, indexes: Rect) -> Block {
  across = Span { start: indexes.columns.start - 1, end: indexes.columns.end + 1 }
  down = Span { start: max(indexes.rows.start - 1, 0), end: min(indexes.rows.end + 1, from.down) }
  Block { across: across.on_ring(from.across).flat_map(run => numbers(run)), down: numbers(down) }
}

fn numbers(span: Span) -> List<Int> { List.filled_by(span.size(), at => span.start + at) }

// The patches that matter to the whole move, or to one rank's pieces.
fn blocks(from: Layout, to: Layout, only: Int?, senders_to: fn(Int) -> Rect) -> List<Block> {
  rank = only else return [Block.around(from, indexes((0, 0), (from.across - 1, from.down - 1)))]

  var found = List<Block>()
  if from.has_rank(rank) {
    own = (rank % from.across, rank / from.across)
    found.push(Block.around(from, indexes(own, own)))
  }

  if to.has_rank(rank) { found.push(Block.around(from, senders_to(rank))) }
  found
}

fn indexes(first: (Int, Int), last: (Int, Int)) -> Rect {
  Rect {
    columns: Span { start: first.0, end: last.0 + 1 },
    rows: Span { start: first.1, end: last.1 + 1 },
  }
}

// Where a cell's old owner is in an endless row of patches, and which row that is.
fn look_up(from: Layout, column: Int, row: Int) -> (Int, Int) {
  require 0 <= row < from.rows

  on_grid = column.floor_mod(from.columns)
  rank = Old {}.owners(from, Span { start: on_grid, end: on_grid + 1 }, row)[0]
  if not from.has_rank(rank) { panic("the C module's lookup names a rank") }
  (rank % from.across + column.floor_div(from.columns) * from.across, rank / from.across)
}

fn old_senders(from: Layout, to: Layout, receiver: Int) -> Rect {
  require from.rows == to.rows, to.has_rank(receiver)

  Rect { columns, rows } = split.patch(to, receiver).grown(to.border)
  indexes(
    look_up(from, columns.start, max(rows.start, 0)),
    look_up(from, columns.end - 1, min(rows.end, to.rows) - 1),
  )
}

// Pins both edges of each of these patches.
fn read_cuts(axis: Axis, patches: [Int], start_of: fn(Int) -> Int) -> Cuts {
  var edges = patches.flat_map(index => [index, index + 1])
  edges.sort()
  edges.dedup()

  var pins = List<Pin>()
  for index in edges {
    if not (0 < index < axis.patches) { continue }
    pins.push(Pin { index, position: Width.of(start_of(index)) else unusable() })
  }

  Cuts.pinned(axis, pins) else unusable()
}

fn confirm(from: Layout, move: Move, block: Block) {
  for y in block.down {
    for x in block.across {
      rank = y * from.across + x
      if Old {}.patch(from, rank) != move.source(rank) { unusable() }
    }
  }
}

// With `only`, the answer is good for just that rank's pieces.
pub fn read(from: Layout, to: Layout, only: Int?) -> Move {
  require from.columns == to.columns, from.rows == to.rows

  wanted = blocks(from, to, only, rank => old_senders(from, to, rank))
  across = wanted.flat_map(block => block.across)
  down = wanted.flat_map(block => block.down)
  move = Move {
    longitude: read_cuts(split.longitude(from), across, x => Old {}.patch(from, x).columns.start),
    latitude: read_cuts(
      split.latitude(from),
      down,
      y => Old {}.patch(from, y * from.across).rows.start,
    ),
    to,
  }

  // The lookup only said where to read. The pieces come from the patches that the Cuts name.
  for block in blocks(from, to, only, rank => move.senders_to(rank)) { confirm(from, move, block) }
  move
}
