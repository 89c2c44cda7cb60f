// A move whose data was cut by the C module.
//
// The module's boundaries are read into Cuts, which can't lose or double a cell. Each patch that
// matters then has to be just what those Cuts say.
import ./axis { Axis }
import ./cuts { Cuts, Pin }
import ./formulas { Formulas, Old }
import ./geometry { Rect, Span }
import ./layout { Layout, Width, max_count, max_distance }
import ./move { Move }
import ./split

fn unusable() -> never {
  panic("the C module's patches line up, and hold each cell exactly once")
}

// A patch's place in an endless row of patches, which goes on for each lap, and which row that is.
type Index = Int where -4 * max_count <= it <= 4 * max_count
data Place { x: Index, y: Index }

// The patches from one corner to the other, with both.
data Block { first: Place, last: Place }

// The patches that matter to the whole move, or to one rank's pieces.
fn blocks(from: Layout, to: Layout, only: Int?, senders_to: fn(Int) -> Block) -> List<Block> {
  last = Place { x: from.across - 1, y: from.down - 1 }
  rank = only else return [Block { first: Place { x: 0, y: 0 }, last }]

  var found = List<Block>()
  if from.has_rank(rank) {
    own = Place { x: rank % from.across, y: rank / from.across }
    found.push(Block { first: own, last: own })
  }

  if to.has_rank(rank) { found.push(senders_to(rank)) }
  found
}

// Each patch of a block once, and its neighbors too, since one of them could claim the same cells.
fn for_each_around(from: Layout, block: Block, visit: fn(Int, Int)) {
  runs = Span { start: block.first.x - 1, end: block.last.x + 2 }.on_ring(from.across)
  for y in max(block.first.y - 1, 0)..min(block.last.y + 2, from.down) {
    for run in runs {
      for x in run.start..run.end { visit(x, y) }
    }
  }
}

fn look_up(from: Layout, column: Int, row: Int) -> Place {
  require 0 <= row < from.rows
  proved require -max_distance <= column <= max_distance

  on_grid = column.floor_mod(from.columns)
  rank = Old {}.owners(from, Span { start: on_grid, end: on_grid + 1 }, row)[0]
  if not from.has_rank(rank) { panic("the C module's lookup names a rank") }
  Place {
    x: rank % from.across + column.floor_div(from.columns) * from.across,
    y: rank / from.across,
  }
}

fn senders_by_lookup(from: Layout, to: Layout, receiver: Int) -> Block {
  require from.rows == to.rows, to.has_rank(receiver)

  Rect { columns, rows } = split.patch(to, receiver).grown(to.border)
  Block {
    first: look_up(from, columns.start, max(rows.start, 0)),
    last: look_up(from, columns.end - 1, min(rows.end, to.rows) - 1),
  }
}

fn senders_by_cuts(move: Move, receiver: Int) -> Block {
  require move.to.has_rank(receiver)

  Rect { columns, rows } = move.senders_to(receiver)
  Block {
    first: Place { x: columns.start, y: rows.start },
    last: Place { x: columns.end - 1, y: rows.end - 1 },
  }
}

// Pins both edges of each of these patches.
fn read_cuts(axis: Axis, patches: Set<Width>, start_of: fn(Int) -> Int) -> Cuts {
  claim result.cells == axis.cells and result.patches == axis.patches

  var edges = patches.keys().flat_map(index => [Int(index), index + 1])
  edges.sort()
  edges.dedup()

  var pins = List<Pin>()
  for index in edges {
    if not (0 < index < axis.patches) { continue }
    pins.push(Pin { index, position: Width.of(start_of(index)) else unusable() })
  }

  Cuts.pinned(axis, pins) else unusable()
}

// With `only`, the answer is good for just that rank's pieces.
pub fn read(from: Layout, to: Layout, only: Int?) -> Move {
  require from.columns == to.columns, from.rows == to.rows

  claim result.to == to
  claim result.longitude.patches == from.across and result.latitude.patches == from.down

  var across = Set<Width>(), down = Set<Width>()
  for block in blocks(from, to, only, rank => senders_by_lookup(from, to, rank)) {
    for_each_around(from, block, (x, y) => {
      across.add(x)
      down.add(y)
    })
  }

  move = Move {
    longitude: read_cuts(split.longitude(from), across, x => Old {}.patch(from, x).columns.start),
    latitude: read_cuts(
      split.latitude(from),
      down,
      y => Old {}.patch(from, y * from.across).rows.start,
    ),
    to,
  }

  // The lookup only said where to read. The pieces come from the patches that the Cuts name.
  for block in blocks(from, to, only, rank => senders_by_cuts(move, rank)) {
    for_each_around(from, block, (x, y) => {
      rank = y * from.across + x
      if Old {}.patch(from, rank) != move.source(rank) { unusable() }
    })
  }

  move
}
