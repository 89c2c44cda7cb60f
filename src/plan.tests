import ./geometry { Rect }
import ./old_move
import ./plain_move { SmallMove }

// How a model finds a cell in a rank's array.
type Indexing = by_place | by_offsets

fn Indexing.index(self, patch: Rect, column: Int, row: Int) -> (Int, Int) {
  match self {
    :by_place => (column, row)
    :by_offsets => (column - patch.columns.start, row - patch.rows.start)
  }
}

// A patch's cells, row by row, as a model would hold them. Each holds its own place on the grid.
fn Indexing.array_of(self, patch: Rect, border: Int = 0) -> Map<(Int, Int), (Int, Int)> {
  var array = Map<(Int, Int), (Int, Int)>()
  for row in patch.rows.start - border..patch.rows.end + border {
    for column in patch.columns.start - border..patch.columns.end + border {
      array[@index(patch, column, row)] = (column, row)
    }
  }

  array
}

test "a model that follows the table fills each patch and border once, and no more" (
  small: SmallMove,
  indexing: Indexing,
  uses_old: Bool,
  is_in_place: Bool,
) {
  (from, to) = (small.from(), small.to())
  whole = if uses_old { old_move.read(from, to, none) } else { Move(from, to) }
  move = Move { ..whole, is_in_place }
  before = List.filled_by(from.patch_count(), rank => indexing.array_of(move.source(rank)))

  // The model reads all its pieces before it writes any.
  var written = Map<(Int, (Int, Int)), (Int, Int)>()
  move.for_each(none, piece => {
    numbers = table_line(move, piece).split(',').map(field => field.to_int() else panic("an Int"))
    [sender, receiver, laps, column, row, width, height, from_x, from_y, to_x, to_y] =
      numbers else panic("a line has 11 fields")
    (source, target) = match indexing {
      :by_place => ((column, row), (column + laps * to.columns, row))
      :by_offsets => ((from_x, from_y), (to_x, to_y))
    }

    expect before[sender].get(source) == (column, row)
    for y in 0..height {
      for x in 0..width {
        position = (receiver, (target.0 + x, target.1 + y))
        expect not written.has(position)
        written[position] =
          before[sender].get((source.0 + x, source.1 + y)) else panic("the sender has the cell")
      }
    }
  })

  for rank in 0..to.patch_count() {
    for index, (column, row) in indexing.array_of(split.patch(to, rank), to.border) {
      if not (0 <= row < to.rows) { continue }

      // In place, whatever isn't written stays as it was in the rank's one array.
      left = if is_in_place and from.has_rank(rank) { before[rank].get(index) } else { none }
      expect (written.swap_remove((rank, index)) else left) == (column.floor_mod(to.columns), row)
    }
  }

  expect written.is_empty()
}
