import ./geometry { Rect }
import ./plain_move { SmallMove }

// A patch's cells, row by row, as a model would hold them. Each holds its own place on the grid.
fn array_of(patch: Rect) -> Map<(Int, Int), (Int, Int)> {
  var array = Map<(Int, Int), (Int, Int)>()
  for y in 0..patch.rows.size() {
    for x in 0..patch.columns.size() {
      array[(x, y)] = (patch.columns.start + x, patch.rows.start + y)
    }
  }

  array
}

test "a model that follows the table fills each patch and border once, and no more" (
  small: SmallMove,
  is_in_place: Bool,
) {
  (from, to) = (small.from(), small.to())
  move = Move { ..Move(from, to), is_in_place }
  before = List.filled_by(from.patch_count(), rank => array_of(split.patch(from, rank)))
  var after = Map<(Int, Int, Int), (Int, Int)>()

  // In place, a rank starts with those of its old cells that lie in its new patch or its border.
  if is_in_place {
    for rank in 0..min(from.patch_count(), to.patch_count()) {
      target = split.patch(to, rank)
      for _, (column, row) in before[rank] {
        if not target.grown(to.border).has(column, row) { continue }
        after[(rank, column - target.columns.start, row - target.rows.start)] = (column, row)
      }
    }
  }

  move.for_each(none, piece => {
    numbers = table_line(move, piece).split(',').map(field => field.to_int() else panic("an Int"))
    [sender, receiver, _, column, row, width, height, from_x, from_y, to_x, to_y] =
      numbers else panic("a line has 11 fields")
    expect before[sender].get((from_x, from_y)) == (column, row)
    for y in 0..height {
      for x in 0..width {
        expect not after.has((receiver, to_x + x, to_y + y))
        after[(receiver, to_x + x, to_y + y)] =
          before[sender].get((from_x + x, from_y + y)) else panic("the sender has the cell")
      }
    }
  })

  var wanted = Map<(Int, Int, Int), (Int, Int)>()
  for rank in 0..to.patch_count() {
    for (x, y), (column, row) in array_of(split.patch(to, rank).grown(to.border)) {
      if not (0 <= row < to.rows) { continue }
      wanted[(rank, x - to.border, y - to.border)] = (column.floor_mod(to.columns), row)
    }
  }

  expect after == wanted
}
