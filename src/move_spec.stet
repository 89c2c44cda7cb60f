// What the pieces of a move have to be, in the terms that the claims of move.stet and
// move_theorems.stet use. Some of these look like the code that they judge. Keep them apart from
// it, or one slip would change both.
part of move

// Whether each rank starts with the patch that the new formulas give it in this layout.
pub spec fn Move.starts_from(self, from: Layout) -> Bool {
  @sender_count() == from.patch_count()
    and every rank in 0..from.patch_count() { @source(rank) == split.patch(from, rank) }
}

// Whether any of the sender's cells, moved east by `laps`, are in the receiver's patch or border.
spec fn Move.is_in_reach(self, sender: Int, receiver: Int, laps: Int) -> Bool {
  if not @has_sender(sender) or not @to.has_rank(receiver) { return false }

  source = @source(sender)
  target = split.patch(@to, receiver)
  source.columns.start + laps * @to.columns < target.columns.end + @to.border
    and target.columns.start - @to.border < source.columns.end + laps * @to.columns
    and source.rows.start < target.rows.end + @to.border
    and target.rows.start - @to.border < source.rows.end
}

// Whether this is a piece: all that one rank's cells give to another's new patch and border on one
// lap, and not empty.
pub spec fn Move.is_piece(self, piece: Transfer) -> Bool {
  if not @has_sender(piece.sender) or not @to.has_rank(piece.receiver) { return false }

  source = @source(piece.sender)
  target = split.patch(@to, piece.receiver)
  shift = piece.laps * @to.columns
  Rect { columns, rows } = piece.cells
  columns.start == max(source.columns.start, target.columns.start - @to.border - shift)
    and columns.end == min(source.columns.end, target.columns.end + @to.border - shift)
    and rows.start == max(source.rows.start, target.rows.start - @to.border)
    and rows.end == min(source.rows.end, target.rows.end + @to.border)
    and columns.start < columns.end
    and rows.start < rows.end
}

// Whether this is a piece that a model has to copy. They all are, unless the move is in place.
pub spec fn Move.must_copy(self, piece: Transfer) -> Bool {
  @is_piece(piece)
    and (not @is_in_place
      or piece.sender != piece.receiver
      or piece.laps != 0
      or @shifts(piece.receiver))
}

// Whether the cells that a rank keeps have other offsets in its new patch.
spec fn Move.shifts(self, rank: Int) -> Bool {
  if not @has_sender(rank) or not @to.has_rank(rank) { return false }

  source = @source(rank)
  target = split.patch(@to, rank)
  source.columns.start != target.columns.start or source.rows.start != target.rows.start
}

// Whether the sender has to copy this piece to one of these receivers.
spec fn Move.must_send(self, piece: Transfer, sender: Int, receivers: Span) -> Bool {
  @must_copy(piece) and piece.sender == sender and receivers.has(piece.receiver)
}

// Whether this is a piece to copy in the whole move or, with `only`, in that rank's part of it.
pub spec fn Move.is_in_plan_for(self, piece: Transfer, only: Int?) -> Bool {
  @must_copy(piece) and (only is none or only == piece.sender or only == piece.receiver)
}

// By receiver, then first row, then the first column where they're placed.
pub spec fn Move.is_listed_before(self, a: Transfer, b: Transfer) -> Bool {
  if a.receiver != b.receiver { return a.receiver < b.receiver }
  if a.cells.rows.start != b.cells.rows.start { return a.cells.rows.start < b.cells.rows.start }
  a.cells.columns.start + a.laps * @to.columns < b.cells.columns.start + b.laps * @to.columns
}

// Whether this call has handed the piece to its visitor so far.
spec fn was_visited(piece: Transfer) -> Bool { hand_over(piece, _) returned _ }

// Nothing is listed before itself, so this also means that the piece hasn't come before.
spec fn Move.comes_next(self, piece: Transfer) -> Bool {
  every hand_over(earlier, _) returned _ { @is_listed_before(earlier, piece) }
}

// Whether a position is in a rank's new patch or its border. The column may be off the grid.
spec fn Move.is_in_patch_or_border(self, rank: Int, column: Int, row: Int) -> Bool {
  own = split.patch(@to, rank)
  0 <= row < @to.rows
    and own.columns.start - @to.border <= column < own.columns.end + @to.border
    and own.rows.start - @to.border <= row < own.rows.end + @to.border
}

// Whether this is a piece that fills this position of a rank's new patch or border.
spec fn Move.writes(self, piece: Transfer, rank: Int, column: Int, row: Int) -> Bool {
  @is_piece(piece) and piece.receiver == rank and fills(@to, piece, column, row)
}

// Whether a position of a rank's new patch or border has the right cell if nothing is written
// there, both for a model that goes by place on the grid and for one that goes by offsets.
spec fn Move.is_already_right(self, rank: Int, column: Int, row: Int) -> Bool {
  if not @has_sender(rank) or not @to.has_rank(rank) { return false }

  source = @source(rank)
  target = split.patch(@to, rank)

  // The cell that the rank's array has at this position's offsets.
  held_column = source.columns.start + (column - target.columns.start)
  held_row = source.rows.start + (row - target.rows.start)
  source.has(column, row) and held_column == column.floor_mod(@to.columns) and held_row == row
}
