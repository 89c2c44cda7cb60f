// Why a move's loops come to each piece once, and in order.
part of move

// Where a sender is in an endless row of patches, and which row that is.
spec fn Move.x(self, sender: Int, laps: Int) -> Int {
  sender % @longitude.patches + laps * @longitude.patches
}

spec fn Move.y(self, sender: Int) -> Int { sender / @longitude.patches }

spec fn Move.has_sender_before(self, piece: Transfer, x: Int, y: Int) -> Bool {
  @y(piece.sender) < y or (@y(piece.sender) == y and @x(piece.sender, piece.laps) < x)
}

proof fn Move.lies_at_its_indexes(self, sender: Int, laps: Int) {
  require @has_sender(sender)

  spec cells = @source(sender)

  claim cells.columns.start + laps * @to.columns == @longitude.boundary(@x(sender, laps))
  claim cells.columns.end + laps * @to.columns == @longitude.boundary(@x(sender, laps) + 1)
  claim cells.rows.start == @latitude.boundary(@y(sender))
  claim cells.rows.end == @latitude.boundary(@y(sender) + 1)
  claim 0 <= @y(sender) < @latitude.patches

  @longitude.repeats_each_lap(sender % @longitude.patches, laps)
  @longitude.repeats_each_lap(sender % @longitude.patches + 1, laps)
}

proof fn Move.is_the_only_sender_at(self, x: Int, y: Int, sender: Int, laps: Int) {
  require 0 <= y < @latitude.patches
  require sender == y * @longitude.patches + x.floor_mod(@longitude.patches)
  require laps == x.floor_div(@longitude.patches)

  claim 0 <= sender < @sender_count() and @x(sender, laps) == x and @y(sender) == y
  claim every piece: Transfer {
    if @has_sender(piece.sender) and @x(piece.sender, piece.laps) == x and @y(piece.sender) == y {
      piece.sender == sender and piece.laps == laps
    }
  }
}

proof fn Move.senders_give_the_order(self, a: Transfer, b: Transfer) {
  require @is_piece(a), @is_piece(b), a.receiver == b.receiver
  require @has_sender_before(a, @x(b.sender, b.laps), @y(b.sender))

  claim @is_listed_before(a, b)

  @lies_at_its_indexes(a.sender, a.laps)
  @lies_at_its_indexes(b.sender, b.laps)
  @latitude.rises(@y(a.sender) + 1, @y(b.sender))
  @longitude.rises(@x(a.sender, a.laps) + 1, @x(b.sender, b.laps))
}

// Whether a block has just the new patches that a sender reaches. Sending cells some laps to the
// east is reaching a patch that many laps to the west.
spec fn Move.has_the_receivers(self, block: Block, sender: Int) -> Bool {
  every receiver in 0..@to.patch_count() {
    every laps: Int {
      @is_in_reach(sender, receiver, laps)
        == block.has(receiver % @to.across - laps * @to.across, receiver / @to.across)
    }
  }
}

proof fn receiver_lies_at_its_indexes(to: Layout, rank: Int, laps: Int) {
  require to.has_rank(rank)

  spec cells = split.patch(to, rank)
  spec x = rank % to.across - laps * to.across

  claim cells.columns.start - laps * to.columns == split.longitude(to).boundary(x)
  claim cells.columns.end - laps * to.columns == split.longitude(to).boundary(x + 1)
  claim cells.rows.start == split.latitude(to).boundary(rank / to.across)
  claim cells.rows.end == split.latitude(to).boundary(rank / to.across + 1)
  claim 0 <= rank / to.across < to.down

  split.longitude(to).repeats_each_lap(rank % to.across, -laps)
  split.longitude(to).repeats_each_lap(rank % to.across + 1, -laps)
}

// The rank that has a cell before the move.
spec fn Move.holder(self, column: Int, row: Int) -> Int {
  if not (0 <= column < @to.columns and 0 <= row < @to.rows) { return 0 }

  x = @longitude.owners(Span { start: column, end: column + 1 }).start
  y = @latitude.owners(Span { start: row, end: row + 1 }).start
  y * @longitude.patches + x
}

proof fn Move.has_one_holder(self, column: Int, row: Int) {
  require 0 <= column < @to.columns, 0 <= row < @to.rows

  claim 0 <= @holder(column, row) < @sender_count()
  claim every sender in 0..@sender_count() {
    @source(sender).has(column, row) == (sender == @holder(column, row))
  }

  spec x = @longitude.owners(Span { start: column, end: column + 1 }).start
  spec y = @latitude.owners(Span { start: row, end: row + 1 }).start
  is_the_only_index(@longitude, column, x)
  is_the_only_index(@latitude, row, y)

  // Only the holder is at both of those indexes.
  @is_the_only_sender_at(x, y, @holder(column, row), 0)

  // A sender has the cell just if it's at both of them.
  prove every sender in 0..@sender_count() {
    @source(sender).has(column, row) == (@x(sender, 0) == x and @y(sender) == y)
  } by {
    // Its edges are the boundaries at its own indexes.
    @lies_at_its_indexes(sender, 0)
  }
}

proof fn is_the_only_index(cuts: Cuts, position: Int, index: Int) {
  require 0 <= position < cuts.cells, cuts.boundary(index) <= position < cuts.boundary(index + 1)

  claim 0 <= index < cuts.patches
  claim every other in 0..cuts.patches {
    (cuts.boundary(other) <= position < cuts.boundary(other + 1)) == (other == index)
  } by {
    cuts.rises(other + 1, index)
    cuts.rises(index + 1, other)
  }

  cuts.spans_the_grid()
  cuts.rises(index + 1, 0)
  cuts.rises(cuts.patches, index)
}
