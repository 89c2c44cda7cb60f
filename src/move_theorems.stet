// What a model can rely on in any move. move.stet proves that it finds just the pieces that
// move_spec.stet describes, and these show what follows from that.
part of move

// **Whole patches.** Each position in a new patch and its border is filled by exactly one piece,
// which brings the right cell from the one rank that had it. No piece writes anywhere else.
pub proof fn Move.fills_each_position_once(self, rank: Int, column: Int, row: Int) {
  require @to.has_rank(rank)
  require fits(column), fits(row)

  claim @is_in_patch_or_border(rank, column, row)
    == any piece: Transfer { @writes(piece, rank, column, row) }
  claim every a: Transfer, b: Transfer {
    if @writes(a, rank, column, row) and @writes(b, rank, column, row) { a == b }
  }

  claim every piece: Transfer {
    if @writes(piece, rank, column, row) {
      piece.laps == column.floor_div(@to.columns) and every sender in 0..@sender_count() {
        @source(sender).has(column.floor_mod(@to.columns), row) == (sender == piece.sender)
      }
    }
  }

  prove every piece: Transfer {
    if @writes(piece, rank, column, row) {
      piece.laps == column.floor_div(@to.columns)
        and @source(piece.sender).has(column.floor_mod(@to.columns), row)
        and @is_in_patch_or_border(rank, column, row)
    }
  }

  if @is_in_patch_or_border(rank, column, row) {
    spec sender = @holder(column.floor_mod(@to.columns), row)
    @has_one_holder(column.floor_mod(@to.columns), row)
    spec piece = @piece(sender, rank, column.floor_div(@to.columns))
    prove @is_in_reach(sender, rank, piece.laps)
    prove @writes(piece, rank, column, row)
  }
}

// **Whole patches, in place.** A piece that fills a position is left out exactly when that position
// is already right, however the model finds its cells. Without `is_in_place`, none is.
pub proof fn Move.leaves_out_just_what_is_there(self, piece: Transfer, column: Int, row: Int) {
  require fits(column), fits(row)
  require @to.has_rank(piece.receiver), @writes(piece, piece.receiver, column, row)

  claim @is_in_plan_for(piece, none)
    == not (@is_in_place and @is_already_right(piece.receiver, column, row))

  @fills_each_position_once(piece.receiver, column, row)
}

// **What travels is kept.** A move in place lists the same traveling pieces, in the same order.
pub proof fn Move.keeps_what_travels(self, a: Transfer, b: Transfer, only: Int?) {
  spec in_place = Move { ..self, is_in_place: true }
  spec whole = Move { ..self, is_in_place: false }

  claim if a.sender != a.receiver {
    in_place.is_in_plan_for(a, only) == whole.is_in_plan_for(a, only)
  }

  claim in_place.is_listed_before(a, b) == whole.is_listed_before(a, b)
}

// **No tags.** Both ranks are told of a piece between them, or neither is. And since each rank's
// pieces come in the order of `is_listed_before`, two of them can't come one way round and also the
// other.
pub proof fn Move.needs_no_tags(self, a: Transfer, b: Transfer) {
  claim @is_in_plan_for(a, a.sender) == @is_in_plan_for(a, a.receiver)
  claim not (@is_listed_before(a, b) and @is_listed_before(b, a))
}

// **Same patches.** If the patches don't change, the pieces are each patch itself and the messages
// of its border. In place, they're just those messages.
pub proof fn Move.same_patches_give_a_border_exchange(self, rank: Int) {
  require @starts_from(@to), @to.has_rank(rank)

  spec own = Transfer { sender: rank, receiver: rank, cells: split.patch(@to, rank), laps: 0 }

  claim every piece: Transfer {
    (@must_copy(piece) and piece.receiver == rank)
      == ((piece == own and not @is_in_place) or borders.receives(@to, rank).has(piece))
  }
}
