// The pieces that carry a model's data from one set of patches to another.
//
// They're visited one at a time, and never listed, since even one rank can have billions.
part proofs/move

import ./borders
import ./cuts { Cuts }
import ./geometry { Rect, Span }
import ./layout { Count, Layout, max_count }
import ./split
import ./transfer { Transfer, fills }

// The data is cut by `longitude` and `latitude`, and is wanted in the patches and borders of `to`.
// If it's in place, each rank's array stays as it is wherever no piece is written.
pub data Move { longitude: Cuts, latitude: Cuts, to: Layout, is_in_place: Bool = false }
  where longitude.cells == to.columns
    and latitude.cells == to.rows
    and longitude.patches * latitude.patches <= max_count

// A move between two splits by the new formulas.
pub fn Move.new(from: Layout, to: Layout) -> Move {
  require from.columns == to.columns, from.rows == to.rows

  claim result.to == to and result.starts_from(from)

  Move { longitude: Cuts(split.longitude(from)), latitude: Cuts(split.latitude(from)), to }
}

// Whether each rank starts with the patch that the new formulas give it in this layout.
pub spec fn Move.starts_from(self, from: Layout) -> Bool {
  @sender_count() == from.patch_count()
    and every rank in 0..from.patch_count() { @source(rank) == split.patch(from, rank) }
}

pub fn Move.sender_count(self) -> Count { @longitude.patches * @latitude.patches }

pub fn Move.has_sender(self, rank: Int) -> Bool { 0 <= rank < @sender_count() }

// The cells that a rank has before the move.
pub fn Move.source(self, sender: Int) -> Rect {
  require @has_sender(sender)

  claim 0 <= result.columns.start < result.columns.end <= @to.columns
  claim 0 <= result.rows.start < result.rows.end <= @to.rows

  Rect {
    columns: @longitude.patch(sender % @longitude.patches),
    rows: @latitude.patch(sender / @longitude.patches),
  }
}

// Whether this is a piece: all that one rank's cells give to another's new patch and border on one
// lap, and not empty.
pub spec fn Move.is_piece(self, piece: Transfer) -> Bool {
  if not @has_sender(piece.sender) or not @to.has_rank(piece.receiver) { return false }

  source = @source(piece.sender)
  target = split.patch(@to, piece.receiver)
  shift = piece.laps * @to.columns
  Rect { columns, rows } = piece.cells
  columns.start == max(source.columns.start, target.columns.start - @to.border - shift)
    and columns.end == min(source.columns.end, target.columns.end + @to.border - shift)
    and rows.start == max(source.rows.start, target.rows.start - @to.border)
    and rows.end == min(source.rows.end, target.rows.end + @to.border)
    and columns.start < columns.end
    and rows.start < rows.end
}

// Whether this is a piece, and one that's left if the move is in place.
pub spec fn Move.must_copy(self, piece: Transfer) -> Bool {
  @is_piece(piece)
    and (not @is_in_place
      or piece.sender != piece.receiver
      or piece.laps != 0
      or @shifts(piece.receiver))
}

// Whether the cells that a rank keeps have other offsets in its new patch.
spec fn Move.shifts(self, rank: Int) -> Bool {
  if not @has_sender(rank) or not @to.has_rank(rank) { return false }

  source = @source(rank)
  target = split.patch(@to, rank)
  source.columns.start != target.columns.start or source.rows.start != target.rows.start
}

// By receiver, then first row, then the first column where they're placed.
pub spec fn Move.is_listed_before(self, a: Transfer, b: Transfer) -> Bool {
  if a.receiver != b.receiver { return a.receiver < b.receiver }
  if a.cells.rows.start != b.cells.rows.start { return a.cells.rows.start < b.cells.rows.start }
  a.cells.columns.start + a.laps * @to.columns < b.cells.columns.start + b.laps * @to.columns
}

// A claim can't name the calls of a closure, so every piece is visited through this.
fn hand_over(piece: Transfer, visit: fn(Transfer)) {
  proved require piece.is_in_range()

  visit(piece)
}

spec fn was_visited(piece: Transfer) -> Bool { hand_over(piece, _) returned _ }

// Nothing is listed before itself, so this also means that the piece hasn't come before.
spec fn Move.comes_next(self, piece: Transfer) -> Bool {
  every hand_over(earlier, _) returned _ { @is_listed_before(earlier, piece) }
}

// A rank that meets itself around the globe still has to copy those cells into its border. One
// whose patch starts at another cell afterwards has to copy what it keeps to other offsets.
fn Move.leaves_out(self, piece: Transfer) -> Bool {
  require @has_sender(piece.sender), @to.has_rank(piece.receiver)

  @is_in_place
    and piece.sender == piece.receiver
    and piece.laps == 0
    and @source(piece.sender).first_cell() == split.patch(@to, piece.receiver).first_cell()
}

// A rank's new patch with its border, which may go past the poles.
fn Move.reach(self, receiver: Int) -> Rect {
  require @to.has_rank(receiver)

  split.patch(@to, receiver).grown(@to.border)
}

fn Move.piece(self, sender: Int, receiver: Int, laps: Int) -> Transfer {
  require @has_sender(sender), @to.has_rank(receiver)
  proved require -5 * max_count <= laps <= 5 * max_count

  claim result.sender == sender and result.receiver == receiver and result.laps == laps
  claim @is_piece(result) == @is_in_reach(sender, receiver, laps)

  wanted = @reach(receiver).moved_east(-laps * @to.columns)
  Transfer { sender, receiver, cells: @source(sender).overlap(wanted), laps }
}

// The indexes of the patches that a rank receives from. Those along longitude go on for each lap.
pub fn Move.senders_to(self, receiver: Int) -> Rect {
  require @to.has_rank(receiver)

  claim -4 * max_count <= result.columns.start < result.columns.end <= 4 * max_count + 1
  claim 0 <= result.rows.start <= 4 * max_count and 0 <= result.rows.end <= @latitude.patches
  claim every sender in 0..@sender_count() {
    every laps: Int {
      @is_in_reach(sender, receiver, laps)
        == (result.columns.start <= @x(sender, laps) < result.columns.end
          and result.rows.start <= @y(sender) < result.rows.end)
    }
  } by {
    @lies_at_its_indexes(sender, laps)
  }

  reach = @reach(receiver)
  Rect {
    columns: @longitude.owners(reach.columns),
    rows: @latitude.owners(reach.rows).overlap(Span { start: 0, end: @latitude.patches }),
  }
}

// In order of first row, and then of the first column where they're placed.
pub fn Move.for_each_received(self, receiver: Int, visit: fn(Transfer)) {
  require @to.has_rank(receiver)

  claim before hand_over(piece, _) {
    @must_copy(piece) and piece.receiver == receiver and @comes_next(piece)
  }

  claim every piece: Transfer {
    was_visited(piece) == (@must_copy(piece) and piece.receiver == receiver)
  }

  Rect { columns: across, rows: down } = @senders_to(receiver)
  for y in down.start..down.end {
    for x in across.start..across.end {
      // It has visited the pieces from the senders that come before (x, y).
      invariant every piece: Transfer {
        was_visited(piece)
          == (@must_copy(piece) and piece.receiver == receiver and @has_sender_before(piece, x, y))
      }

      sender = y * @longitude.patches + x.floor_mod(@longitude.patches)
      laps = x.floor_div(@longitude.patches)
      proof @is_the_only_sender_at(x, y, sender, laps)
      next = @piece(sender, receiver, laps)
      prove @is_piece(next)
      prove every piece: Transfer {
        if @is_piece(piece) and piece.receiver == receiver and @has_sender_before(piece, x, y) {
          @is_listed_before(piece, next)
        }
      } by {
        @senders_give_the_order(piece, next)
      }

      if not @leaves_out(next) { hand_over(next, visit) }
    }
  }
}

// The indexes of the new patches that a rank sends to. Reach goes both ways, so they're those that
// a border around its own cells would touch.
fn Move.receivers_from(self, sender: Int) -> Rect {
  require @has_sender(sender)

  claim -4 * max_count <= result.columns.start < result.columns.end <= 4 * max_count
  claim 0 <= result.rows.start <= 4 * max_count and result.rows.end <= @to.down
  claim every receiver in 0..@to.patch_count() {
    every laps: Int {
      @is_in_reach(sender, receiver, laps)
        == (result.columns.start <= receiver % @to.across - laps * @to.across < result.columns.end
          and result.rows.start <= receiver / @to.across < result.rows.end)
    }
  } by {
    receiver_lies_at_its_indexes(@to, receiver, laps)
  }

  near = @source(sender).grown(@to.border)
  Rect {
    columns: split.longitude(@to).owners(near.columns),
    rows: split.latitude(@to).owners(near.rows).overlap(Span { start: 0, end: @to.down }),
  }
}

// The laps on which these indexes, in an endless row of patches, pass the patch at x.
fn laps_past(indexes: Span, x: Int, across: Count) -> Span {
  proved require -4 * max_count <= indexes.start < indexes.end <= 4 * max_count, 0 <= x < across

  claim -5 * max_count <= result.start <= result.end <= 5 * max_count + 1
  claim every laps: Int {
    result.has(laps) == (indexes.start <= x - laps * across < indexes.end)
  }

  Span {
    start: (x - indexes.end).floor_div(across) + 1,
    end: (x - indexes.start).floor_div(across) + 1,
  }
}

// In order of receiver, and then of laps. Only the ranks in `receivers` get theirs.
pub fn Move.for_each_sent(self, sender: Int, receivers: Span, visit: fn(Transfer)) {
  require @has_sender(sender)

  claim before hand_over(piece, _) { @must_send(piece, sender, receivers) and @comes_next(piece) }

  claim every piece: Transfer { was_visited(piece) == @must_send(piece, sender, receivers) }

  Rect { columns: across, rows: down } = @receivers_from(sender)
  runs = across.on_ring(@to.across)

  // The loops come to every receiver.
  prove every piece: Transfer {
    if @must_send(piece, sender, receivers) {
      down.has(piece.receiver / @to.across)
        and (runs[0].has(piece.receiver % @to.across) or runs[1].has(piece.receiver % @to.across))
    }
  } by {
    prove @is_in_reach(sender, piece.receiver, piece.laps)
    prove (piece.receiver % @to.across - piece.laps * @to.across).floor_mod(@to.across)
      == piece.receiver % @to.across
  }

  for y in down.start..down.end {
    // It has visited the pieces for the rows of receivers above this one.
    invariant every piece: Transfer {
      was_visited(piece)
        == (@must_send(piece, sender, receivers) and piece.receiver / @to.across < y)
    }

    for at, run in runs {
      invariant every piece: Transfer {
        was_visited(piece)
          == (@must_send(piece, sender, receivers)
            and @has_receiver_before(
              piece,
              if at == 0 { 0 } else if at == 1 { runs[1].start } else { @to.across },
              y,
            ))
      }

      for x in run.start..run.end {
        invariant every piece: Transfer {
          was_visited(piece)
            == (@must_send(piece, sender, receivers) and @has_receiver_before(piece, x, y))
        }

        receiver = y * @to.across + x
        proof @is_the_only_receiver_at(x, y, receiver)
        if not receivers.has(receiver) { continue }

        passes = laps_past(across, x, @to.across)
        prove every laps: Int { @is_in_reach(sender, receiver, laps) == passes.has(laps) }
        for laps in passes.start..passes.end {
          invariant every piece: Transfer {
            was_visited(piece)
              == (@must_send(piece, sender, receivers)
                and (piece.receiver < receiver
                  or (piece.receiver == receiver and piece.laps < laps)))
          }

          next = @piece(sender, receiver, laps)
          if not @leaves_out(next) { hand_over(next, visit) }
        }
      }
    }
  }
}

spec fn Move.must_send(self, piece: Transfer, sender: Int, receivers: Span) -> Bool {
  @must_copy(piece) and piece.sender == sender and receivers.has(piece.receiver)
}

// Whether a piece belongs to the whole move, or to one rank's part of it.
pub spec fn Move.is_in_plan_for(self, piece: Transfer, only: Int?) -> Bool {
  @must_copy(piece) and (only is none or only == piece.sender or only == piece.receiver)
}

// Every piece in order, or just those that one rank sends or receives.
pub fn Move.for_each(self, only: Int?, visit: fn(Transfer)) {
  // **Told once, in order.** It visits every piece that it should, and no other.
  claim before hand_over(piece, _) { @is_in_plan_for(piece, only) and @comes_next(piece) }
  claim every piece: Transfer { was_visited(piece) == @is_in_plan_for(piece, only) }

  rank = only else {
    for receiver in 0..@to.patch_count() {
      invariant every piece: Transfer {
        was_visited(piece) == (@must_copy(piece) and piece.receiver < receiver)
      }

      @for_each_received(receiver, visit)
    }

    return
  }

  // What it sends to itself comes with what it receives.
  if @has_sender(rank) { @for_each_sent(rank, Span { start: 0, end: rank }, visit) }
  if @to.has_rank(rank) { @for_each_received(rank, visit) }
  if @has_sender(rank) {
    @for_each_sent(rank, Span { start: rank + 1, end: max_count }, visit)
  }
}

// Whether a position is in a rank's new patch or its border. The column may be off the grid.
spec fn Move.is_in_patch_or_border(self, rank: Int, column: Int, row: Int) -> Bool {
  own = split.patch(@to, rank)
  0 <= row < @to.rows
    and own.columns.start - @to.border <= column < own.columns.end + @to.border
    and own.rows.start - @to.border <= row < own.rows.end + @to.border
}

// **Whole patches.** Each position in a new patch and its border is filled by exactly one piece,
// which brings the right cell from the one rank that had it. No piece writes anywhere else.
pub proof fn Move.fills_each_position_once(self, rank: Int, column: Int, row: Int) {
  require @to.has_rank(rank)
  require Int.min_value() <= column <= Int.max_value(), Int.min_value() <= row <= Int.max_value()

  claim @is_in_patch_or_border(rank, column, row)
    == any piece: Transfer { @writes(piece, rank, column, row) }
  claim every a: Transfer, b: Transfer {
    if @writes(a, rank, column, row) and @writes(b, rank, column, row) { a == b }
  }

  claim every piece: Transfer {
    if @writes(piece, rank, column, row) {
      piece.laps == column.floor_div(@to.columns) and every sender in 0..@sender_count() {
        @source(sender).has(column.floor_mod(@to.columns), row) == (sender == piece.sender)
      }
    }
  }

  prove every piece: Transfer {
    if @writes(piece, rank, column, row) {
      piece.laps == column.floor_div(@to.columns)
        and @source(piece.sender).has(column.floor_mod(@to.columns), row)
        and @is_in_patch_or_border(rank, column, row)
    }
  }

  if @is_in_patch_or_border(rank, column, row) {
    spec sender = @holder(column.floor_mod(@to.columns), row)
    @has_one_holder(column.floor_mod(@to.columns), row)
    spec piece = @piece(sender, rank, column.floor_div(@to.columns))
    prove @is_in_reach(sender, rank, piece.laps)
    prove @writes(piece, rank, column, row)
  }
}

spec fn Move.writes(self, piece: Transfer, rank: Int, column: Int, row: Int) -> Bool {
  @is_piece(piece) and piece.receiver == rank and fills(@to, piece, column, row)
}

// Whether a position of a rank's new patch or border has the right cell if nothing is written
// there, both for a model that goes by place on the grid and for one that goes by offsets.
spec fn Move.is_already_right(self, rank: Int, column: Int, row: Int) -> Bool {
  if not @has_sender(rank) or not @to.has_rank(rank) { return false }

  source = @source(rank)
  target = split.patch(@to, rank)

  // The cell that the rank's array has at this position's offsets.
  held_column = source.columns.start + (column - target.columns.start)
  held_row = source.rows.start + (row - target.rows.start)
  source.has(column, row) and held_column == column.floor_mod(@to.columns) and held_row == row
}

// **Whole patches, in place.** A piece that fills a position is left out exactly when that position
// is already right, however the model finds its cells. Without `is_in_place`, none is.
pub proof fn Move.leaves_out_just_what_is_there(self, piece: Transfer, column: Int, row: Int) {
  require Int.min_value() <= column <= Int.max_value(), Int.min_value() <= row <= Int.max_value()
  require @to.has_rank(piece.receiver), @writes(piece, piece.receiver, column, row)

  claim @is_in_plan_for(piece, none)
    == not (@is_in_place and @is_already_right(piece.receiver, column, row))

  @fills_each_position_once(piece.receiver, column, row)
}

// **What travels is kept.** A move in place lists the same traveling pieces, in the same order.
pub proof fn Move.keeps_what_travels(self, a: Transfer, b: Transfer, only: Int?) {
  spec in_place = Move { ..self, is_in_place: true }
  spec whole = Move { ..self, is_in_place: false }

  claim if a.sender != a.receiver {
    in_place.is_in_plan_for(a, only) == whole.is_in_plan_for(a, only)
  }

  claim in_place.is_listed_before(a, b) == whole.is_listed_before(a, b)
}

// **No tags.** Both ranks are told of a piece between them, or neither is. And since each rank's
// pieces come in the order of `is_listed_before`, two of them can't come one way round and also the
// other.
pub proof fn Move.needs_no_tags(self, a: Transfer, b: Transfer) {
  claim @is_in_plan_for(a, a.sender) == @is_in_plan_for(a, a.receiver)
  claim not (@is_listed_before(a, b) and @is_listed_before(b, a))
}

// **Same patches.** If the patches don't change, the pieces are each patch itself and the messages
// of its border. In place, they're just those messages.
pub proof fn Move.same_patches_give_a_border_exchange(self, rank: Int) {
  require @starts_from(@to), @to.has_rank(rank)

  spec own = Transfer { sender: rank, receiver: rank, cells: split.patch(@to, rank), laps: 0 }

  claim every piece: Transfer {
    (@must_copy(piece) and piece.receiver == rank)
      == ((piece == own and not @is_in_place) or borders.receives(@to, rank).has(piece))
  }
}
