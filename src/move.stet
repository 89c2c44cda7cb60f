// The pieces that carry a model's data from one set of patches to another.
//
// They're visited one at a time, and never listed, since even one rank can have billions.
//
// This file finds them. move_spec.stet says what they have to be, move_theorems.stet says what
// follows for a model, and proofs/move.stet has the lemmas for both.
part move_spec, move_theorems, proofs/move

import ./block { Block }
import ./borders
import ./cuts { Cuts }
import ./geometry { Rect, Span, fits }
import ./layout { Count, Layout, max_count, max_distance }
import ./split
import ./transfer { Transfer, fills }

// The data is cut by `longitude` and `latitude`, and is wanted in the patches and borders of `to`.
// If it's in place, each rank's array stays as it is wherever no piece is written.
pub data Move { longitude: Cuts, latitude: Cuts, to: Layout, is_in_place: Bool = false }
  where longitude.cells == to.columns
    and latitude.cells == to.rows
    and longitude.patches * latitude.patches <= max_count

// A move between two splits by the new formulas.
pub fn Move.new(from: Layout, to: Layout) -> Move {
  require from.columns == to.columns, from.rows == to.rows

  claim result.to == to and result.starts_from(from)

  Move { longitude: Cuts(split.longitude(from)), latitude: Cuts(split.latitude(from)), to }
}

pub fn Move.sender_count(self) -> Count { @longitude.patches * @latitude.patches }

pub fn Move.has_sender(self, rank: Int) -> Bool { 0 <= rank < @sender_count() }

pub fn Move.all_receivers(self) -> Span { Span { start: 0, end: @to.patch_count() } }

// The cells that a rank has before the move.
pub fn Move.source(self, sender: Int) -> Rect {
  require @has_sender(sender)

  claim 0 <= result.columns.start < result.columns.end <= @to.columns
  claim 0 <= result.rows.start < result.rows.end <= @to.rows

  Rect {
    columns: @longitude.patch(sender % @longitude.patches),
    rows: @latitude.patch(sender / @longitude.patches),
  }
}

// A claim can't name the calls of a closure, so every piece is visited through this.
fn hand_over(piece: Transfer, visit: fn(Transfer)) {
  proved require piece.is_in_range()

  visit(piece)
}

// A rank that meets itself around the globe still has to copy those cells into its border. One
// whose patch starts at another cell afterwards has to copy what it keeps to other offsets.
fn Move.leaves_out(self, piece: Transfer) -> Bool {
  require @has_sender(piece.sender), @to.has_rank(piece.receiver)

  @is_in_place
    and piece.sender == piece.receiver
    and piece.laps == 0
    and @source(piece.sender).first_cell() == split.patch(@to, piece.receiver).first_cell()
}

// A rank's new patch with its border, which may go past the poles.
fn Move.reach(self, receiver: Int) -> Rect {
  require @to.has_rank(receiver)

  split.patch(@to, receiver).grown(@to.border)
}

fn Move.piece(self, sender: Int, receiver: Int, laps: Int) -> Transfer {
  require @has_sender(sender), @to.has_rank(receiver)
  proved require -max_distance <= laps <= max_distance

  claim result.sender == sender and result.receiver == receiver and result.laps == laps
  claim @is_piece(result) == @is_in_reach(sender, receiver, laps)

  wanted = @reach(receiver).moved_east(-laps * @to.columns)
  Transfer { sender, receiver, cells: @source(sender).overlap(wanted), laps }
}

// The patches that a rank receives from.
pub fn Move.senders_to(self, receiver: Int) -> Block {
  require @to.has_rank(receiver)

  claim result.is_in_range(@latitude.patches)
  claim every sender in 0..@sender_count() {
    every laps: Int {
      @is_in_reach(sender, receiver, laps) == result.has(@x(sender, laps), @y(sender))
    }
  } by {
    @lies_at_its_indexes(sender, laps)
  }

  reach = @reach(receiver)
  Block {
    across: @longitude.owners(reach.columns),
    down: @latitude.owners(reach.rows).overlap(Span { start: 0, end: @latitude.patches }),
  }
}

// In order of first row, and then of the first column where they're placed.
pub fn Move.for_each_received(self, receiver: Int, visit: fn(Transfer)) {
  require @to.has_rank(receiver)

  claim before hand_over(piece, _) {
    @must_copy(piece) and piece.receiver == receiver and @comes_next(piece)
  }

  claim every piece: Transfer {
    was_visited(piece) == (@must_copy(piece) and piece.receiver == receiver)
  }

  Block { across, down } = @senders_to(receiver)
  for y in down.start..down.end {
    for x in across.start..across.end {
      // It has visited the pieces from the senders that come before (x, y).
      invariant every piece: Transfer {
        was_visited(piece)
          == (@must_copy(piece) and piece.receiver == receiver and @has_sender_before(piece, x, y))
      }

      sender = y * @longitude.patches + x.floor_mod(@longitude.patches)
      laps = x.floor_div(@longitude.patches)
      proof @is_the_only_sender_at(x, y, sender, laps)
      next = @piece(sender, receiver, laps)
      prove @is_piece(next)
      prove every piece: Transfer {
        if @is_piece(piece) and piece.receiver == receiver and @has_sender_before(piece, x, y) {
          @is_listed_before(piece, next)
        }
      } by {
        @senders_give_the_order(piece, next)
      }

      if not @leaves_out(next) { hand_over(next, visit) }
    }
  }
}

// The new patches that a rank sends to. Reach goes both ways, so they're those that a border around
// its own cells would touch.
fn Move.receivers_from(self, sender: Int) -> Block {
  require @has_sender(sender)

  claim result.is_in_range(@to.down)
  claim @has_the_receivers(result, sender) by {
    prove every receiver in 0..@to.patch_count() {
      every laps: Int {
        @is_in_reach(sender, receiver, laps)
          == result.has(receiver % @to.across - laps * @to.across, receiver / @to.across)
      }
    } by {
      receiver_lies_at_its_indexes(@to, receiver, laps)
    }
  }

  near = @source(sender).grown(@to.border)
  Block {
    across: split.longitude(@to).owners(near.columns),
    down: split.latitude(@to).owners(near.rows).overlap(Span { start: 0, end: @to.down }),
  }
}

// The laps on which these indexes, in an endless row of patches, pass the patch at x.
fn laps_past(indexes: Span, x: Int, across: Count) -> Span {
  proved require -max_distance <= indexes.start < indexes.end <= max_distance, 0 <= x < across

  claim -max_distance <= result.start <= result.end and result.end - 1 <= max_distance
  claim every laps: Int {
    result.has(laps) == (indexes.start <= x - laps * across < indexes.end)
  }

  Span {
    start: (x - indexes.end).floor_div(across) + 1,
    end: (x - indexes.start).floor_div(across) + 1,
  }
}

// In order of receiver, and then of laps. Only the ranks in `receivers` get theirs.
pub fn Move.for_each_sent(self, sender: Int, receivers: Span, visit: fn(Transfer)) {
  require @has_sender(sender)

  claim before hand_over(piece, _) { @must_send(piece, sender, receivers) and @comes_next(piece) }
  claim every piece: Transfer { was_visited(piece) == @must_send(piece, sender, receivers) }

  // The block can cross the grid's edge, so each of its rows may have a run of patches at the west
  // end of the grid and another at the east end. The western one has the lower ranks.
  block = @receivers_from(sender)
  [west, east] = block.across.on_ring(@to.across)

  // The loop comes to every receiver.
  prove every piece: Transfer {
    if @must_send(piece, sender, receivers) {
      block.down.has(piece.receiver / @to.across)
        and (west.has(piece.receiver % @to.across) or east.has(piece.receiver % @to.across))
    }
  } by {
    prove @is_in_reach(sender, piece.receiver, piece.laps)
    prove (piece.receiver % @to.across - piece.laps * @to.across).floor_mod(@to.across)
      == piece.receiver % @to.across
  }

  for y in block.down.start..block.down.end {
    // It has visited the pieces for the rows of receivers above this one.
    invariant every piece: Transfer {
      was_visited(piece)
        == (@must_send(piece, sender, receivers) and piece.receiver / @to.across < y)
    }

    @for_each_sent_along(sender, block, y, @ranks_of(west, y).overlap(receivers), visit)
    @for_each_sent_along(sender, block, y, @ranks_of(east, y).overlap(receivers), visit)
  }
}

// The ranks of a run of new patches in row y. An empty run may end below 0.
fn Move.ranks_of(self, run: Span, y: Int) -> Span {
  proved require 0 <= run.start <= @to.across,
    -@to.across <= run.end <= @to.across,
    0 <= y < @to.down

  claim every rank: Int {
    result.has(rank) == (rank >= 0 and rank / @to.across == y and run.has(rank % @to.across))
  }

  Span { start: y * @to.across + run.start, end: y * @to.across + run.end }
}

// The same as for_each_sent, for a run of receivers in row y of the sender's block.
fn Move.for_each_sent_along(
  self,
  sender: Int,
  block: Block,
  y: Int,
  run: Span,
  visit: fn(Transfer),
) {
  require @has_sender(sender)
  proved require block.is_in_range(@to.down), @has_the_receivers(block, sender)
  proved require block.down.has(y), y * @to.across <= run.start, run.end <= (y + 1) * @to.across

  claim before hand_over(piece, _) { @must_send(piece, sender, run) and @comes_next(piece) }
  claim every piece: Transfer { was_visited(piece) == @must_send(piece, sender, run) }

  for receiver in run.start..run.end {
    invariant every piece: Transfer {
      was_visited(piece) == (@must_send(piece, sender, run) and piece.receiver < receiver)
    }

    x = receiver - y * @to.across
    prove receiver % @to.across == x and receiver / @to.across == y
    passes = laps_past(block.across, x, @to.across)
    prove every laps: Int { @is_in_reach(sender, receiver, laps) == passes.has(laps) }
    prove every piece: Transfer {
      if @must_send(piece, sender, run) and piece.receiver == receiver { passes.has(piece.laps) }
    } by {
      prove @is_in_reach(sender, receiver, piece.laps)
    }

    for laps in passes.start..passes.end {
      invariant every piece: Transfer {
        was_visited(piece)
          == (@must_send(piece, sender, run)
            and (piece.receiver < receiver or (piece.receiver == receiver and piece.laps < laps)))
      }

      next = @piece(sender, receiver, laps)
      if not @leaves_out(next) { hand_over(next, visit) }
    }
  }
}

// Every piece in order, or just those that one rank sends or receives.
pub fn Move.for_each(self, only: Int?, visit: fn(Transfer)) {
  // **Told once, in order.** It visits every piece that it should, and no other.
  claim before hand_over(piece, _) { @is_in_plan_for(piece, only) and @comes_next(piece) }
  claim every piece: Transfer { was_visited(piece) == @is_in_plan_for(piece, only) }

  rank = only else {
    for receiver in 0..@to.patch_count() {
      invariant every piece: Transfer {
        was_visited(piece) == (@must_copy(piece) and piece.receiver < receiver)
      }

      @for_each_received(receiver, visit)
    }

    return
  }

  // What it sends to itself comes with what it receives.
  if @has_sender(rank) { @for_each_sent(rank, Span { start: 0, end: rank }, visit) }
  if @to.has_rank(rank) { @for_each_received(rank, visit) }
  if @has_sender(rank) {
    @for_each_sent(rank, Span { start: rank + 1, end: @to.patch_count() }, visit)
  }
}
