// The pieces that carry a model's data from one set of patches to another.
//
// They're visited one at a time, and never listed, since even one rank can have billions.
import ./axis { Axis }
import ./geometry { Rect, Span }
import ./layout { Count, Layout, max_count }
import ./split
import ./transfer { Transfer }

// The data is cut by `longitude` and `latitude`, and is wanted in the patches and borders of `to`.
pub data Move { longitude: Axis, latitude: Axis, to: Layout }
  where longitude.cells == to.columns
    and latitude.cells == to.rows
    and longitude.patches * latitude.patches <= max_count

// A move between two splits by the new formulas.
pub fn Move.new(from: Layout, to: Layout) -> Move {
  require from.columns == to.columns, from.rows == to.rows

  Move { longitude: split.longitude(from), latitude: split.latitude(from), to }
}

pub fn Move.sender_count(self) -> Count { @longitude.patches * @latitude.patches }

pub fn Move.has_sender(self, rank: Int) -> Bool { 0 <= rank < @sender_count() }

// The cells that a rank has before the move.
pub fn Move.source(self, sender: Int) -> Rect {
  require @has_sender(sender)

  Rect {
    columns: @longitude.patch(sender % @longitude.patches),
    rows: @latitude.patch(sender / @longitude.patches),
  }
}

// A rank's new patch with its border, which may go past the poles.
fn Move.reach(self, receiver: Int) -> Rect {
  require @to.has_rank(receiver)

  split.patch(@to, receiver).grown(@to.border)
}

fn Move.piece(self, from: Int, to: Int, laps: Int) -> Transfer {
  require @has_sender(from), @to.has_rank(to)

  wanted = @reach(to).moved_east(-laps * @to.columns)
  Transfer { from, to, cells: @source(from).overlap(wanted), laps }
}

// In order of first row, and then of the first column where they're placed.
pub fn Move.for_each_received(self, receiver: Int, visit: fn(Transfer)) {
  require @to.has_rank(receiver)

  reach = @reach(receiver)
  across = @longitude.owners(reach.columns)
  down = @latitude.owners(reach.rows).overlap(Span { start: 0, end: @latitude.patches })
  for y in down.start..down.end {
    for x in across.start..across.end {
      sender = y * @longitude.patches + x.floor_mod(@longitude.patches)
      visit(@piece(sender, receiver, x.floor_div(@longitude.patches)))
    }
  }
}

pub fn Move.for_each(self, visit: fn(Transfer)) {
  for receiver in 0..@to.patch_count() { @for_each_received(receiver, visit) }
}
