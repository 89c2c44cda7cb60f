// The pieces that carry a model's data from one set of patches to another.
//
// They're visited one at a time, and never listed, since even one rank can have billions.
import ./cuts { Cuts }
import ./geometry { Rect, Span }
import ./layout { Count, Layout, max_count }
import ./split
import ./transfer { Transfer }

// The data is cut by `longitude` and `latitude`, and is wanted in the patches and borders of `to`.
pub data Move { longitude: Cuts, latitude: Cuts, to: Layout }
  where longitude.cells == to.columns
    and latitude.cells == to.rows
    and longitude.patches * latitude.patches <= max_count

// A move between two splits by the new formulas.
pub fn Move.new(from: Layout, to: Layout) -> Move {
  require from.columns == to.columns, from.rows == to.rows

  Move { longitude: Cuts(split.longitude(from)), latitude: Cuts(split.latitude(from)), to }
}

pub fn Move.sender_count(self) -> Count { @longitude.patches * @latitude.patches }

pub fn Move.has_sender(self, rank: Int) -> Bool { 0 <= rank < @sender_count() }

// The cells that a rank has before the move.
pub fn Move.source(self, sender: Int) -> Rect {
  require @has_sender(sender)

  Rect {
    columns: @longitude.patch(sender % @longitude.patches),
    rows: @latitude.patch(sender / @longitude.patches),
  }
}

// A rank's new patch with its border, which may go past the poles.
fn Move.reach(self, receiver: Int) -> Rect {
  require @to.has_rank(receiver)

  split.patch(@to, receiver).grown(@to.border)
}

fn Move.piece(self, from: Int, to: Int, laps: Int) -> Transfer {
  require @has_sender(from), @to.has_rank(to)

  wanted = @reach(to).moved_east(-laps * @to.columns)
  Transfer { from, to, cells: @source(from).overlap(wanted), laps }
}

// The indexes of the patches that a rank receives from. Those along longitude go on for each lap.
pub fn Move.senders_to(self, receiver: Int) -> Rect {
  require @to.has_rank(receiver)

  reach = @reach(receiver)
  Rect {
    columns: @longitude.owners(reach.columns),
    rows: @latitude.owners(reach.rows).overlap(Span { start: 0, end: @latitude.patches }),
  }
}

// In order of first row, and then of the first column where they're placed.
pub fn Move.for_each_received(self, receiver: Int, visit: fn(Transfer)) {
  require @to.has_rank(receiver)

  Rect { columns: across, rows: down } = @senders_to(receiver)
  for y in down.start..down.end {
    for x in across.start..across.end {
      sender = y * @longitude.patches + x.floor_mod(@longitude.patches)
      visit(@piece(sender, receiver, x.floor_div(@longitude.patches)))
    }
  }
}

// In order of receiver, and then of laps. Only the ranks in `receivers` get theirs.
pub fn Move.for_each_sent(self, sender: Int, receivers: Span, visit: fn(Transfer)) {
  require @has_sender(sender)

  // Reach goes both ways, so it sends to the patches that a border around its own cells would
  // touch.
  near = @source(sender).grown(@to.border)
  across = split.longitude(@to).owners(near.columns)
  down = split.latitude(@to).owners(near.rows).overlap(Span { start: 0, end: @to.down })
  for y in down.start..down.end {
    for run in across.on_ring(@to.across) {
      for x in run.start..run.end {
        receiver = y * @to.across + x
        if not receivers.has(receiver) { continue }

        first = (x - across.end).floor_div(@to.across) + 1
        last = (x - across.start).floor_div(@to.across)
        for laps in first..last + 1 { visit(@piece(sender, receiver, laps)) }
      }
    }
  }
}

// Every piece in order, or just those that one rank sends or receives.
pub fn Move.for_each(self, only: Int?, visit: fn(Transfer)) {
  rank = only else {
    for receiver in 0..@to.patch_count() { @for_each_received(receiver, visit) }
    return
  }

  // What it sends to itself comes with what it receives.
  if @has_sender(rank) { @for_each_sent(rank, Span { start: 0, end: rank }, visit) }
  if @to.has_rank(rank) { @for_each_received(rank, visit) }
  if @has_sender(rank) {
    @for_each_sent(rank, Span { start: rank + 1, end: max_count }, visit)
  }
}
