// The new border lists. Each patch works out its own two lists, as its processor would.
part proofs/borders

import ./coverage
import ./counting { region_of }
import ./geometry { Span, fits }
import ./inbox { Inbox }
import ./layout { Layout, max_distance }
import ./split
import ./transfer { Transfer, are_in_range, fills }

// A patch as another one sees it, which is some number of trips around the globe to the east.
// One patch can be a neighbor on both sides, and even its own neighbor.
data Neighbor { rank: Int, laps: Int }

// Where it is in an endless row of patches, and which row that is.
spec fn Neighbor.x(self, layout: Layout) -> Int { @rank % layout.across + @laps * layout.across }
spec fn Neighbor.y(self, layout: Layout) -> Int { @rank / layout.across }

// Whether some of the sender's cells, moved east by `laps`, are in the receiver's border.
spec fn is_in_reach(layout: Layout, sender: Int, receiver: Int, laps: Int) -> Bool {
  if not layout.has_rank(sender) or not layout.has_rank(receiver) { return false }
  if sender == receiver and laps == 0 { return false }

  source = split.patch(layout, sender)
  target = split.patch(layout, receiver)
  source.columns.start + laps * layout.columns < target.columns.end + layout.border
    and target.columns.start - layout.border < source.columns.end + laps * layout.columns
    and source.rows.start < target.rows.end + layout.border
    and target.rows.start - layout.border < source.rows.end
}

// Whether this is one of the messages of the whole exchange.
spec fn is_due(layout: Layout, transfer: Transfer) -> Bool {
  if not is_in_reach(layout, transfer.sender, transfer.receiver, transfer.laps) { return false }

  source = split.patch(layout, transfer.sender)
  target = split.patch(layout, transfer.receiver)
  shift = transfer.laps * layout.columns
  cells = transfer.cells
  cells.columns.start == max(source.columns.start, target.columns.start - layout.border - shift)
    and cells.columns.end == min(source.columns.end, target.columns.end + layout.border - shift)
    and cells.rows.start == max(source.rows.start, target.rows.start - layout.border)
    and cells.rows.end == min(source.rows.end, target.rows.end + layout.border)
}

spec fn is_distinct<T: Exact>(items: [T]) -> Bool {
  every i in 0..items.size {
    every j in 0..i { items[j] != items[i] }
  }
}

// Asks the owner lookup who holds the far edges of the border, so it reaches past thin patches.
fn neighbors(layout: Layout, rank: Int) -> List<Neighbor> {
  require layout.has_rank(rank)

  claim every other: Neighbor {
    result.has(other) == is_in_reach(layout, other.rank, rank, other.laps)
  }

  claim is_distinct(result)

  reach = split.patch(layout, rank).grown(layout.border)
  across = split.longitude(layout).owners(reach.columns)
  down = split.latitude(layout).owners(reach.rows).overlap(Span { start: 0, end: layout.down })

  // The neighbors are the patches in these two ranges, apart from this one.
  prove every other: Neighbor {
    is_in_reach(layout, other.rank, rank, other.laps)
      == (layout.has_rank(other.rank)
        and not (other.rank == rank and other.laps == 0)
        and across.start <= other.x(layout) < across.end
        and down.start <= other.y(layout) < down.end)
  } by {
    lies_at_its_indexes(layout, other)
  }

  var found = List<Neighbor>()
  for y in down.start..down.end {
    for x in across.start..across.end {
      // It has found the neighbors that come before (x, y), once each.
      invariant is_distinct(found)
      invariant every other: Neighbor {
        found.has(other)
          == (is_in_reach(layout, other.rank, rank, other.laps)
            and (other.y(layout) < y or (other.y(layout) == y and other.x(layout) < x)))
      }

      neighbor = Neighbor {
        rank: y * layout.across + x.floor_mod(layout.across),
        laps: x.floor_div(layout.across),
      }

      // Each (x, y) is a neighbor.
      prove neighbor.x(layout) == x and neighbor.y(layout) == y

      // No other neighbor is there.
      prove every other: Neighbor {
        if layout.has_rank(other.rank) and other.x(layout) == x and other.y(layout) == y {
          other == neighbor
        }
      }

      if neighbor != Neighbor { rank, laps: 0 } { found.push(neighbor) }
    }
  }

  found
}

fn between(layout: Layout, sender: Int, receiver: Int, laps: Int) -> Transfer {
  require layout.has_rank(sender), layout.has_rank(receiver)
  proved require -max_distance <= laps <= max_distance

  claim result.sender == sender and result.receiver == receiver and result.laps == laps
  claim if is_in_reach(layout, sender, receiver, laps) { is_due(layout, result) }

  reach = split.patch(layout, receiver).grown(layout.border).moved_east(-laps * layout.columns)
  Transfer { sender, receiver, cells: split.patch(layout, sender).overlap(reach), laps }
}

pub fn sends(layout: Layout, rank: Int) -> List<Transfer> {
  require layout.has_rank(rank)

  claim never panics
  claim every transfer: Transfer {
    result.has(transfer) == (transfer.sender == rank and is_due(layout, transfer))
  }

  claim is_distinct(result)

  found = neighbors(layout, rank)

  // Reach goes both ways, so this patch sends to just those that it receives from.
  prove every neighbor in found { is_in_reach(layout, rank, neighbor.rank, -neighbor.laps) }
  messages = found.map(neighbor => between(layout, rank, neighbor.rank, -neighbor.laps))
  prove every transfer: Transfer {
    if transfer.sender == rank and is_due(layout, transfer) { messages.has(transfer) }
  } by {
    prove found.has(Neighbor { rank: transfer.receiver, laps: -transfer.laps })
  }

  messages
}

pub fn receives(layout: Layout, rank: Int) -> List<Transfer> {
  require layout.has_rank(rank)

  claim never panics
  claim every transfer: Transfer {
    result.has(transfer) == (transfer.receiver == rank and is_due(layout, transfer))
  }

  claim is_distinct(result)

  neighbors(layout, rank).map(neighbor => between(layout, neighbor.rank, rank, neighbor.laps))
}

// **Matched messages.** What a patch is told to send, its neighbor is told to receive, and the
// other way round. Neither list repeats a message, so they pair off one to one.
pub proof fn sends_match_receives(layout: Layout, rank: Int) {
  require layout.has_rank(rank)

  claim every sent in sends(layout, rank) {
    sent.sender == rank
      and layout.has_rank(sent.receiver)
      and receives(layout, sent.receiver).has(sent)
  }

  claim every awaited in receives(layout, rank) {
    awaited.receiver == rank
      and layout.has_rank(awaited.sender)
      and sends(layout, awaited.sender).has(awaited)
  }
}

// **Tags.** A model tells messages apart by their sender, their receiver and their laps, so no two
// of one list share all three.
pub proof fn tags_are_unique(layout: Layout, rank: Int) {
  require layout.has_rank(rank)

  claim is_distinct(sends(layout, rank).map(message => (message.receiver, message.laps)))
  claim is_distinct(receives(layout, rank).map(message => (message.sender, message.laps)))
}

// Whether a position is outside the patch, between the poles, and at most `border` cells away in
// each direction. The column may be off the grid.
spec fn is_in_border(layout: Layout, rank: Int, column: Int, row: Int) -> Bool {
  own = split.patch(layout, rank)
  is_own = own.columns.start <= column < own.columns.end and own.rows.start <= row < own.rows.end
  not is_own
    and 0 <= row < layout.rows
    and own.columns.start - layout.border <= column < own.columns.end + layout.border
    and own.rows.start - layout.border <= row < own.rows.end + layout.border
}

// **Whole borders.** Each position in a patch's border is filled by exactly one message, which
// brings the right cell from its owner. No message writes anywhere else.
pub proof fn border_is_filled_once(layout: Layout, rank: Int, column: Int, row: Int) {
  require layout.has_rank(rank)

  spec messages = receives(layout, rank)

  claim is_in_border(layout, rank, column, row)
    == any message in messages { fills(layout, message, column, row) }

  claim every i, message in messages {
    if fills(layout, message, column, row) {
      message.sender == split.owner(layout, column, row)
        and message.laps == column.floor_div(layout.columns)
        and every earlier in messages[..i] { not fills(layout, earlier, column, row) }
    }
  }

  prove every message in messages {
    if fills(layout, message, column, row) {
      is_in_border(layout, rank, column, row)
        and message.sender == split.owner(layout, column, row)
        and message.laps == column.floor_div(layout.columns)
    }
  } by {
    comes_from_the_owner(layout, message, column, row)
  }

  if is_in_border(layout, rank, column, row) {
    spec message =
      between(layout, split.owner(layout, column, row), rank, column.floor_div(layout.columns))
    prove is_due(layout, message)
  }
}

// Whether an inbox has the new formulas' patches and messages.
spec fn is_new(inbox: Inbox) -> Bool {
  require inbox.layout.has_rank(inbox.rank)

  inbox.own == split.patch(inbox.layout, inbox.rank)
    and receives(inbox.layout, inbox.rank) returns _
    and inbox.messages == receives(inbox.layout, inbox.rank)
    and every at, message in inbox.messages {
      inbox.layout.has_rank(message.sender)
        and inbox.senders[at] == split.patch(inbox.layout, message.sender)
    }
}

// **No false alarm.** The coverage check has its own idea of a border, and agrees that these lists
// leave nothing missing and bring nothing stray.
pub proof fn pass_the_coverage_check(inbox: Inbox) {
  require inbox.layout.has_rank(inbox.rank), is_new(inbox)

  claim inbox.missing() == 0 and inbox.stray() == 0

  nothing_is_missing(inbox)
  prove every at, message in inbox.messages {
    region_of(message.cells).all((column, row) => inbox.is_useful(at, column, row))
  } by {
    nothing_is_stray(inbox, at)
  }

  inbox.has_none_stray()
}

proof fn comes_from_the_owner(layout: Layout, message: Transfer, column: Int, row: Int) {
  require fits(column)
  require is_due(layout, message), fills(layout, message, column, row)

  claim message.laps == column.floor_div(layout.columns)
  claim message.sender == split.owner(layout, column, row)
  claim is_in_border(layout, message.receiver, column, row)
}

// A neighbor's cells, moved by its laps, are those that the axes give for its x and y.
proof fn lies_at_its_indexes(layout: Layout, other: Neighbor) {
  spec longitude = split.longitude(layout)
  spec latitude = split.latitude(layout)
  claim if layout.has_rank(other.rank) {
    cells = split.patch(layout, other.rank)
    cells.columns.start + other.laps * layout.columns == longitude.boundary(other.x(layout))
      and cells.columns.end + other.laps * layout.columns == longitude.boundary(other.x(layout) + 1)
      and cells.rows.start == latitude.boundary(other.y(layout))
      and cells.rows.end == latitude.boundary(other.y(layout) + 1)
      and 0 <= other.y(layout) < layout.down
  }

  longitude.repeats_each_lap(other.rank % layout.across, other.laps)
  longitude.repeats_each_lap(other.rank % layout.across + 1, other.laps)
}
