// What one rank is told to receive, and what it means for a cell of that to be missing or stray.
import ./counting { Region, region_of }
import ./geometry { Patch, Rect }
import ./layout { Layout }
import ./transfer { Transfer, are_in_range, fills }

pub data Inbox {
  layout: Layout,
  rank: Int,
  own: Rect,
  messages: List<Transfer>,
  senders: List<Rect?>,  // the patch of each message's sender, if there is such a rank
} where senders.size == messages.size

pub spec fn Inbox.is_in_range(self) -> Bool {
  @own.is_in_range() and are_in_range(@messages) and every sender in @senders {
    if sender is some(patch) { patch.is_in_range() }
  }
}

// `patch_of` gives any rank's patch, and `messages` is this rank's list.
pub fn Inbox.of(
  layout: Layout,
  rank: Int,
  take messages: List<Transfer>,
  patch_of: fn(Int) -> Patch,
) -> Inbox {
  require layout.has_rank(rank)
  proved require are_in_range(messages)

  claim result.is_in_range()

  senders: List<Rect?> = messages.map(message => if layout.has_rank(message.sender) {
    some(patch_of(message.sender))
  } else {
    none
  })

  Inbox { layout, rank, own: patch_of(rank), messages, senders }
}

// The patch and its border, which stops at the poles.
pub spec fn Inbox.reach(self) -> Region {
  Region {
    west: @own.columns.start - @layout.border,
    east: @own.columns.end + @layout.border,
    north: max(@own.rows.start - @layout.border, 0),
    south: min(@own.rows.end + @layout.border, @layout.rows),
  }
}

pub spec fn Inbox.needs(self, column: Int, row: Int) -> Bool {
  @reach().has(column, row) and not region_of(@own).has(column, row)
}

// Whether a message is for this rank, and fills this position with a cell that its sender owns.
pub spec fn Inbox.delivers(self, at: Int, column: Int, row: Int) -> Bool {
  message = @messages.get(at) else return false
  some(some(sender)) = @senders.get(at) else return false
  message.receiver == @rank
    and fills(@layout, message, column, row)
    and region_of(sender).has(column - message.laps * @layout.columns, row)
}

// Whether a position of the border is still empty after the first `count` messages.
pub spec fn Inbox.lacks_after(self, count: Int, column: Int, row: Int) -> Bool {
  @needs(column, row) and every at in 0..count { not @delivers(at, column, row) }
}

pub spec fn Inbox.needed(self) -> Int { @reach().count((column, row) => @needs(column, row)) }

pub spec fn Inbox.missing(self) -> Int {
  @reach().count((column, row) => @lacks_after(@messages.size, column, row))
}

// Whether one of a message's cells, by its column at the sender, is the first to fill its position.
pub spec fn Inbox.is_useful(self, at: Int, column: Int, row: Int) -> Bool {
  message = @messages.get(at) else return false
  placed = column + message.laps * @layout.columns
  @lacks_after(at, placed, row) and @delivers(at, placed, row)
}

pub spec fn Inbox.stray_in(self, at: Int) -> Int {
  message = @messages.get(at) else return 0
  region_of(message.cells).count((column, row) => not @is_useful(at, column, row))
}

pub spec fn Inbox.stray(self) -> Int { range_list(0, @messages.size).sum(at => @stray_in(at)) }

// Nothing is missing exactly when each position of the border gets the right cell from its owner.
pub proof fn Inbox.has_none_missing(self) {
  claim @missing() >= 0
  claim (@missing() == 0) == @reach().all((column, row) => {
    not @needs(column, row) or any at in 0..@messages.size { @delivers(at, column, row) }
  })

  counting.counts_nothing(@reach(), (column, row) => @lacks_after(@messages.size, column, row))
}

// Nothing is stray exactly when each cell of each message is useful.
pub proof fn Inbox.has_none_stray(self) {
  claim @stray() >= 0
  claim (@stray() == 0) == every at, message in @messages {
    region_of(message.cells).all((column, row) => @is_useful(at, column, row))
  }

  prove every at, message in @messages {
    @stray_in(at) >= 0
      and (@stray_in(at) == 0)
        == region_of(message.cells).all((column, row) => @is_useful(at, column, row))
  } by {
    counting.counts_nothing(
      region_of(message.cells),
      (column, row) => not @is_useful(at, column, row),
    )
  }
}
