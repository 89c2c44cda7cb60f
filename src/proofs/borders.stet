// Why the coverage check finds no fault in the new border lists.
part of borders

proof fn each_position_is_delivered_once(inbox: Inbox, column: Int, row: Int) {
  require inbox.layout.has_rank(inbox.rank), is_new(inbox)
  require fits(column), fits(row)

  claim not inbox.lacks_after(inbox.messages.size, column, row)
  claim every at, message in inbox.messages {
    if fills(inbox.layout, message, column, row) {
      inbox.lacks_after(at, column, row) and inbox.delivers(at, column, row)
    }
  }

  border_is_filled_once(inbox.layout, inbox.rank, column, row)

  // The check and the lists mean the same by a border.
  prove inbox.needs(column, row) == is_in_border(inbox.layout, inbox.rank, column, row)
}

proof fn nothing_is_missing(inbox: Inbox) {
  require inbox.layout.has_rank(inbox.rank), is_new(inbox)

  claim inbox.missing() == 0

  spec reach = inbox.reach()
  prove every row in reach.north..reach.south {
    every column in reach.west..reach.east {
      not inbox.lacks_after(inbox.messages.size, column, row)
    }
  } by {
    each_position_is_delivered_once(inbox, column, row)
  }
}

proof fn nothing_is_stray(inbox: Inbox, at: Int) {
  require inbox.layout.has_rank(inbox.rank), is_new(inbox), 0 <= at < inbox.messages.size

  spec cells = region_of(inbox.messages[at].cells)

  claim cells.all((column, row) => inbox.is_useful(at, column, row))

  prove inbox.messages.has(inbox.messages[at])
  prove every row in cells.north..cells.south {
    every column in cells.west..cells.east { inbox.is_useful(at, column, row) }
  } by {
    each_position_is_delivered_once(
      inbox,
      column + inbox.messages[at].laps * inbox.layout.columns,
      row,
    )
  }
}

// With no stray cells, a list brings no more cells than its border has.
pub proof fn are_small_enough(layout: Layout, rank: Int, messages: List<Transfer>) {
  require layout.has_rank(rank)
  require receives(layout, rank) returns _ and messages == receives(layout, rank)

  claim are_in_range(messages)

  prove every message in messages { is_due(layout, message) }

  senders = messages.map(message => if layout.has_rank(message.sender) {
    some(split.patch(layout, message.sender))
  } else {
    none
  })

  inbox = Inbox { layout, rank, own: split.patch(layout, rank), messages, senders }
  pass_the_coverage_check(inbox)
  coverage.figures_add_up(inbox)
}
