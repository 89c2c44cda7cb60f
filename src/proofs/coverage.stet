// Why the coverage check's areas come to the same as counting cells.
part of coverage

spec fn lacking_after(inbox: Inbox, count: Int) -> Int {
  inbox.reach().count((column, row) => inbox.lacks_after(count, column, row))
}

proof fn gaps_add_up(inbox: Inbox, count: Int, gaps: [Rect]) {
  require inbox.own.is_in_range(), are_gaps_after(inbox, count, gaps)

  claim gaps.sum(gap => gap.cell_count()) == lacking_after(inbox, count)
  claim every gap in gaps { gap.is_measurable() }
  claim gaps.is_empty() == (lacking_after(inbox, count) == 0)
  claim if count == 0 { lacking_after(inbox, count) == inbox.needed() }

  prove inbox.reach().all((column, row) => {
    gaps.count(gap => region_of(gap).has(column, row)) == Int(inbox.lacks_after(count, column, row))
  })

  counting.counts_pieces(
    inbox.reach(),
    gaps,
    (column, row) => inbox.lacks_after(count, column, row),
  )
  if count == 0 {
    counting.counts_alike(
      inbox.reach(),
      (column, row) => inbox.lacks_after(count, column, row),
      inbox.reach(),
      (column, row) => inbox.needs(column, row),
      0,
    )
  }
}

// Each cell that arrives either fills a position that was empty, or is stray.
proof fn stray_of_first(inbox: Inbox, count: Int) {
  require 0 <= count <= inbox.messages.size
  decreases count

  claim range_list(0, count).sum(at => inbox.stray_in(at))
    == inbox.messages[..count].sum(message => message.cells.cell_count())
      - (lacking_after(inbox, 0) - lacking_after(inbox, count))

  if count > 0 {
    stray_of_first(inbox, count - 1)
    stray_of_one(inbox, count - 1)
  }
}

proof fn stray_of_one(inbox: Inbox, at: Int) {
  require 0 <= at < inbox.messages.size

  spec message = inbox.messages[at]

  claim inbox.stray_in(at)
    == message.cells.cell_count() - (lacking_after(inbox, at) - lacking_after(inbox, at + 1))

  counting.counts_add(
    inbox.reach(),
    (column, row) => inbox.lacks_after(at, column, row),
    (column, row) => inbox.lacks_after(at + 1, column, row),
    (column, row) => inbox.lacks_after(at, column, row) and inbox.delivers(at, column, row),
  )
  counting.counts_alike(
    region_of(message.cells),
    (column, row) => inbox.is_useful(at, column, row),
    inbox.reach(),
    (column, row) => inbox.lacks_after(at, column, row) and inbox.delivers(at, column, row),
    message.laps * inbox.layout.columns,
  )
  counting.counts_the_rest(
    region_of(message.cells),
    (column, row) => inbox.is_useful(at, column, row),
  )
}

// How the figures are related, and how large they can be.
pub proof fn figures_add_up(inbox: Inbox) {
  require inbox.own.is_in_range()

  claim 0 <= inbox.missing() <= inbox.needed() <= 4_000_000_000_000_000_000
  claim 0 <= inbox.stray()
  claim inbox.stray()
    == inbox.messages.sum(message => message.cells.cell_count())
      - (inbox.needed() - inbox.missing())

  spec reach = inbox.reach()
  spec count = inbox.messages.size
  stray_of_first(inbox, count)
  prove inbox.messages[..count] == inbox.messages
  prove lacking_after(inbox, count) == inbox.missing()
  inbox.has_none_missing()
  inbox.has_none_stray()
  counting.counts_alike(
    reach,
    (column, row) => inbox.lacks_after(0, column, row),
    reach,
    (column, row) => inbox.needs(column, row),
    0,
  )
  prove lacking_after(inbox, 0) == inbox.needed()
  counting.counts_at_most(
    reach,
    (column, row) => inbox.lacks_after(count, column, row),
    (column, row) => inbox.needs(column, row),
  )
  counting.counts_the_rest(reach, (column, row) => inbox.needs(column, row))
  counting.counts_nothing(reach, (column, row) => not inbox.needs(column, row))
}
