// The commands that show the formulas' own answers: patches, owners and border lists.
import io
import ./arguments { BadArgument }
import ./coverage
import ./formulas { Formulas, Old }
import ./geometry { Rect, Span }
import ./inbox { Inbox }
import ./layout { Layout }
import ./split
import ./transfer { Transfer, fills }

fn with_area(cells: Rect) -> Text {
  proved require cells.is_measurable()

  "{cells} ({cells.area().with_noun("cell", "cells")})"
}

pub fn print_patches(layout: Layout) {
  // Each rank has one line, in order, which begins with its proved patch.
  claim Console.print.calls.size == layout.patch_count()
  claim every rank, call in Console.print.calls {
    call.args.t.starts_with(
      "rank {rank}: ".bytes + written_cells(split.patch(layout, rank)) + " (".bytes
    )
  }

  for rank in 0..layout.patch_count() {
    now = split.patch(layout, rank)
    before = Old {}.patch(layout, rank)
    change = if now == before { "as before" } else { "was {with_area(before)}" }
    Console.print("rank {rank}: {with_area(now)}, {change}")
  }
}

pub fn print_owner(layout: Layout, column: Int, row: Int) {
  // Any row of the grid gets an answer, which begins with the proved owner.
  claim succeeds == (0 <= row < layout.rows)
  claim if succeeds {
    on_grid = column.floor_mod(layout.columns)
    io.printed() is some(line)
      and line.starts_with("column {on_grid}, row {row}: rank {split.owner(layout, column, row)}, ")
  }

  if not (0 <= row < layout.rows) {
    fail BadArgument { message: "the row must be from 0 to {layout.rows - 1}" }
  }

  // The old lookup only takes columns that are on the grid.
  on_grid = column.floor_mod(layout.columns)
  before = Old {}.owners(layout, Span { start: on_grid, end: on_grid + 1 }, row)[0]
  now = split.owner(layout, column, row)
  change = if now == before { "as before" } else { "was rank {before}" }
  Console.print("column {on_grid}, row {row}: rank {now}, {change}")
}

// How the README writes the positions from first to last, which includes both.
spec fn written(first: Int, last: Int) -> [u8] {
  signed_decimal(first) + if first == last { [] } else { ":".bytes + signed_decimal(last) }
}

spec fn written_cells(cells: Rect) -> [u8] {
  Rect { columns, rows } = cells
  "columns ".bytes
    + written(columns.start, columns.end - 1)
    + ", rows ".bytes
    + written(rows.start, rows.end - 1)
}

// The first and the last column that a message fills at its receiver.
spec fn placement(layout: Layout, message: Transfer) -> (Int, Int) {
  claim every column: Int, row: Int {
    fills(layout, message, column, row)
      == (result.0 <= column <= result.1 and message.cells.rows.has(row))
  }

  shift = message.laps * layout.columns
  (message.cells.columns.start + shift, message.cells.columns.end - 1 + shift)
}

// **Placed at.** A message's line gives its cells, and then the columns that they fill, unless
// those are the columns that they came from.
spec fn written_contents(layout: Layout, message: Transfer) -> [u8] {
  (first, last) = placement(layout, message)
  written_cells(message.cells)
    + if first == message.cells.columns.start {
      []
    } else {
      ", placed at columns ".bytes + written(first, last)
    }
}

pub fn contents(layout: Layout, message: Transfer) -> Text {
  proved require message.is_in_range()

  claim result == written_contents(layout, message)

  if message.laps == 0 { return "{message.cells}" }
  "{message.cells}, placed at columns {message.destination(layout).columns}"
}

fn print_sends(layout: Layout, messages: [Transfer]) {
  proved require every message in messages { message.is_in_range() }

  claim io.printed() == messages.flat_map(message => {
    "send to rank {message.receiver}: ".bytes + written_contents(layout, message) + "\n".bytes
  })

  for message in messages {
    Console.print("send to rank {message.receiver}: {contents(layout, message)}")
  }
}

fn print_receives(layout: Layout, messages: [Transfer]) {
  proved require every message in messages { message.is_in_range() }

  claim io.printed() == messages.flat_map(message => {
    "receive from rank {message.sender}: ".bytes + written_contents(layout, message) + "\n".bytes
  })

  for message in messages {
    Console.print("receive from rank {message.sender}: {contents(layout, message)}")
  }
}

pub fn print_borders(formulas: any Formulas, layout: Layout, rank: Int) {
  // Any rank of the layout gets both of its lists, once.
  claim succeeds == (0 <= rank < layout.across * layout.down)
  claim if succeeds {
    print_sends.calls.size == 1 and print_receives.calls.size == 1
  }

  if not layout.has_rank(rank) {
    fail BadArgument { message: "the rank must be from 0 to {layout.patch_count() - 1}" }
  }

  Console.print("rank {rank} owns {with_area(formulas.patch(layout, rank))}")
  print_sends(layout, formulas.sends(layout, rank))
  received = formulas.receives(layout, rank)
  print_receives(layout, received)

  found = coverage.check(Inbox.of(layout, rank, received, other => formulas.patch(layout, other)))
  for gap in found.gaps { Console.print("missing: {with_area(gap)}") }
  Console.print(
    "{found.missing.with_commas()} of {found.needed.with_commas()} border cells are missing"
  )
}
