// The commands that show the formulas' own answers: patches, owners and border lists.
import ./arguments { BadArgument }
import ./coverage
import ./formulas { Formulas }
import ./geometry { Rect, Span }
import ./layout { Layout }
import ./legacy { Legacy }
import ./split
import ./transfer { Transfer }

fn with_area(cells: Rect) -> Text { "{cells} ({cells.area().with_noun("cell", "cells")})" }

pub fn print_patches(layout: Layout) {
  for rank in 0..layout.patch_count() {
    now = split.patch(layout, rank)
    before = Legacy.patch(layout, rank)
    change = if now == before { "as before" } else { "was {with_area(before)}" }
    Console.print("rank {rank}: {with_area(now)}, {change}")
  }
}

pub fn print_owner(layout: Layout, column: Int, row: Int) {
  if not (0 <= row < layout.rows) {
    fail BadArgument { message: "the row must be from 0 to {layout.rows - 1}" }
  }

  // The old lookup only takes columns that are on the grid.
  on_grid = column.floor_mod(layout.columns)
  before = Legacy.owners(layout, Span { start: on_grid, end: on_grid + 1 }, row)[0]
  now = split.owner(layout, column, row)
  change = if now == before { "as before" } else { "was rank {before}" }
  Console.print("column {on_grid}, row {row}: rank {now}, {change}")
}

fn contents(layout: Layout, message: Transfer) -> Text {
  if message.laps == 0 { return "{message.cells}" }
  "{message.cells}, placed at columns {message.destination(layout).columns}"
}

pub fn print_borders(formulas: any Formulas, layout: Layout, rank: Int) {
  if not layout.has_rank(rank) {
    fail BadArgument { message: "the rank must be from 0 to {layout.patch_count() - 1}" }
  }

  Console.print("rank {rank} owns {with_area(formulas.patch(layout, rank))}")
  for message in formulas.sends(layout, rank) {
    Console.print("send to rank {message.to}: {contents(layout, message)}")
  }

  received = formulas.receives(layout, rank)
  for message in received {
    Console.print("receive from rank {message.from}: {contents(layout, message)}")
  }

  found = coverage.check(layout, rank, received, other => formulas.patch(layout, other))
  for gap in found.gaps { Console.print("missing: {with_area(gap)}") }
  Console.print(
    "{found.missing().with_commas()} of {found.needed.with_commas()} border cells are missing"
  )
}
