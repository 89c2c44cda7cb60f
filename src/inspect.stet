// The commands that show patches and owners, with the old answer beside the new one.
import ./arguments { BadArgument }
import ./geometry { Rect, Span }
import ./layout { Layout }
import ./legacy { Legacy }
import ./split

fn with_area(cells: Rect) -> Text { "{cells} ({cells.area().with_noun("cell", "cells")})" }

pub fn print_patches(layout: Layout) {
  for rank in 0..layout.patch_count() {
    now = split.patch(layout, rank)
    before = Legacy.patch(layout, rank)
    change = if now == before { "as before" } else { "was {with_area(before)}" }
    Console.print("rank {rank}: {with_area(now)}, {change}")
  }
}

pub fn print_owner(layout: Layout, column: Int, row: Int) {
  if not (0 <= row < layout.rows) {
    fail BadArgument { message: "the row must be from 0 to {layout.rows - 1}" }
  }

  // The old lookup only takes columns that are on the grid.
  on_grid = column.floor_mod(layout.columns)
  before = Legacy.owners(layout, Span { start: on_grid, end: on_grid + 1 }, row)[0]
  now = split.owner(layout, column, row)
  change = if now == before { "as before" } else { "was rank {before}" }
  Console.print("column {on_grid}, row {row}: rank {now}, {change}")
}
