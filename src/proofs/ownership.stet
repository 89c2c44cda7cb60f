// Why one count of the owned cells gives both of the ownership check's figures.
part of ownership

spec fn has_counted_up_to(
  layout: Layout,
  patches: [Rect],
  column: Int,
  row: Int,
  agreed: Int,
) -> Bool {
  0 <= agreed <= row * layout.columns + column and every lookup: Lookup {
    if has_answered_as(lookup) { agreed == owned_before(layout, patches, lookup, column, row) }
  }
}

// How many of the cells that come before this one are owned.
spec fn owned_before(
  layout: Layout,
  patches: [Rect],
  lookup: Lookup,
  column: Int,
  row: Int,
) -> Int {
  Region { ..grid_of(layout), south: row }.count((x, y) => is_owned(patches, lookup, x, y))
    + Region { ..grid_of(layout), east: column }.count_in_row(
      row,
      (x, y) => is_owned(patches, lookup, x, y),
    )
}

proof fn figures_follow_from_owned_cells(layout: Layout, patches: [Rect], lookup: Lookup) {
  spec grid = grid_of(layout)
  spec owned = grid.count((column, row) => is_owned(patches, lookup, column, row))

  claim owned == owned_before(layout, patches, lookup, 0, layout.rows)
  claim grid.count((column, row) => not is_owned(patches, lookup, column, row))
    == layout.columns * layout.rows - owned
  claim range_list(0, patches.size).sum(rank => surplus_of(layout, patches, lookup, rank))
    == patches.sum(patch => patch.cell_count()) - owned

  counting.counts_the_rest(grid, (column, row) => is_owned(patches, lookup, column, row))
  surplus_of_first(layout, patches, lookup, patches.size)
  prove grid.count(
    (column, row) => is_owned(patches, lookup, column, row)
      and lookup.owner(column, row) < patches.size
  ) == owned
}

// Each owned cell has just one owner, so the first patches' surplus is their area less their share.
proof fn surplus_of_first(layout: Layout, patches: [Rect], lookup: Lookup, count: Int) {
  require 0 <= count <= patches.size
  decreases count

  claim range_list(0, count).sum(rank => surplus_of(layout, patches, lookup, rank))
    == patches[..count].sum(patch => patch.cell_count()) - grid_of(layout).count(
      (column, row) => is_owned(patches, lookup, column, row) and lookup.owner(column, row) < count
    )

  if count == 0 {
    counting.counts_nothing(
      grid_of(layout),
      (column, row) => is_owned(patches, lookup, column, row) and lookup.owner(column, row) < count,
    )
  } else {
    last = count - 1
    patch = region_of(patches[last])
    surplus_of_first(layout, patches, lookup, last)
    counting.counts_add(
      grid_of(layout),
      (column, row) => is_owned(patches, lookup, column, row) and lookup.owner(column, row) < count,
      (column, row) => is_owned(patches, lookup, column, row) and lookup.owner(column, row) < last,
      (column, row) => is_owned(patches, lookup, column, row) and lookup.owner(column, row) == last,
    )
    counting.counts_alike(
      grid_of(layout),
      (column, row) => is_owned(patches, lookup, column, row) and lookup.owner(column, row) == last,
      patch,
      (column, row) => is_given_to(layout, lookup, last, column, row),
      0,
    )
    counting.counts_the_rest(patch, (column, row) => is_given_to(layout, lookup, last, column, row))
  }
}

proof fn figures_are_zero_when_no_cell_counts(layout: Layout, patches: [Rect], lookup: Lookup) {
  claim (grid_of(layout).count((column, row) => not is_owned(patches, lookup, column, row)) == 0)
    == grid_of(layout).all((column, row) => is_owned(patches, lookup, column, row))
  claim (range_list(0, patches.size).sum(rank => surplus_of(layout, patches, lookup, rank)) == 0)
    == every rank, patch in patches {
      region_of(patch).all((column, row) => is_given_to(layout, lookup, rank, column, row))
    }

  counting.counts_nothing(
    grid_of(layout),
    (column, row) => not is_owned(patches, lookup, column, row),
  )
  prove every rank, patch in patches {
    surplus_of(layout, patches, lookup, rank) >= 0
      and (surplus_of(layout, patches, lookup, rank) == 0)
        == region_of(patch).all((column, row) => is_given_to(layout, lookup, rank, column, row))
  } by {
    counting.counts_nothing(
      region_of(patch),
      (column, row) => not is_given_to(layout, lookup, rank, column, row),
    )
  }
}
