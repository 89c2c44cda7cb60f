// Checks a split and its lookup against each other, at every cell.
part proofs/ownership

import ./counting { Region, region_of }
import ./formulas { Formulas }
import ./geometry { Rect, Span }
import ./layout { Layout }

// How many cells to look up in one call, so that a long row doesn't have to fit in memory.
const batch_size = 4096

// Both are 0 only if each cell is in exactly one patch, and the lookup names that patch.
pub data Ownership {
  unowned: Int,   // cells that aren't in the patch that the lookup names
  surplus: i128,  // cells of a patch that the lookup doesn't give to it, or that are off the grid
}

pub fn Ownership.is_sound(self) -> Bool { @unowned == 0 and @surplus == 0 }

// A lookup's answers for the whole grid, row by row.
pub data Lookup { rows: List<List<Int>> }

spec fn Lookup.owner(self, column: Int, row: Int) -> Int {
  if 0 <= row < @rows.size and 0 <= column < @rows[row].size { @rows[row][column] } else { -1 }
}

spec fn grid_of(layout: Layout) -> Region {
  Region { west: 0, east: layout.columns, north: 0, south: layout.rows }
}

// Whether a cell is in the patch that the lookup names.
spec fn is_owned(patches: [Rect], lookup: Lookup, column: Int, row: Int) -> Bool {
  rank = lookup.owner(column, row)
  0 <= rank < patches.size and region_of(patches[rank]).has(column, row)
}

spec fn is_given_to(layout: Layout, lookup: Lookup, rank: Int, column: Int, row: Int) -> Bool {
  grid_of(layout).has(column, row) and lookup.owner(column, row) == rank
}

spec fn surplus_of(layout: Layout, patches: [Rect], lookup: Lookup, rank: Int) -> Int {
  if not (0 <= rank < patches.size) { return 0 }
  region_of(patches[rank])
    .count((column, row) => not is_given_to(layout, lookup, rank, column, row))
}

// **Owners.** Both figures are what counting the cells one by one would give.
pub spec fn Ownership.describes(self, layout: Layout, patches: [Rect], lookup: Lookup) -> Bool {
  @unowned == grid_of(layout).count((column, row) => not is_owned(patches, lookup, column, row))
    and @surplus
      == range_list(0, patches.size).sum(rank => surplus_of(layout, patches, lookup, rank))
}

// So the check passes exactly when no patch leaves the grid, and each cell is in the patch that the
// lookup names and in no other.
pub proof fn is_sound_if_cells_have_one_owner(
  found: Ownership,
  layout: Layout,
  patches: [Rect],
  lookup: Lookup,
) {
  require found.describes(layout, patches, lookup)

  claim found.is_sound()
    == ((every patch in patches {
      region_of(patch).all((column, row) => grid_of(layout).has(column, row))
    })
      and grid_of(layout).all((column, row) => {
        0 <= lookup.owner(column, row) < patches.size and every rank, patch in patches {
          region_of(patch).has(column, row) == (rank == lookup.owner(column, row))
        }
      }))

  figures_are_zero_when_no_cell_counts(layout, patches, lookup)
}

// A claim can't name the calls of a trait's member, so the check makes them through this.
fn look_up(formulas: any Formulas, layout: Layout, columns: Span, row: Int) -> List<Int> {
  require 0 <= columns.start <= columns.end <= layout.columns and 0 <= row < layout.rows

  formulas.owners(layout, columns, row)
}

// Whether the formulas' answers so far have all been this lookup's.
pub spec fn has_answered_as(lookup: Lookup) -> Bool {
  every look_up(_, _, columns, row) returned owners {
    every at, owner in owners { owner == lookup.owner(columns.start + at, row) }
  }
}

pub fn check(formulas: any Formulas, layout: Layout, patches: [Rect]) -> Ownership {
  proved require every patch in patches { patch.is_in_range() }

  claim before look_up(_, asked, _, _) { asked == layout }
  claim every lookup: Lookup {
    if has_answered_as(lookup) { result.describes(layout, patches, lookup) }
  } by {
    figures_follow_from_owned_cells(layout, patches, lookup)
  }

  var agreed = 0
  for row in 0..layout.rows {
    invariant has_counted_up_to(layout, patches, 0, row, agreed)

    for start in 0..layout.columns by batch_size {
      invariant has_counted_up_to(layout, patches, min(start, layout.columns), row, agreed)

      columns = Span { start, end: min(start + batch_size, layout.columns) }
      for at, owner in look_up(formulas, layout, columns, row) {
        invariant has_counted_up_to(layout, patches, start + at, row, agreed)

        if patches.get(owner) is some(patch) and patch.has(start + at, row) { agreed += 1 }
      }
    }
  }

  Ownership {
    unowned: layout.cell_count() - agreed,
    surplus: patches.sum(patch => i128(patch.area())) - agreed,
  }
}
