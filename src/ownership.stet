// Checks a split and its lookup against each other, at every cell.
import ./formulas { Formulas }
import ./geometry { Rect, Span }
import ./layout { Layout }

// How many cells to look up in one call, so that a long row doesn't have to fit in memory.
const batch_size = 4096

// Both are 0 only if each cell is in exactly one patch, and the lookup names that patch.
pub data Ownership {
  unowned: Int,   // cells that aren't in the patch that the lookup names
  surplus: i128,  // cells of a patch that the lookup doesn't give to it, or that are off the grid
}

pub fn Ownership.is_sound(self) -> Bool { @unowned == 0 and @surplus == 0 }

pub fn check(formulas: any Formulas, layout: Layout, patches: [Rect]) -> Ownership {
  var agreed = 0
  for row in 0..layout.rows {
    for start in 0..layout.columns by batch_size {
      columns = Span { start, end: min(start + batch_size, layout.columns) }
      for at, owner in formulas.owners(layout, columns, row) {
        if patches.get(owner) is some(patch) and patch.has(start + at, row) { agreed += 1 }
      }
    }
  }

  Ownership {
    unowned: layout.cell_count() - agreed,
    surplus: patches.sum(patch => i128(patch.area())) - agreed,
  }
}
