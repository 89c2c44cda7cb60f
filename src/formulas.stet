// The old formulas and the new behind one interface, so that the same checks judge both.
import ./borders
import ./geometry { Rect, Span }
import ./layout { Layout }
import ./legacy { Legacy }
import ./split
import ./transfer { Transfer }

// The claims are all that the checks take for granted. An answer can be wrong in any other way.
pub trait Formulas {
  patch(self, layout: Layout, rank: Int) -> Rect
    require layout.has_rank(rank)
    claim result.is_in_range()

  owners(self, layout: Layout, columns: Span, row: Int) -> List<Int>
    require 0 <= columns.start <= columns.end <= layout.columns and 0 <= row < layout.rows
    claim result.size == columns.end - columns.start

  sends(self, layout: Layout, rank: Int) -> List<Transfer>
  receives(self, layout: Layout, rank: Int) -> List<Transfer>
}

pub data Old {}

pub Old is Formulas {
  fn patch(self, layout: Layout, rank: Int) -> Rect { Legacy.patch(layout, rank) }

  fn owners(self, layout: Layout, columns: Span, row: Int) -> List<Int> {
    Legacy.owners(layout, columns, row)
  }

  fn sends(self, layout: Layout, rank: Int) -> List<Transfer> { Legacy.sends(layout, rank) }
  fn receives(self, layout: Layout, rank: Int) -> List<Transfer> { Legacy.receives(layout, rank) }
}

pub data New {}

pub New is Formulas {
  fn patch(self, layout: Layout, rank: Int) -> Rect { split.patch(layout, rank) }

  fn owners(self, layout: Layout, columns: Span, row: Int) -> List<Int> {
    List.filled_by(columns.size(), at => split.owner(layout, columns.start + at, row))
  }

  fn sends(self, layout: Layout, rank: Int) -> List<Transfer> { borders.sends(layout, rank) }
  fn receives(self, layout: Layout, rank: Int) -> List<Transfer> { borders.receives(layout, rank) }
}

pub fn Formulas.patches(self, layout: Layout) -> List<Rect> {
  claim result.size == layout.patch_count()
  claim every patch in result { patch.is_in_range() }

  List.filled_by(layout.patch_count(), rank => @patch(layout, rank))
}
