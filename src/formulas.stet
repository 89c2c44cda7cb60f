// The old formulas and the new behind one interface, so that the same checks judge both.
import ./borders
import ./geometry { Patch, Rect, Span }
import ./layout { Layout }
import ./legacy { Legacy }
import ./split
import ./transfer { Transfer, are_in_range }

// The types and claims are all that the checks take for granted. An answer can be wrong in any
// other way.
pub trait Formulas {
  patch(self, layout: Layout, rank: Int) -> Patch
    require layout.has_rank(rank)

  owners(self, layout: Layout, columns: Span, row: Int) -> List<Int>
    require 0 <= columns.start <= columns.end <= layout.columns and 0 <= row < layout.rows
    claim result.size == columns.end - columns.start

  sends(self, layout: Layout, rank: Int) -> List<Transfer>
    require layout.has_rank(rank)
    claim every message in result { message.is_in_range() }

  receives(self, layout: Layout, rank: Int) -> List<Transfer>
    require layout.has_rank(rank)
    claim are_in_range(result)
}

pub data Old {}

// Nothing is proved of C code, so each answer is tested against the trait's claims.
pub Old is Formulas {
  fn patch(self, layout: Layout, rank: Int) -> Patch {
    Patch.of(Legacy.patch(layout, rank)) else panic("the C module's patches are near the grid")
  }

  fn owners(self, layout: Layout, columns: Span, row: Int) -> List<Int> {
    owners = Legacy.owners(layout, columns, row)
    if owners.size != columns.size() { panic("the C module names one owner for each cell") }
    owners
  }

  fn sends(self, layout: Layout, rank: Int) -> List<Transfer> {
    checked(Legacy.sends(layout, rank))
  }

  fn receives(self, layout: Layout, rank: Int) -> List<Transfer> {
    checked(Legacy.receives(layout, rank))
  }
}

fn checked(take messages: List<Transfer>) -> List<Transfer> {
  claim result == old messages and are_in_range(result)

  var cells = 0
  for at, message in messages {
    invariant 0 <= cells and cells == messages[..at].sum(earlier => earlier.cells.cell_count())

    if not message.is_in_range() { panic("the C module's messages are near the grid") }
    cells = cells.checked_add(message.cells.area())
      else panic("the cells of one of the C module's lists fit in an Int")
  }

  messages
}

pub data New {}

pub New is Formulas {
  fn patch(self, layout: Layout, rank: Int) -> Patch { split.patch(layout, rank) }

  fn owners(self, layout: Layout, columns: Span, row: Int) -> List<Int> {
    List.filled_by(columns.size(), at => split.owner(layout, columns.start + at, row))
  }

  fn sends(self, layout: Layout, rank: Int) -> List<Transfer> { borders.sends(layout, rank) }

  fn receives(self, layout: Layout, rank: Int) -> List<Transfer> {
    messages = borders.receives(layout, rank)
    proof borders.are_small_enough(layout, rank, messages)
    messages
  }
}

pub fn Formulas.patches(self, layout: Layout) -> List<Rect> {
  claim result.size == layout.patch_count()
  claim every patch in result { patch.is_in_range() }

  List.filled_by(layout.patch_count(), rank => @patch(layout, rank))
}
