import ./formulas { Formulas, New }
import ./geometry { Patch, Rect, Span }
import ./layout { Layout }
import ./transfer { Transfer }

// Small enough to visit every cell. The border is often wider than a patch, or than the globe.
type Side = Int where 1 <= it <= 12
type Border = Int where 0 <= it <= 14
pub data Small { columns: Side, rows: Side, across: Side, down: Side, border: Border }

pub fn Small.layout(self) -> Layout {
  Layout {
    columns: max(@columns, @across),
    rows: max(@rows, @down),
    across: min(@columns, @across),
    down: min(@rows, @down),
    border: @border,
  }
}

pub fn rect(west: Int, east: Int, north: Int, south: Int) -> Rect {
  Rect { columns: Span { start: west, end: east }, rows: Span { start: north, end: south } }
}

// The new formulas with one mistake in rank 0's answers, for the checks to find.
pub type Faulty =
  | lost_send
  | lost_receive
  | repeated_send
  | repeated_receive
  | foreign_send
  | foreign_receive
  | wrong_owner
  | wide_patch
  | narrow_patch

pub Faulty is Formulas {
  fn patch(self, layout: Layout, rank: Int) -> Patch {
    var patch = New {}.patch(layout, rank)
    if rank == 0 and self is :wide_patch { patch.columns.end += 3 }
    if rank == 0 and self is :narrow_patch { patch.columns.end -= 1 }
    patch
  }

  fn owners(self, layout: Layout, columns: Span, row: Int) -> List<Int> {
    var owners = New {}.owners(layout, columns, row)
    if self is :wrong_owner and owners[0] == 0 { owners[0] = 1 }
    owners
  }

  fn sends(self, layout: Layout, rank: Int) -> List<Transfer> {
    var messages = New {}.sends(layout, rank)
    if rank == 0 and self is :lost_send { _ = messages.pop() }
    if rank == 0 and self is :repeated_send { messages.push(messages[0]) }

    // Rank 0 is told to send what rank 1 should.
    if rank == 0 and self is :foreign_send { messages.append(New {}.sends(layout, 1)) }
    if rank == 1 and self is :foreign_send { messages.clear() }
    messages
  }

  fn receives(self, layout: Layout, rank: Int) -> List<Transfer> {
    var messages = New {}.receives(layout, rank)
    if rank == 0 and self is :lost_receive { _ = messages.pop() }
    if rank == 0 and self is :repeated_receive { messages.push(messages[0]) }

    // Rank 0 is told to wait for what rank 1 should.
    if rank == 0 and self is :foreign_receive { messages.append(New {}.receives(layout, 1)) }
    if rank == 1 and self is :foreign_receive { messages.clear() }
    messages
  }
}
