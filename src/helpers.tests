import ./geometry { Rect, Span }
import ./layout { Layout }

// Small enough to visit every cell. The border is often wider than a patch, or than the globe.
type Side = Int where 1 <= it <= 12
type Border = Int where 0 <= it <= 14
pub data Small { columns: Side, rows: Side, across: Side, down: Side, border: Border }

pub fn Small.layout(self) -> Layout {
  Layout {
    columns: max(@columns, @across),
    rows: max(@rows, @down),
    across: min(@columns, @across),
    down: min(@rows, @down),
    border: @border,
  }
}

// A grid that divides evenly. Here the drawn columns and rows are those of one patch.
pub fn Small.even_layout(self, min_side: Int = 1) -> Layout {
  Layout {
    columns: max(@columns, min_side) * @across,
    rows: max(@rows, min_side) * @down,
    across: @across,
    down: @down,
    border: @border,
  }
}

// Three patches around the globe, which are columns 0:3, 4:7 and 8:11.
pub const even_ring = Layout { columns: 12, rows: 2, across: 3, down: 1, border: 1 }

// The same with a leftover column, which both sets of formulas give to the last patch.
pub const uneven_ring = Layout { ..even_ring, columns: 13 }

pub fn rect(west: Int, east: Int, north: Int, south: Int) -> Rect {
  Rect { columns: Span { start: west, end: east }, rows: Span { start: north, end: south } }
}
