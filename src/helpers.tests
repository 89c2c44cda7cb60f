import ./geometry { Rect, Span }
import ./layout { Layout }

// Small enough to visit every cell. The border is often wider than a patch, or than the globe.
type Side = Int where 1 <= it <= 12
type Border = Int where 0 <= it <= 14
pub data Small { columns: Side, rows: Side, across: Side, down: Side, border: Border }

pub fn Small.layout(self) -> Layout {
  Layout {
    columns: max(@columns, @across),
    rows: max(@rows, @down),
    across: min(@columns, @across),
    down: min(@rows, @down),
    border: @border,
  }
}

pub fn rect(west: Int, east: Int, north: Int, south: Int) -> Rect {
  Rect { columns: Span { start: west, end: east }, rows: Span { start: north, end: south } }
}
