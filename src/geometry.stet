// Runs and rectangles of cells.

// The positions from start up to end, without end. It's empty unless start is below end.
pub data Span { start: Int, end: Int }

pub fn Span.has(self, position: Int) -> Bool { @start <= position < @end }

pub fn Span.size(self) -> Int { max(@end - @start, 0) }

pub fn Span.overlap(self, other: Span) -> Span {
  Span { start: max(@start, other.start), end: min(@end, other.end) }
}

pub fn Span.grown(self, margin: Int) -> Span { Span { start: @start - margin, end: @end + margin } }

pub data Rect { columns: Span, rows: Span }

pub fn Rect.has(self, column: Int, row: Int) -> Bool { @columns.has(column) and @rows.has(row) }

pub fn Rect.overlap(self, other: Rect) -> Rect {
  Rect { columns: @columns.overlap(other.columns), rows: @rows.overlap(other.rows) }
}

pub fn Rect.grown(self, margin: Int) -> Rect {
  Rect { columns: @columns.grown(margin), rows: @rows.grown(margin) }
}

pub fn Rect.moved_east(self, distance: Int) -> Rect {
  Rect { ..self, columns: Span { start: @columns.start + distance, end: @columns.end + distance } }
}

pub fn Rect.area(self) -> Int { @columns.size() * @rows.size() }

// People see the first and the last position, as in Fortran.
Span is Shown {
  fn text(self) -> Text {
    if @size() == 1 { "{@start}" } else { "{@start}:{@end - 1}" }
  }
}

Rect is Shown {
  fn text(self) -> Text { "columns {@columns}, rows {@rows}" }
}
