// Runs and rectangles of cells.

// The positions from start up to end, without end. It's empty unless start is below end.
pub data Span { start: Int, end: Int }

pub fn Span.has(self, position: Int) -> Bool { @start <= position < @end }

pub fn Span.size(self) -> Int { max(@end - @start, 0) }

pub data Rect { columns: Span, rows: Span }

pub fn Rect.has(self, column: Int, row: Int) -> Bool { @columns.has(column) and @rows.has(row) }
