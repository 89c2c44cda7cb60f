// Runs and rectangles of cells.

// The positions from start up to end, without end. It's empty unless start is below end.
pub data Span { start: Int, end: Int }

pub data Rect { columns: Span, rows: Span }
