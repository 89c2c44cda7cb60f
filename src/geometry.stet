// Runs and rectangles of cells.
import ./layout { Count, max_count }

pub spec fn fits(number: Int) -> Bool { Int.min_value() <= number <= Int.max_value() }

// The positions from start up to end, without end. It's empty unless start is below end.
pub data Span { start: Int, end: Int }

pub fn Span.has(self, position: Int) -> Bool { @start <= position < @end }

pub fn Span.size(self) -> Int {
  proved require fits(@end - @start)

  claim result == @length()

  max(@end - @start, 0)
}

// The size, for claims to use without relying on the code that they judge.
pub spec fn Span.length(self) -> Int {
  if @start < @end { @end - @start } else { 0 }
}

fn Span.is_in_range(self) -> Bool {
  -max_count <= @start <= max_count and -max_count <= @end <= max_count
}

pub fn Span.overlap(self, other: Span) -> Span {
  Span { start: max(@start, other.start), end: min(@end, other.end) }
}

pub fn Span.grown(self, margin: Int) -> Span {
  proved require @is_in_range(), 0 <= margin <= max_count

  Span { start: @start - margin, end: @end + margin }
}

// The places that the span passes on a ring of this size, each once and in rising order.
// It's inline, since a move calls it for every sender.
pub inline fn Span.on_ring(self, size: Count) -> [Span; 2] {
  proved require fits(@end - @start)

  claim 0 <= result[0].start and result[0].end <= result[1].start
  claim 0 <= result[1].start and result[1].end <= size
  claim every position in @start..@end {
    result[0].has(position.floor_mod(size)) or result[1].has(position.floor_mod(size))
  }

  start = @start.floor_mod(size)
  end = start + min(@size(), size)  // one lap passes every place
  [Span { start: 0, end: end - size }, Span { start, end: min(end, size) }]
}

pub data Rect { columns: Span, rows: Span }

pub fn Rect.has(self, column: Int, row: Int) -> Bool { @columns.has(column) and @rows.has(row) }

pub fn Rect.first_cell(self) -> (Int, Int) { (@columns.start, @rows.start) }

// Near enough to the largest grid that its area, and its border's, fit in an Int.
pub fn Rect.is_in_range(self) -> Bool { @columns.is_in_range() and @rows.is_in_range() }

pub type Patch = Rect where it.is_in_range()

pub fn Rect.overlap(self, other: Rect) -> Rect {
  Rect { columns: @columns.overlap(other.columns), rows: @rows.overlap(other.rows) }
}

pub fn Rect.grown(self, margin: Int) -> Rect {
  proved require @is_in_range(), 0 <= margin <= max_count

  Rect { columns: @columns.grown(margin), rows: @rows.grown(margin) }
}

pub fn Rect.moved_east(self, distance: Int) -> Rect {
  proved require fits(@columns.start + distance), fits(@columns.end + distance)

  Rect { ..self, columns: Span { start: @columns.start + distance, end: @columns.end + distance } }
}

pub spec fn Rect.cell_count(self) -> Int { @columns.length() * @rows.length() }

pub spec fn Rect.is_measurable(self) -> Bool {
  fits(@columns.end - @columns.start) and fits(@rows.end - @rows.start) and fits(@cell_count())
}

pub fn Rect.area(self) -> Int {
  proved require @is_measurable()

  claim result == @cell_count()

  @columns.size() * @rows.size()
}

pub fn Rect.is_empty(self) -> Bool { @columns.start >= @columns.end or @rows.start >= @rows.end }

pub spec fn Rect.is_part_of(self, whole: Rect) -> Bool {
  whole.columns.start <= @columns.start < @columns.end <= whole.columns.end
    and whole.rows.start <= @rows.start < @rows.end <= whole.rows.end
}

// What's left when a hole is cut out, as up to four rectangles.
pub fn Rect.without(self, hole: Rect) -> List<Rect> {
  claim every column: Int, row: Int {
    result.count(piece => piece.has(column, row))
      == Int(@has(column, row) and not hole.has(column, row))
  }

  claim every piece in result { piece.is_part_of(self) }

  cut = @overlap(hole)
  pieces: List<Rect> = if cut.is_empty() {
    [self]
  } else {
    [
      Rect { columns: @columns, rows: Span { start: @rows.start, end: cut.rows.start } },
      Rect { columns: Span { start: @columns.start, end: cut.columns.start }, rows: cut.rows },
      Rect { columns: Span { start: cut.columns.end, end: @columns.end }, rows: cut.rows },
      Rect { columns: @columns, rows: Span { start: cut.rows.end, end: @rows.end } },
    ]
  }

  pieces.filter(piece => not piece.is_empty())
}

// People see the first and the last position, as in Fortran.
Span is Shown {
  fn text(self) -> Text {
    last = i128(@end) - 1
    if last == @start { "{@start}" } else { "{@start}:{last}" }
  }
}

Rect is Shown {
  fn text(self) -> Text { "columns {@columns}, rows {@rows}" }
}
