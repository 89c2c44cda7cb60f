// Counting cells one by one, for claims. The checks get their figures from areas and totals, and
// these lemmas show that those come to the same. None of this is built into the program.
import ./geometry { Rect }

// A rectangle of any size, without its east and south edges.
pub spec data Region { west: Int, east: Int, north: Int, south: Int }

pub spec fn region_of(cells: Rect) -> Region {
  Region {
    west: cells.columns.start,
    east: cells.columns.end,
    north: cells.rows.start,
    south: cells.rows.end,
  }
}

pub spec fn Region.has(self, column: Int, row: Int) -> Bool {
  @west <= column < @east and @north <= row < @south
}

// Whether a rectangle has some cells, and they're all in the region.
pub spec fn Region.holds(self, piece: Rect) -> Bool {
  @west <= piece.columns.start < piece.columns.end <= @east
    and @north <= piece.rows.start < piece.rows.end <= @south
}

pub spec fn Region.all(self, test: fn(Int, Int) -> Bool) -> Bool {
  every row in @north..@south {
    every column in @west..@east { test(column, row) }
  }
}

// How many of its cells pass the test.
pub spec fn Region.count(self, test: fn(Int, Int) -> Bool) -> Int {
  range_list(@north, @south).sum(row => @count_in_row(row, test))
}

pub spec fn Region.count_in_row(self, row: Int, test: fn(Int, Int) -> Bool) -> Int {
  range_list(@west, @east).sum(column => Int(test(column, row)))
}

pub proof fn counts_nothing(region: Region, test: fn(Int, Int) -> Bool) {
  claim region.count(test) >= 0
  claim (region.count(test) == 0) == region.all((column, row) => not test(column, row))

  prove every row in region.north..region.south {
    region.count_in_row(row, test) >= 0
      and (region.count_in_row(row, test) == 0)
        == every column in region.west..region.east { not test(column, row) }
  } by {
    sums_nothing(region.west, region.east, column => Int(test(column, row)))
  }

  sums_nothing(region.north, region.south, row => region.count_in_row(row, test))
}

// The cells that pass a test and those that don't make up the whole area.
pub proof fn counts_the_rest(region: Region, test: fn(Int, Int) -> Bool) {
  claim region.count(test) + region.count((column, row) => not test(column, row))
    == max(region.east - region.west, 0) * max(region.south - region.north, 0)

  spec width = max(region.east - region.west, 0)
  prove every row in region.north..region.south {
    region.count_in_row(row, test) + region.count_in_row(row, (x, y) => not test(x, y)) == width
  }

  sums_to_a_constant(
    region.north,
    region.south,
    row => region.count_in_row(row, test),
    row => region.count_in_row(row, (x, y) => not test(x, y)),
    width,
  )
}

// If each cell that passes `whole` passes just one of the parts, their counts add up.
pub proof fn counts_add(
  region: Region,
  whole: fn(Int, Int) -> Bool,
  first: fn(Int, Int) -> Bool,
  second: fn(Int, Int) -> Bool,
) {
  require region.all((column, row) => {
    Int(whole(column, row)) == Int(first(column, row)) + Int(second(column, row))
  })

  claim region.count(whole) == region.count(first) + region.count(second)
}

pub proof fn counts_at_most(
  region: Region,
  part: fn(Int, Int) -> Bool,
  whole: fn(Int, Int) -> Bool,
) {
  require region.all((column, row) => not part(column, row) or whole(column, row))

  claim region.count(part) <= region.count(whole)
}

// Two counts are equal if the same cells pass in both, once those of `a` are moved east by `shift`.
pub proof fn counts_alike(
  a: Region,
  in_a: fn(Int, Int) -> Bool,
  b: Region,
  in_b: fn(Int, Int) -> Bool,
  shift: Int,
) {
  require a.all(
    (column, row) => in_a(column, row) == (b.has(column + shift, row) and in_b(column + shift, row))
  )
  require b.all((column, row) => not in_b(column, row) or a.has(column - shift, row))

  claim a.count(in_a) == b.count(in_b)

  prove every row in min(a.north, b.north)..max(a.south, b.south) {
    term(a.north, a.south, y => a.count_in_row(y, in_a), row)
      == term(b.north, b.south, y => b.count_in_row(y, in_b), row)
  } by {
    if a.north <= row < a.south and b.north <= row < b.south {
      sums_alike(
        a.west,
        a.east,
        column => Int(in_a(column, row)),
        b.west,
        b.east,
        column => Int(in_b(column, row)),
        shift,
      )
    }
  }

  sums_alike(
    a.north,
    a.south,
    row => a.count_in_row(row, in_a),
    b.north,
    b.south,
    row => b.count_in_row(row, in_b),
    0,
  )
}

// If some pieces hold each cell that passes once, and no other, their areas add up to the count.
pub proof fn counts_pieces(region: Region, pieces: [Rect], test: fn(Int, Int) -> Bool) {
  require every piece in pieces { region.holds(piece) }
  require region.all(
    (column, row) => pieces.count(piece => region_of(piece).has(column, row))
      == Int(test(column, row))
  )

  claim pieces.sum(piece => piece.cell_count()) == region.count(test)

  counts_first_pieces(region, pieces, pieces.size)
  counts_alike(
    region,
    test,
    region,
    (column, row) => layers(pieces, pieces.size, column, row) > 0,
    0,
  )
}

spec fn layers(pieces: [Rect], count: Int, column: Int, row: Int) -> Int {
  if 0 <= count <= pieces.size {
    pieces[..count].count(piece => region_of(piece).has(column, row))
  } else {
    0
  }
}

proof fn counts_first_pieces(region: Region, pieces: [Rect], count: Int) {
  require 0 <= count <= pieces.size
  require every piece in pieces { region.holds(piece) }
  require region.all((column, row) => layers(pieces, count, column, row) <= 1)
  decreases count

  claim pieces[..count].sum(piece => piece.cell_count())
    == region.count((column, row) => layers(pieces, count, column, row) > 0)

  if count == 0 {
    counts_nothing(region, (column, row) => layers(pieces, count, column, row) > 0)
  } else {
    last = region_of(pieces[count - 1])
    prove region.all(
      (column, row) => layers(pieces, count, column, row)
        == layers(pieces, count - 1, column, row) + Int(last.has(column, row))
    )
    counts_first_pieces(region, pieces, count - 1)
    counts_add(
      region,
      (column, row) => layers(pieces, count, column, row) > 0,
      (column, row) => layers(pieces, count - 1, column, row) > 0,
      (column, row) => last.has(column, row),
    )
    counts_alike(
      region,
      (column, row) => last.has(column, row),
      last,
      (column, row) => last.has(column, row),
      0,
    )
    counts_the_rest(last, (column, row) => last.has(column, row))
    counts_nothing(last, (column, row) => not last.has(column, row))
  }
}

// A term of a sum, which is 0 outside the sum's range.
spec fn term(from: Int, to: Int, f: fn(Int) -> Int, at: Int) -> Int {
  if from <= at < to { f(at) } else { 0 }
}

pub proof fn sums_nothing(from: Int, to: Int, f: fn(Int) -> Int) {
  require every at in from..to { f(at) >= 0 }
  decreases to - from

  claim range_list(from, to).sum(f) >= 0
  claim (range_list(from, to).sum(f) == 0) == every at in from..to { f(at) == 0 }

  if from < to { sums_nothing(from, to - 1, f) }
}

proof fn sums_to_a_constant(from: Int, to: Int, f: fn(Int) -> Int, g: fn(Int) -> Int, each: Int) {
  require every at in from..to { f(at) + g(at) == each }
  decreases to - from

  claim range_list(from, to).sum(f) + range_list(from, to).sum(g) == each * max(to - from, 0)

  if from < to { sums_to_a_constant(from, to - 1, f, g, each) }
}

proof fn sums_alike(
  a: Int,
  b: Int,
  f: fn(Int) -> Int,
  c: Int,
  d: Int,
  g: fn(Int) -> Int,
  shift: Int,
) {
  require every at in a..b { f(at) == term(c, d, g, at + shift) }
  require every at in c..d { g(at) == 0 or a <= at - shift < b }
  decreases max(b - a, 0) + max(d - c, 0)

  claim range_list(a, b).sum(f) == range_list(c, d).sum(g)

  if a < b and (d <= c or d < b + shift) {
    sums_alike(a, b - 1, f, c, d, g, shift)
  } else if c < d and (b <= a or b + shift < d) {
    sums_alike(a, b, f, c, d - 1, g, shift)
  } else if a < b {
    sums_alike(a, b - 1, f, c, d - 1, g, shift)
  }
}
