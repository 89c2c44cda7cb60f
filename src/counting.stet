// Counting cells one by one, for claims. The checks get their figures from areas and totals, and
// these lemmas show that those come to the same. None of this is built into the program.
import ./geometry { Rect }

// A rectangle of any size, without its east and south edges.
pub spec data Region { west: Int, east: Int, north: Int, south: Int }

pub spec fn region_of(cells: Rect) -> Region {
  Region {
    west: cells.columns.start,
    east: cells.columns.end,
    north: cells.rows.start,
    south: cells.rows.end,
  }
}

pub spec fn Region.has(self, column: Int, row: Int) -> Bool {
  @west <= column < @east and @north <= row < @south
}

pub spec fn Region.all(self, test: fn(Int, Int) -> Bool) -> Bool {
  every row in @north..@south {
    every column in @west..@east { test(column, row) }
  }
}

// How many of its cells pass the test.
pub spec fn Region.count(self, test: fn(Int, Int) -> Bool) -> Int {
  range_list(@north, @south).sum(row => @count_in_row(row, test))
}

pub spec fn Region.count_in_row(self, row: Int, test: fn(Int, Int) -> Bool) -> Int {
  range_list(@west, @east).sum(column => Int(test(column, row)))
}

pub proof fn counts_nothing(region: Region, test: fn(Int, Int) -> Bool) {
  claim region.count(test) >= 0
  claim (region.count(test) == 0) == region.all((column, row) => not test(column, row))

  prove every row in region.north..region.south {
    region.count_in_row(row, test) >= 0
      and (region.count_in_row(row, test) == 0)
        == every column in region.west..region.east { not test(column, row) }
  } by {
    sums_nothing(region.west, region.east, column => Int(test(column, row)))
  }

  sums_nothing(region.north, region.south, row => region.count_in_row(row, test))
}

// The cells that pass a test and those that don't make up the whole area.
pub proof fn counts_the_rest(region: Region, test: fn(Int, Int) -> Bool) {
  claim region.count(test) + region.count((column, row) => not test(column, row))
    == max(region.east - region.west, 0) * max(region.south - region.north, 0)
}

// If each cell that passes `whole` passes just one of the parts, their counts add up.
pub proof fn counts_add(
  region: Region,
  whole: fn(Int, Int) -> Bool,
  first: fn(Int, Int) -> Bool,
  second: fn(Int, Int) -> Bool,
) {
  require region.all((column, row) => {
    Int(whole(column, row)) == Int(first(column, row)) + Int(second(column, row))
  })

  claim region.count(whole) == region.count(first) + region.count(second)
}

// Two counts are equal if the same cells pass in both, once those of `a` are moved east by `shift`.
pub proof fn counts_alike(
  a: Region,
  in_a: fn(Int, Int) -> Bool,
  b: Region,
  in_b: fn(Int, Int) -> Bool,
  shift: Int,
) {
  require a.all(
    (column, row) => in_a(column, row) == (b.has(column + shift, row) and in_b(column + shift, row))
  )
  require b.all((column, row) => not in_b(column, row) or a.has(column - shift, row))

  claim a.count(in_a) == b.count(in_b)

  prove every row in min(a.north, b.north)..max(a.south, b.south) {
    term(a.north, a.south, y => a.count_in_row(y, in_a), row)
      == term(b.north, b.south, y => b.count_in_row(y, in_b), row)
  } by {
    sums_nothing(a.west, a.east, column => Int(in_a(column, row)))
    sums_nothing(b.west, b.east, column => Int(in_b(column, row)))
    if a.north <= row < a.south and b.north <= row < b.south {
      sums_alike(
        a.west,
        a.east,
        column => Int(in_a(column, row)),
        b.west,
        b.east,
        column => Int(in_b(column, row)),
        shift,
      )
    }
  }

  sums_alike(
    a.north,
    a.south,
    row => a.count_in_row(row, in_a),
    b.north,
    b.south,
    row => b.count_in_row(row, in_b),
    0,
  )
}

// A term of a sum, which is 0 outside the sum's range.
spec fn term(from: Int, to: Int, f: fn(Int) -> Int, at: Int) -> Int {
  if from <= at < to { f(at) } else { 0 }
}

pub proof fn sums_nothing(from: Int, to: Int, f: fn(Int) -> Int) {
  require every at in from..to { f(at) >= 0 }
  decreases to - from

  claim range_list(from, to).sum(f) >= 0
  claim (range_list(from, to).sum(f) == 0) == every at in from..to { f(at) == 0 }

  if from < to { sums_nothing(from, to - 1, f) }
}

proof fn sums_alike(
  a: Int,
  b: Int,
  f: fn(Int) -> Int,
  c: Int,
  d: Int,
  g: fn(Int) -> Int,
  shift: Int,
) {
  require every at in a..b { f(at) == term(c, d, g, at + shift) }
  require every at in c..d { g(at) == 0 or a <= at - shift < b }
  decreases max(b - a, 0) + max(d - c, 0)

  claim range_list(a, b).sum(f) == range_list(c, d).sum(g)

  if a < b and (d <= c or d < b + shift) {
    sums_alike(a, b - 1, f, c, d, g, shift)
  } else if c < d and (b <= a or b + shift < d) {
    sums_alike(a, b, f, c, d - 1, g, shift)
  } else if a < b {
    sums_alike(a, b - 1, f, c, d - 1, g, shift)
  }
}
