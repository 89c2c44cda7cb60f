// The new split along one direction.
//
// Patch i starts at i * cells / patches, rounded down, which spreads the leftover cells evenly.
// The same formula carries on around the globe: patch -1 is the last patch, one lap to the west.
import ./geometry { Span }
import ./layout { Count, max_count, max_distance }

pub data Axis { cells: Count, patches: Count } where patches <= cells

pub spec fn Axis.boundary(self, index: Int) -> Int { (index * @cells).floor_div(@patches) }

pub proof fn Axis.repeats_each_lap(self, index: Int, laps: Int) {
  claim @boundary(index + laps * @patches) == @boundary(index) + laps * @cells
}

pub fn Axis.patch(self, index: Int) -> Span {
  proved require -max_count <= index <= max_count

  claim result.start == @boundary(index) and result.end == @boundary(index + 1)
  claim result.start < result.end
  claim if 0 <= index < @patches { 0 <= result.start and result.end <= @cells }

  // Each patch has the average size, rounded down or up.
  claim @cells / @patches <= result.end - result.start <= @cells.ceil_div(@patches)

  Span {
    start: (index * @cells).floor_div(@patches),
    end: ((index + 1) * @cells).floor_div(@patches),
  }
}

pub fn Axis.owner(self, position: Int) -> Int {
  proved require -max_distance <= position <= max_distance

  claim @boundary(result) <= position < @boundary(result + 1)
  claim every index: Int { (@boundary(index) <= position) == (index <= result) }
  claim if 0 <= position < @cells { 0 <= result < @patches }

  // No patch is empty, so an index is no further from 0 than its cells are.
  claim min(position, 0) <= result <= max(position, 0)

  ((position + 1) * @patches - 1).floor_div(@cells)
}

// The indexes of the patches that hold any of these positions.
pub fn Axis.owners(self, positions: Span) -> Span {
  proved require -max_distance <= positions.start < positions.end <= max_distance

  claim every index: Int {
    result.has(index)
      == (positions.start < @boundary(index + 1) and @boundary(index) < positions.end)
  }

  Span { start: @owner(positions.start), end: @owner(positions.end - 1) + 1 }
}
