// The new split along one direction.
//
// Patch i starts at i * cells / patches, rounded down, which spreads the leftover cells evenly.
// The same formula carries on around the globe: patch -1 is the last patch, one lap to the west.
import ./geometry { Span }
import ./layout { Count }

pub data Axis { cells: Count, patches: Count } where patches <= cells

pub spec fn Axis.boundary(self, index: Int) -> Int { (index * @cells).floor_div(@patches) }

pub fn Axis.patch(self, index: Int) -> Span {
  claim result.start == @boundary(index) and result.end == @boundary(index + 1)
  claim result.start < result.end
  claim if 0 <= index < @patches { 0 <= result.start and result.end <= @cells }

  // Each patch has the average size, rounded down or up.
  claim @cells / @patches <= result.end - result.start <= @cells.ceil_div(@patches)

  Span {
    start: (index * @cells).floor_div(@patches),
    end: ((index + 1) * @cells).floor_div(@patches),
  }
}

pub fn Axis.owner(self, position: Int) -> Int {
  claim every index: Int { (@boundary(index) <= position) == (index <= result) }
  claim if 0 <= position < @cells { 0 <= result < @patches }

  ((position + 1) * @patches - 1).floor_div(@cells)
}
