// Any split along one direction, given by as many of its boundaries as are known.
//
// Between two known boundaries, patches share the cells by the new formula. So the new split needs
// only the grid's two edges, and part of another split can be used without reading all of it.
part proofs/cuts

import ./axis { Axis }
import ./geometry { Span }
import ./layout { Count, Width, max_distance }

// The patch with this index starts at this position.
pub data Pin { index: Width, position: Width }

// Whether there are patches between two pins, and at least a cell for each.
fn has_room(low: Pin, high: Pin) -> Bool {
  0 < high.index - low.index <= high.position - low.position
}

pub type Cuts { pub readonly cells: Count, pub readonly patches: Count, pins: List<Pin> }
  claim @pins.size >= 2 and @pins[0].index == 0 and @pins[0].position == 0
  claim @pins[@pins.size - 1].index == @patches and @pins[@pins.size - 1].position == @cells
  claim are_spaced(@pins)

spec fn are_spaced(pins: [Pin]) -> Bool {
  every high in 0..pins.size {
    every low in 0..high { has_room(pins[low], pins[high]) }
  }
}

// Where a patch starts. As on an Axis, indexes carry on around the globe.
pub spec fn Cuts.boundary(self, index: Int) -> Int {
  opaque
  @start(index.floor_mod(@patches)) + index.floor_div(@patches) * @cells
}

pub proof fn Cuts.repeats_each_lap(self, index: Int, laps: Int) {
  claim @boundary(index + laps * @patches) == @boundary(index) + laps * @cells
}

pub proof fn Cuts.spans_the_grid(self) { claim @boundary(0) == 0 and @boundary(@patches) == @cells }

pub proof fn Cuts.rises(self, low: Int, high: Int) {
  decreases high - low

  claim if low <= high { @boundary(high) - @boundary(low) >= high - low }

  if low < high {
    @rises(low, high - 1)
    @has_cells(high - 1)
  }
}

pub fn Cuts.new(axis: Axis) -> Cuts {
  claim result.cells == axis.cells and result.patches == axis.patches
  claim every index in 0..=axis.patches { result.boundary(index) == axis.boundary(index) } by {
    result.lies_between_pins(0, index)
  }

  Cuts { cells: axis.cells, patches: axis.patches, pins: [first_pin, last_pin(axis)] }
}

const first_pin = Pin { index: 0, position: 0 }

fn last_pin(axis: Axis) -> Pin { Pin { index: axis.patches, position: axis.cells } }

// `inner` has boundaries inside the grid, in order. Returns none if a patch would have no cells.
pub fn Cuts.pinned(axis: Axis, inner: [Pin]) -> Cuts? {
  claim if result is some(cuts) { cuts.cells == axis.cells and cuts.patches == axis.patches }

  var pins: List<Pin> = [first_pin]
  pins.extend(inner)
  pins.push(last_pin(axis))
  for at in 1..pins.size {
    if not has_room(pins[at - 1], pins[at]) { return none }
  }

  Cuts { cells: axis.cells, patches: axis.patches, pins }
}

// The patches from one pin to the next.
fn Cuts.stretch(self, at: Int) -> Axis {
  proved require 0 <= at < @pins.size - 1

  (low, high) = (@pins[at], @pins[at + 1])
  Axis { cells: high.position - low.position, patches: high.index - low.index }
}

pub fn Cuts.patch(self, index: Int) -> Span {
  require 0 <= index < @patches

  claim result.start == @boundary(index) and result.end == @boundary(index + 1)
  claim 0 <= result.start < result.end <= @cells

  at = @pins.partition_point(pin => pin.index <= index) - 1
  low = @pins[at]
  proof @lies_between_pins(at, index)
  proof @lies_between_pins(at, index + 1)
  within = @stretch(at).patch(index - low.index)
  Span { start: low.position + within.start, end: low.position + within.end }
}

fn Cuts.owner(self, position: Int) -> Int {
  proved require -max_distance <= position <= max_distance

  claim @boundary(result) <= position < @boundary(result + 1)

  // No patch is empty, so an index is no further from 0 than its cells are.
  claim min(position, 0) <= result <= max(position, 0) by {
    @spans_the_grid()
    @rises(0, result)
    @rises(result + 1, 0)
  }

  on_grid = position.floor_mod(@cells)
  at = @pins.partition_point(pin => pin.position <= on_grid) - 1
  low = @pins[at]
  index = low.index + @stretch(at).owner(on_grid - low.position)
  proof @lies_between_pins(at, index)
  proof @lies_between_pins(at, index + 1)

  // On the position's own lap, the patch's start is just that many globes further east.
  proof @repeats_each_lap(index, position.floor_div(@cells))

  // So is its end.
  proof @repeats_each_lap(index + 1, position.floor_div(@cells))
  index + position.floor_div(@cells) * @patches
}

// The indexes of the patches that hold any of these positions.
pub fn Cuts.owners(self, positions: Span) -> Span {
  proved require -max_distance <= positions.start < positions.end <= max_distance

  claim -max_distance <= result.start < result.end <= max_distance
  claim every index: Int {
    result.has(index)
      == (positions.start < @boundary(index + 1) and @boundary(index) < positions.end)
  }

  (first, last) = (@owner(positions.start), @owner(positions.end - 1))
  prove every index: Int {
    (first <= index) == (positions.start < @boundary(index + 1))
      and (index <= last) == (@boundary(index) < positions.end)
  } by {
    @rises(index + 1, first)
    @rises(first + 1, index + 1)
    @rises(index, last)
    @rises(last + 1, index)
  }

  Span { start: first, end: last + 1 }
}
