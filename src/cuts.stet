// Any split along one direction, given by as many of its boundaries as are known.
//
// Between two known boundaries, patches share the cells by the new formula. So the new split needs
// only the grid's two edges, and part of another split can be used without reading all of it.
import ./axis { Axis }
import ./geometry { Span }
import ./layout { Count, Width }

// The patch with this index starts at this position.
pub data Pin { index: Width, position: Width }

// Whether there are patches between two pins, and at least a cell for each.
fn has_room(low: Pin, high: Pin) -> Bool {
  0 < high.index - low.index <= high.position - low.position
}

pub type Cuts { pub readonly cells: Count, pub readonly patches: Count, pins: List<Pin> }

pub fn Cuts.new(axis: Axis) -> Cuts {
  Cuts { cells: axis.cells, patches: axis.patches, pins: [first_pin, last_pin(axis)] }
}

const first_pin = Pin { index: 0, position: 0 }

fn last_pin(axis: Axis) -> Pin { Pin { index: axis.patches, position: axis.cells } }

// `inner` has boundaries inside the grid, in order. Returns none if a patch would have no cells.
pub fn Cuts.pinned(axis: Axis, inner: [Pin]) -> Cuts? {
  var pins: List<Pin> = [first_pin]
  pins.extend(inner)
  pins.push(last_pin(axis))
  for at in 1..pins.size {
    if not has_room(pins[at - 1], pins[at]) { return none }
  }

  Cuts { cells: axis.cells, patches: axis.patches, pins }
}

// The patches from one pin to the next.
fn Cuts.stretch(self, at: Int) -> Axis {
  (low, high) = (@pins[at], @pins[at + 1])
  Axis { cells: high.position - low.position, patches: high.index - low.index }
}

pub fn Cuts.patch(self, index: Int) -> Span {
  require 0 <= index < @patches

  at = @pins.partition_point(pin => pin.index <= index) - 1
  low = @pins[at]
  within = @stretch(at).patch(index - low.index)
  Span { start: low.position + within.start, end: low.position + within.end }
}

// As on an Axis, indexes carry on around the globe.
fn Cuts.owner(self, position: Int) -> Int {
  on_grid = position.floor_mod(@cells)
  at = @pins.partition_point(pin => pin.position <= on_grid) - 1
  low = @pins[at]
  index = low.index + @stretch(at).owner(on_grid - low.position)
  index + position.floor_div(@cells) * @patches
}

// The indexes of the patches that hold any of these positions.
pub fn Cuts.owners(self, positions: Span) -> Span {
  Span { start: @owner(positions.start), end: @owner(positions.end - 1) + 1 }
}
