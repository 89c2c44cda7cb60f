// Why the boundaries of Cuts rise, and are those that its code works out.
part of cuts

// The boundary of a patch on the grid, from the pins on either side of it.
spec fn Cuts.start(self, index: Int) -> Int {
  opaque
  at = @pin_before(index)
  @pins[at].position + @stretch(at).boundary(index - @pins[at].index)
}

spec fn Cuts.pin_before(self, index: Int) -> Int {
  claim 0 <= result < @pins.size - 1
  claim if 0 <= index < @patches { @pins[result].index <= index < @pins[result + 1].index }

  if not (0 <= index < @patches) { return 0 }
  @pins.partition_point(pin => pin.index <= index) - 1
}

proof fn Cuts.lies_between_pins(self, at: Int, index: Int) {
  require 0 <= at < @pins.size - 1, @pins[at].index <= index <= @pins[at + 1].index

  claim @boundary(index) == @pins[at].position + @stretch(at).boundary(index - @pins[at].index)

  if index == @patches { prove @start(0) == 0 } else { prove @boundary(index) == @start(index) }
}

proof fn Cuts.has_cells(self, index: Int) {
  claim @boundary(index) < @boundary(index + 1)

  spec on_grid = index.floor_mod(@patches)
  @lies_between_pins(@pin_before(on_grid), on_grid)
  @lies_between_pins(@pin_before(on_grid), on_grid + 1)
  @repeats_each_lap(on_grid + 1, index.floor_div(@patches))
}
