import ./geometry { Span, fits }
import ./layout { max_distance }

// A rectangle of patches, by their indexes, where a Rect is one of cells. `across` counts along an
// endless row of patches, which goes on for each lap, so -1 is the last patch, one lap to the west.
pub data Block { across: Span, down: Span }

// The block with these patches at its north-west and south-east corners.
pub fn Block.between(first: (Int, Int), last: (Int, Int)) -> Block {
  proved require fits(last.0 + 1), fits(last.1 + 1)

  Block {
    across: Span { start: first.0, end: last.0 + 1 },
    down: Span { start: first.1, end: last.1 + 1 },
  }
}

pub spec fn Block.has(self, x: Int, y: Int) -> Bool {
  @across.start <= x < @across.end and @down.start <= y < @down.end
}

// Whether it has some patches, and stays between the poles and as near as a border does.
pub spec fn Block.is_in_range(self, rows_of_patches: Int) -> Bool {
  -max_distance <= @across.start < @across.end <= max_distance
    and 0 <= @down.start < @down.end <= rows_of_patches
}
