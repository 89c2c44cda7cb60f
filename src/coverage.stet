// Finds what a list of messages leaves out of one patch's border. It judges the new border lists
// too, so it mustn't call them or the new lookup.
import ./geometry { Rect, Span }
import ./layout { Layout }
import ./transfer { Transfer }

pub data Coverage {
  needed: Int,       // cells in the border
  gaps: List<Rect>,  // the parts of it that never arrive
  stray: Int,        // cells that arrive twice, outside the border, or not from their owner
}

pub fn Coverage.missing(self) -> Int { area(@gaps) }

fn area(pieces: [Rect]) -> Int { pieces.sum(piece => piece.area()) }

fn border(layout: Layout, patch: Rect) -> List<Rect> {
  reach = patch.grown(layout.border)
  Rect { ..reach, rows: reach.rows.overlap(Span { start: 0, end: layout.rows }) }.without(patch)
}

// `patch_of` gives any rank's patch, and `received` is this rank's list.
pub fn check(
  layout: Layout,
  rank: Int,
  received: [Transfer],
  patch_of: fn(Int) -> Rect,
) -> Coverage {
  var gaps = border(layout, patch_of(rank))
  needed = area(gaps)
  for message in received {
    if message.to != rank or not layout.has_rank(message.from) { continue }

    owned = Transfer { ..message, cells: message.cells.overlap(patch_of(message.from)) }
    gaps = gaps.flat_map(gap => gap.without(owned.destination(layout)))
  }

  filled = needed - area(gaps)
  Coverage { needed, gaps, stray: received.sum(message => message.cells.area()) - filled }
}
