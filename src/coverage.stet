// Finds what a list of messages leaves out of one patch's border. It judges the new border lists
// too, so it mustn't call them or the new lookup.
part proofs/coverage

import ./counting { region_of }
import ./geometry { Rect, Span }
import ./inbox { Inbox }
import ./layout { Layout }
import ./transfer { Transfer }

pub data Coverage {
  needed: Int,       // cells in the border
  gaps: List<Rect>,  // the parts of it that never arrive
  missing: Int,      // the cells in those
  stray: Int,        // cells that arrive twice, outside the border, or not from their owner
}

fn area(pieces: [Rect]) -> Int {
  claim result == pieces.sum(piece => piece.cell_count())

  pieces.sum(piece => piece.area())
}

fn border(layout: Layout, patch: Rect) -> List<Rect> {
  reach = patch.grown(layout.border)
  Rect { ..reach, rows: reach.rows.overlap(Span { start: 0, end: layout.rows }) }.without(patch)
}

fn cut_out(pieces: [Rect], hole: Rect) -> List<Rect> {
  claim every column: Int, row: Int {
    result.count(piece => piece.has(column, row))
      == if hole.has(column, row) { 0 } else { pieces.count(piece => piece.has(column, row)) }
  }

  claim every piece in result {
    any whole in pieces { piece.is_part_of(whole) }
  }

  pieces.flat_map(piece => piece.without(hole))
}

// Whether the gaps hold each cell that's lacking after `count` messages once, and no other.
pub spec fn are_gaps_after(inbox: Inbox, count: Int, gaps: [Rect]) -> Bool {
  (every gap in gaps { inbox.reach().holds(gap) }) and every column: Int, row: Int {
    gaps.count(gap => gap.has(column, row)) == Int(inbox.lacks_after(count, column, row))
  }
}

pub fn check(inbox: Inbox) -> Coverage {
  proved require inbox.own.is_in_range()

  // **Coverage.** The gaps are the missing cells, and the figures are what counting the cells one
  // by one would give.
  claim are_gaps_after(inbox, inbox.messages.size, result.gaps)
  claim result.needed == inbox.needed()
  claim result.missing == inbox.missing()
  claim result.stray == inbox.stray()
  claim result.gaps.is_empty() == (result.missing == 0)

  var gaps = border(inbox.layout, inbox.own)
  proof gaps_add_up(inbox, 0, gaps)
  needed = area(gaps)
  for at, message in inbox.messages {
    invariant are_gaps_after(inbox, at, gaps)

    sender = inbox.senders[at] else continue
    if message.to != inbox.rank { continue }

    owned = Transfer { ..message, cells: message.cells.overlap(sender) }
    gaps = cut_out(gaps, owned.destination(inbox.layout))
  }

  proof gaps_add_up(inbox, inbox.messages.size, gaps)
  proof stray_of_first(inbox, inbox.messages.size)
  missing = area(gaps)
  arrived = inbox.messages.sum(message => message.cells.area())
  Coverage { needed, gaps, missing, stray: arrived - (needed - missing) }
}
