// Finds what a list of messages leaves out of one patch's border. It judges the new border lists
// too, so it mustn't call them or the new lookup.
part proofs/coverage

import ./counting { region_of }
import ./geometry { Rect, Span }
import ./inbox { Inbox }
import ./layout { Layout }
import ./transfer { Transfer, are_in_range }

pub data Coverage {
  needed: Int,       // cells in the border
  gaps: List<Rect>,  // the parts of it that never arrive
  missing: Int,      // the cells in those
  stray: Int,        // cells that arrive twice, outside the border, or not from their owner
}

fn area(pieces: [Rect]) -> Int {
  proved require every piece in pieces { piece.is_measurable() }
  proved require pieces.sum(piece => piece.cell_count()) <= Int.max_value()

  claim result == pieces.sum(piece => piece.cell_count())

  Int(pieces.sum(piece => i128(piece.area())))
}

fn cells_in(messages: [Transfer]) -> Int {
  proved require are_in_range(messages)

  claim result == messages.sum(message => message.cells.cell_count())

  total = messages.sum(message => i128(message.cells.area()))
  prove total == messages.sum(message => message.cells.cell_count())
  Int(total)
}

fn border(inbox: Inbox) -> List<Rect> {
  proved require inbox.own.is_in_range()

  claim are_gaps_after(inbox, 0, result)

  reach = inbox.own.grown(inbox.layout.border)
  rows = reach.rows.overlap(Span { start: 0, end: inbox.layout.rows })
  Rect { ..reach, rows }.without(inbox.own)
}

fn cut_out(pieces: [Rect], hole: Rect) -> List<Rect> {
  claim every column: Int, row: Int {
    result.count(piece => piece.has(column, row))
      == if hole.has(column, row) { 0 } else { pieces.count(piece => piece.has(column, row)) }
  }

  claim every piece in result {
    any whole in pieces { piece.is_part_of(whole) }
  }

  pieces.flat_map(piece => piece.without(hole))
}

// Whether the gaps hold each cell that's lacking after `count` messages once, and no other.
pub spec fn are_gaps_after(inbox: Inbox, count: Int, gaps: [Rect]) -> Bool {
  (every gap in gaps { inbox.reach().holds(gap) }) and every column: Int, row: Int {
    gaps.count(gap => gap.has(column, row)) == Int(inbox.lacks_after(count, column, row))
  }
}

fn find_gaps(inbox: Inbox, take whole: List<Rect>) -> List<Rect> {
  proved require inbox.is_in_range(), are_gaps_after(inbox, 0, whole)

  claim are_gaps_after(inbox, inbox.messages.size, result)

  var gaps = whole
  for at, message in inbox.messages {
    invariant are_gaps_after(inbox, at, gaps)

    sender = inbox.senders[at] else continue
    if message.receiver != inbox.rank { continue }

    owned = Transfer { ..message, cells: message.cells.overlap(sender) }
    gaps = cut_out(gaps, owned.destination(inbox.layout))
  }

  gaps
}

pub fn check(inbox: Inbox) -> Coverage {
  proved require inbox.is_in_range()

  // **Coverage.** The gaps are the missing cells, and the figures are what counting the cells one
  // by one would give.
  claim are_gaps_after(inbox, inbox.messages.size, result.gaps)
  claim result.needed == inbox.needed()
  claim result.missing == inbox.missing()
  claim result.stray == inbox.stray()
  claim result.gaps.is_empty() == (result.missing == 0)
  claim every gap in result.gaps { gap.is_measurable() }

  proof figures_add_up(inbox)
  whole = border(inbox)
  proof gaps_add_up(inbox, 0, whole)
  needed = area(whole)
  gaps = find_gaps(inbox, whole)
  proof gaps_add_up(inbox, inbox.messages.size, gaps)
  missing = area(gaps)
  prove needed == inbox.needed() and missing == inbox.missing()
  Coverage { needed, gaps, missing, stray: cells_in(inbox.messages) - (needed - missing) }
}
