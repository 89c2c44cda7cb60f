import ./formulas { Formulas, New, Old }
import ./helpers { Small, even_ring, rect }

// Counts the messages that land on each position, one cell at a time.
fn expect_plain_answer(formulas: any Formulas, layout: Layout, rank: Int) -> Coverage {
  received = formulas.receives(layout, rank)
  found = check(Inbox.of(layout, rank, received, other => formulas.patch(layout, other)))

  var arrivals = Map<(Int, Int), Int>()
  for message in received {
    for row in message.cells.rows.start..message.cells.rows.end {
      for column in message.cells.columns.start..message.cells.columns.end {
        arrivals.increment((column + message.laps * layout.columns, row))
      }
    }
  }

  own = formulas.patch(layout, rank)
  var needed = 0, missing = 0
  for row in max(own.rows.start - layout.border, 0)..min(
    own.rows.end + layout.border,
    layout.rows,
  ) {
    for column in own.columns.start - layout.border..own.columns.end + layout.border {
      if own.has(column, row) { continue }

      is_missing = not arrivals.has((column, row))
      expect found.gaps.count(gap => gap.has(column, row)) == Int(is_missing)
      needed += 1
      missing += Int(is_missing)
    }
  }

  expect found.needed == needed and found.missing == missing
  expect found.stray == arrivals.values().sum() - (needed - missing)
  found
}

test "it agrees with a count of single cells" (small: Small, pick: u8) {
  layout = small.layout()
  rank = Int(pick) % layout.patch_count()
  expect expect_plain_answer(Old {}, layout, rank).stray == 0

  found = expect_plain_answer(New {}, layout, rank)
  expect found.gaps.is_empty() and found.stray == 0
}

const from_west = Transfer { sender: 2, receiver: 0, cells: rect(11, 12, 0, 2), laps: -1 }
const from_east = Transfer { sender: 1, receiver: 0, cells: rect(4, 5, 0, 2), laps: 0 }

fn check_ring(received: [Transfer]) -> Coverage {
  check(Inbox.of(even_ring, 0, received, rank => New {}.patch(even_ring, rank)))
}

test "a message that's repeated is stray" {
  expect check_ring([from_west, from_east, from_east])
    == Coverage { needed: 4, gaps: [], missing: 0, stray: 2 }
}

test "a wrong message fills nothing" {
  wrong = each(
    Transfer { ..from_west, laps: 0 },
    Transfer { ..from_west, sender: 1 },
    Transfer { ..from_west, sender: 3 },
    Transfer { ..from_west, receiver: 1 },
  )

  expect check_ring([wrong, from_east])
    == Coverage { needed: 4, gaps: [rect(-1, 0, 0, 2)], missing: 2, stray: 2 }
}
