import ./faulty
import ./formulas { New, Old }
import ./helpers { Small, even_ring }

fn check_all(formulas: any Formulas, layout: Layout) -> Exchange {
  check(formulas, layout, formulas.patches(layout))
}

test "the new lists are whole, and the old ones at least match each other" (small: Small) {
  now = check_all(New {}, small.layout())
  expect now == Exchange { needed: now.needed }

  before = check_all(Old {}, small.layout())
  expect before.stray == 0 and before.unmatched == 0
}

test "the old lists lose the rows beyond a thin patch" {
  // The old patches are rows 0, 1, 2 and 3:6. They lack rows 2, 3, 0 and 1, of 2 + 3 + 2 cells.
  layout = Layout { columns: 3, rows: 7, across: 1, down: 4, border: 2 }
  expect check_all(Old {}, layout)
    == Exchange { needed: 105, missing: 28, short_ranks: [0, 1, 2, 3] }
}

test "each kind of mistake in a list is found" {
  sound = Exchange { needed: 12 }
  expect check_all(faulty.lost_send, even_ring) == Exchange { ..sound, unmatched: 1 }
  expect check_all(faulty.repeated_send, even_ring) == Exchange { ..sound, unmatched: 1 }
  expect check_all(faulty.foreign_send, even_ring) == Exchange { ..sound, unmatched: 4 }
  expect check_all(faulty.repeated_receive, even_ring)
    == Exchange { ..sound, stray: 2, unmatched: 1 }
  expect check_all(faulty.lost_receive, even_ring)
    == Exchange { ..sound, missing: 2, short_ranks: [0], unmatched: 1 }
  expect check_all(faulty.foreign_receive, even_ring)
    == Exchange { ..sound, missing: 4, short_ranks: [1], stray: 4, unmatched: 4 }
}

// Each of the ten borders is 3,000,000,000 by 1,000,000,000 cells, less a tenth of the grid.
test "totals can outgrow an Int" {
  billion = 1_000_000_000
  layout = Layout { columns: billion, rows: billion, across: 1, down: 10, border: billion }
  quintillion = i128(billion) * billion
  expect check_all(New {}, layout) == Exchange { needed: 29 * quintillion }

  // The old lists reach 28 of the 100 pairs of patches, on each of three laps.
  expect check_all(Old {}, layout).missing == 72 * 3 * quintillion / 10
}
