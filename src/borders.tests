import ./helpers { Small, rect }
import ./legacy { Legacy }

test "a border reaches past patches that are thinner than it" {
  thin = Layout { columns: 10, rows: 1, across: 5, down: 1, border: 3 }
  expect receives(thin, 0) == [
    Transfer { sender: 3, receiver: 0, cells: rect(7, 8, 0, 1), laps: -1 },
    Transfer { sender: 4, receiver: 0, cells: rect(8, 10, 0, 1), laps: -1 },
    Transfer { sender: 1, receiver: 0, cells: rect(2, 4, 0, 1), laps: 0 },
    Transfer { sender: 2, receiver: 0, cells: rect(4, 5, 0, 1), laps: 0 },
  ]
}

test "a patch that circles the globe is its own neighbor on both sides" {
  band = Layout { columns: 8, rows: 4, across: 1, down: 1, border: 2 }
  expect sends(band, 0) == [
    Transfer { sender: 0, receiver: 0, cells: rect(0, 2, 0, 4), laps: 1 },
    Transfer { sender: 0, receiver: 0, cells: rect(6, 8, 0, 4), laps: -1 },
  ]
}

test "an even grid with no thin patches has the C module's lists, in order" (small: Small) {
  layout = small.even_layout(min_side: small.border)
  for rank in 0..layout.patch_count() {
    expect sends(layout, rank) == Legacy.sends(layout, rank)
    expect receives(layout, rank) == Legacy.receives(layout, rank)
  }
}

// The claims cover calls that return, so these check that the largest numbers don't overflow.
test "the limits of every number" {
  billion = 1_000_000_000
  globe = Layout { columns: billion, rows: billion, across: 1, down: 1, border: billion }
  expect receives(globe, 0).map(each => (each.cells, each.laps))
    == [(rect(0, billion, 0, billion), -1), (rect(0, billion, 0, billion), 1)]

  slivers = Layout { ..globe, across: billion, border: 1 }
  expect sends(slivers, billion - 1).map(each => (each.receiver, each.laps))
    == [(billion - 2, 0), (0, -1)]
}
