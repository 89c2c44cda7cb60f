import ./formulas { New, Old }
import ./helpers { Small, rect }

const halves = Layout { columns: 4, rows: 2, across: 2, down: 1, border: 0 }

fn check_halves(patches: [Rect]) -> Ownership { check(New {}, halves, patches) }

test "both sets of formulas give each cell one owner" (small: Small) {
  layout = small.layout()
  expect check(Old {}, layout, Old {}.patches(layout)).is_sound()
  expect check(New {}, layout, New {}.patches(layout)).is_sound()
}

test "a row that takes several batches is checked once" {
  layout = Layout { ..halves, columns: each(4095, 4096, 4097, 10_000), across: 7 }
  expect check(Old {}, layout, Old {}.patches(layout)).is_sound()
}

test "a gap between patches is found" {
  expect check_halves([rect(0, 1, 0, 2), rect(2, 4, 0, 2)]) == Ownership { unowned: 2, surplus: 0 }
}

test "patches that overlap, or leave the grid, are found" {
  first = each(rect(0, 3, 0, 2), rect(0, 2, 0, 3))
  expect check_halves([first, rect(2, 4, 0, 2)]) == Ownership { unowned: 0, surplus: 2 }
}

test "a lookup that names the wrong patch, or none, is found" {
  expect check_halves([rect(0, 3, 0, 2), rect(3, 4, 0, 2)]) == Ownership { unowned: 2, surplus: 2 }
  expect check_halves([rect(0, 4, 0, 2)]) == Ownership { unowned: 4, surplus: 4 }
}
