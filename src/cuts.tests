const twenty_in_five = Axis { cells: 20, patches: 5 }

fn pin(index: Width, position: Width) -> Pin { Pin { index, position } }

test "pinned boundaries are kept, and the patches between them share the cells" {
  cuts = Cuts.pinned(twenty_in_five, [pin(1, 9), pin(2, 10)]) else panic("each patch has room")
  expect List.filled_by(5, index => "{cuts.patch(index)}")
    == ["0:8", "9", "10:12", "13:15", "16:19"]
  expect cuts.owners(Span { start: 9, end: 14 }) == Span { start: 1, end: 4 }
  expect cuts.owners(Span { start: -5, end: 30 }) == Span { start: -2, end: 7 }
}

test "pins that leave a patch no cells are refused" {
  inner = each<List<Pin>>(
    [pin(1, 0)],
    [pin(4, 20)],
    [pin(4, 21)],
    [pin(3, 2)],
    [pin(1, 9), pin(2, 8)],
    [pin(2, 8), pin(2, 9)],
  )

  expect Cuts.pinned(twenty_in_five, inner) is none
}
