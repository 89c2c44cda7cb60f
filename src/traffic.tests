import ./formulas { Formulas, New }
import ./plain_move { SmallMove }

fn cells_in(pieces: [Transfer]) -> Int { pieces.sum(piece => piece.cells.area()) }

fn busiest(pieces: [Transfer], rank_of: fn(Transfer) -> Int) -> Text {
  cells = List.filled_by(64, rank => cells_in(pieces.filter(piece => rank_of(piece) == rank)))
  greatest = cells.max() else panic("there are ranks")
  "{greatest.with_commas()}, by rank {cells.find(greatest) else panic("it's in the list")}"
}

test "the totals are those of the pieces that following each cell gives" (small: SmallMove) {
  all = plain_move.pieces(New {}.patches(small.from()), small.to())
  traveling = all.filter(piece => piece.from != piece.to)
  var expected: List<Text> = [
    "Pieces: {all.size.with_commas()}, traveling: {traveling.size.with_commas()}",
    "Cells: {cells_in(all).with_commas()}, traveling: {cells_in(traveling).with_commas()}",
  ]

  if not traveling.is_empty() {
    expected.push("Most cells sent: {busiest(traveling, piece => piece.from)}")
    expected.push("Most cells received: {busiest(traveling, piece => piece.to)}")
  }

  expect describe(Move(small.from(), small.to()), none) == expected.join("\n")
}
