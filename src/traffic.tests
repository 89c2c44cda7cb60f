import ./formulas { Formulas, New }
import ./plain_move { SmallMove }

fn cells_in(pieces: [Transfer]) -> Int { pieces.sum(piece => piece.cells.area()) }

fn busiest(pieces: [Transfer], rank_of: fn(Transfer) -> Int) -> Text {
  cells = List.filled_by(64, rank => cells_in(pieces.filter(piece => rank_of(piece) == rank)))
  greatest = cells.max() else panic("there are ranks")
  "{greatest.with_commas()}, by rank {cells.find(greatest) else panic("it's in the list")}"
}

fn totals_of(all: [Transfer]) -> Text {
  traveling = all.filter(piece => piece.sender != piece.receiver)
  var expected: List<Text> = [
    "Pieces: {all.size.with_commas()}, traveling: {traveling.size.with_commas()}",
    "Cells: {cells_in(all).with_commas()}, traveling: {cells_in(traveling).with_commas()}",
  ]

  if not traveling.is_empty() {
    expected.push("Most cells sent: {busiest(traveling, piece => piece.sender)}")
    expected.push("Most cells received: {busiest(traveling, piece => piece.receiver)}")
  }

  expected.join("\n")
}

test "the totals are those of the pieces that following each cell gives" (small: SmallMove) {
  sources = New {}.patches(small.from())
  move = Move(small.from(), small.to())
  expect describe(move, none) == totals_of(plain_move.pieces(sources, small.to()))
  expect describe(Move { ..move, is_in_place: true }, none)
    == totals_of(plain_move.pieces_in_place(sources, small.to()))
}
