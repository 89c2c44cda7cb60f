import ./borders
import ./formulas { Formulas, New }
import ./helpers { Small }
import ./plain_move { SmallMove }

fn Move.pieces(self, only: Int? = none) -> List<Transfer> {
  var pieces = List<Transfer>()
  @for_each(only, piece => pieces.push(piece))
  pieces
}

test "the pieces are those that following each cell gives, in order" (small: SmallMove) {
  expect Move(small.from(), small.to()).pieces()
    == plain_move.pieces(New {}.patches(small.from()), small.to())
}

test "a move to the same patches is each patch itself and its border's messages" (small: Small) {
  layout = small.layout()
  pieces = Move(layout, layout).pieces()
  for rank in 0..layout.patch_count() {
    own = Transfer { from: rank, to: rank, cells: split.patch(layout, rank), laps: 0 }
    expect pieces.count(piece => piece == own) == 1
    expect pieces.filter(piece => piece.to == rank and piece != own)
      == borders.receives(layout, rank)
  }
}

test "a rank is told of just its own pieces, in the order of the whole move" (small: SmallMove) {
  move = Move(small.from(), small.to())
  all = move.pieces()
  for rank in 0..max(move.sender_count(), move.to.patch_count()) {
    expect move.pieces(rank) == all.filter(piece => piece.from == rank or piece.to == rank)
  }
}
