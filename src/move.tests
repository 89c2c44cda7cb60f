import ./borders
import ./formulas { Formulas, New }
import ./helpers { Small }
import ./plain_move { SmallMove }

pub fn pieces_of(move: Move, only: Int? = none) -> List<Transfer> {
  var pieces = List<Transfer>()
  move.for_each(only, piece => pieces.push(piece))
  pieces
}

test "the pieces are those that following each cell gives, in order" (small: SmallMove) {
  expect pieces_of(Move(small.from(), small.to()))
    == plain_move.pieces(New {}.patches(small.from()), small.to())
}

test "a move to the same patches is each patch itself and its border's messages" (small: Small) {
  layout = small.layout()
  pieces = pieces_of(Move(layout, layout))
  for rank in 0..layout.patch_count() {
    own = Transfer { sender: rank, receiver: rank, cells: split.patch(layout, rank), laps: 0 }
    expect pieces.count(piece => piece == own) == 1
    expect pieces.filter(piece => piece.receiver == rank and piece != own)
      == borders.receives(layout, rank)
  }
}

test "a rank is told of just its own pieces, in the order of the whole move" (small: SmallMove) {
  move = Move(small.from(), small.to())
  all = pieces_of(move)
  for rank in 0..max(move.sender_count(), move.to.patch_count()) {
    expect pieces_of(move, rank)
      == all.filter(piece => piece.sender == rank or piece.receiver == rank)
  }
}

fn in_place(from: Layout, to: Layout) -> Move { Move { ..Move(from, to), is_in_place: true } }

test "in place, a rank is told of just the cells that it lacks, in order" (small: SmallMove) {
  move = in_place(small.from(), small.to())
  all = plain_move.pieces_in_place(New {}.patches(small.from()), small.to())
  expect pieces_of(move) == all
  for rank in 0..max(move.sender_count(), move.to.patch_count()) {
    expect pieces_of(move, rank)
      == all.filter(piece => piece.sender == rank or piece.receiver == rank)
  }
}

test "in place, the same pieces travel, in the same order" (small: SmallMove) {
  expect pieces_of(in_place(small.from(), small.to()))
      .filter(piece => piece.sender != piece.receiver)
    == pieces_of(Move(small.from(), small.to())).filter(piece => piece.sender != piece.receiver)
}

test "in place, a move to the same patches is just its borders' messages" (small: Small) {
  layout = small.layout()
  pieces = pieces_of(in_place(layout, layout))
  for rank in 0..layout.patch_count() {
    expect pieces.filter(piece => piece.receiver == rank) == borders.receives(layout, rank)
  }
}
