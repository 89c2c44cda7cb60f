// The totals of a move.
import ./layout { Count }
import ./move { Move }
import ./report { with_commas }
import ./transfer { Transfer }

// A wide border can take these past 2^63.
data Totals {
  pieces: i128 = 0,
  traveling_pieces: i128 = 0,
  cells: i128 = 0,
  traveling_cells: i128 = 0,
}

fn Totals.add(edit self, piece: Transfer) {
  proved require piece.is_in_range()

  cells = piece.cells.area()
  @pieces += 1
  @cells += cells
  if piece.sender != piece.receiver {
    @traveling_pieces += 1
    @traveling_cells += cells
  }
}

fn cells_sent(move: Move, rank: Int) -> i128 {
  require move.has_sender(rank)

  var totals = Totals {}
  move.for_each_sent(rank, move.all_receivers(), piece => totals.add(piece))
  totals.traveling_cells
}

fn cells_received(move: Move, rank: Int) -> i128 {
  require move.to.has_rank(rank)

  var totals = Totals {}
  move.for_each_received(rank, piece => totals.add(piece))
  totals.traveling_cells
}

data Most { cells: i128, rank: Int }

Most is Shown {
  fn text(self) -> Text { "{with_commas(@cells)}, by rank {@rank}" }
}

// The lowest rank wins a tie.
fn most(ranks: Count, cells_of: fn(Int) -> i128) -> Most {
  var best = Most { cells: cells_of(0), rank: 0 }
  for rank in 1..ranks {
    cells = cells_of(rank)
    if cells > best.cells { best = Most { cells, rank } }
  }

  best
}

// Counts every piece, or just one rank's.
pub fn describe(move: Move, only: Int?) -> Text {
  var totals = Totals {}
  move.for_each(only, piece => totals.add(piece))

  var text = "Pieces: {with_commas(totals.pieces)}, "
  text += "traveling: {with_commas(totals.traveling_pieces)}\n"
  text += "Cells: {with_commas(totals.cells)}, traveling: {with_commas(totals.traveling_cells)}"
  if only is none and totals.traveling_pieces > 0 {
    sent = most(move.sender_count(), rank => cells_sent(move, rank))
    received = most(move.to.patch_count(), rank => cells_received(move, rank))
    text += "\nMost cells sent: {sent}\nMost cells received: {received}"
  }

  text
}
