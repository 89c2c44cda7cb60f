// Prints a move: its totals and list for people, or its table for a model to load.
import ./inspect
import ./move { Move }
import ./split
import ./traffic
import ./transfer { Transfer }

pub type Form = totals | list | table

const header = "sender,receiver,laps,column,row,width,height,from_column,from_row,to_column,to_row"

fn list_line(move: Move, piece: Transfer) -> Text {
  proved require piece.is_in_range()

  "rank {piece.sender} to rank {piece.receiver}: {inspect.contents(move.to, piece)}"
}

fn table_line(move: Move, piece: Transfer) -> Text {
  require move.has_sender(piece.sender), move.to.has_rank(piece.receiver)
  proved require piece.is_in_range()

  cells = piece.cells
  placed = piece.destination(move.to)
  source = move.source(piece.sender)
  target = split.patch(move.to, piece.receiver)
  "{piece.sender},{piece.receiver},{piece.laps},"
    + "{cells.columns.start},{cells.rows.start},{cells.columns.size()},{cells.rows.size()},"
    + "{cells.columns.start - source.columns.start},{cells.rows.start - source.rows.start},"
    + "{placed.columns.start - target.columns.start},{placed.rows.start - target.rows.start}"
}

pub fn print(move: Move, only: Int?, form: Form) {
  // Its lines and its totals come from the proved pieces of this move, or of this rank.
  claim before Move.for_each(visited, kept, _) { visited == move and kept == only }

  match form {
    :totals => Console.print(traffic.describe(move, only))
    :list => {
      move.for_each(only, piece => Console.print(list_line(move, piece)))
      Console.print(traffic.describe(move, only))
    }
    :table => {
      Console.print(header)
      move.for_each(only, piece => Console.print(table_line(move, piece)))
    }
  }
}
