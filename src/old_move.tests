import sim
import tasks
import ./faulty { AsModule }
import ./helpers { Small, rect }
import ./legacy { Legacy }
import ./move { pieces_of }
import ./plain_move { SmallMove }
import ./transfer { Transfer }

fn old_pieces(from: Layout, to: Layout, only: Int?, is_in_place: Bool = false) -> List<Transfer> {
  pieces_of(Move { ..read(from, to, only), is_in_place }, only)
}

fn expect_pieces_from(sources: [Rect], from: Layout, to: Layout) {
  for is_in_place in [false, true] {
    all = if is_in_place {
      plain_move.pieces_in_place(sources, to)
    } else {
      plain_move.pieces(sources, to)
    }

    expect old_pieces(from, to, none, is_in_place) == all
    for rank in 0..max(from.patch_count(), to.patch_count()) {
      expect old_pieces(from, to, rank, is_in_place)
        == all.filter(piece => piece.sender == rank or piece.receiver == rank)
    }
  }
}

test "the pieces come from the C module's patches, for the move and for each rank" (
  small: SmallMove,
) {
  expect_pieces_from(Old {}.patches(small.from()), small.from(), small.to())
}

// A rank is far from most of these patches, so their boundaries aren't read.
test "a rank's pieces are right when most patches are left unread" {
  from = Layout { columns: 35, rows: 29, across: 12, down: 10, border: 0 }
  to = Layout { ..from, across: each(5, 12), down: 7, border: each(0, 2) }
  expect_pieces_from(Old {}.patches(from), from, to)
}

test "nothing travels on a grid that divides evenly, with no border" (small: Small) {
  layout = Layout { ..small.even_layout(), border: 0 }
  expect old_pieces(layout, layout, none).all(piece => piece.sender == piece.receiver)
}

const nine = Layout { columns: 8, rows: 7, across: 3, down: 3, border: 0 }
const six = Layout { ..nine, across: 2, border: 1 }

// Cut by neither the new formulas nor the real module.
fn leftovers_first() -> List<Rect> {
  (columns, rows) = ([0, 4, 6, 8], [0, 3, 5, 7])
  List.filled_by(9, rank => {
    rect(columns[rank % 3], columns[rank % 3 + 1], rows[rank / 3], rows[rank / 3 + 1])
  })
}

test "the move follows the module's answers, wherever it cuts" {
  with Legacy = AsModule { mistake: :recut(leftovers_first()) } {
    expect_pieces_from(leftovers_first(), nine, six)
  }
}

test "any patch with one edge out of place stops the move, and that rank's part of it" {
  sim.allow_panics(2)
  var patches = leftovers_first()
  rank = each(0..9)
  step = each(-1, 1)
  match each(0..4) {
    0 => patches[rank].columns.start += step
    1 => patches[rank].columns.end += step
    2 => patches[rank].rows.start += step
    else => patches[rank].rows.end += step
  }

  for only in [none, some(rank)] {
    expect tasks.isolated(() => {
      with Legacy = AsModule { mistake: :recut(patches) } { read(nine, six, only) }
    }) fails tasks.StopReport(_)
  }
}

test "a neighbor that claims some of a rank's cells stops that rank's part" {
  sim.allow_panics(1)
  var patches = leftovers_first()
  patches[5].rows.end += 1
  expect tasks.isolated(() => {
    with Legacy = AsModule { mistake: :recut(patches) } { read(nine, six, 8) }
  }) fails tasks.StopReport(_)
}

// Column 15 is in the old patch of rank 7.
const ten = Layout { columns: 29, rows: 1, across: 10, down: 1, border: 0 }
const slivers = Layout { ..ten, across: 29 }

test "a lookup that leads away from a rank's senders stops that rank's part" {
  sim.allow_panics(1)
  wrong = each(-1, 4, 10)
  Legacy.owners.answer_next([wrong])
  Legacy.owners.answer_next([wrong])
  expect tasks.isolated(() => read(ten, slivers, 15)) fails tasks.StopReport(_)
}

test "a wrong lookup does no harm if the right patches are found anyway" {
  Legacy.owners.answer_next([0])
  Legacy.owners.answer_next([0])
  expect old_pieces(ten, slivers, 15)
    == [Transfer { sender: 7, receiver: 15, cells: rect(15, 16, 0, 1), laps: 0 }]
}
