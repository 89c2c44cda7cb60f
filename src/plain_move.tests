// A slow model of a move, from the rules alone. It follows one cell at a time.
import ./geometry { Rect }
import ./helpers { rect }
import ./layout { Layout }
import ./split
import ./transfer { Transfer }

// Small enough to visit every cell. The border is often wider than a patch, or than the globe.
type Side = Int where 1 <= it <= 8
type Border = Int where 0 <= it <= 10

pub data SmallMove {
  columns: Side,
  rows: Side,
  from_across: Side,
  from_down: Side,
  to_across: Side,
  to_down: Side,
  border: Border,
}

fn SmallMove.layout(self, across: Side, down: Side, border: Border) -> Layout {
  columns = max(@columns, max(@from_across, @to_across))
  rows = max(@rows, max(@from_down, @to_down))
  Layout { columns, rows, across, down, border }
}

pub fn SmallMove.from(self) -> Layout { @layout(@from_across, @from_down, 0) }

pub fn SmallMove.to(self) -> Layout { @layout(@to_across, @to_down, @border) }

// Every piece, in order. `sources` has the cells that each rank starts with.
pub fn pieces(sources: [Rect], to: Layout) -> List<Transfer> {
  var all = List<Transfer>()
  for receiver in 0..to.patch_count() {
    own = split.patch(to, receiver)

    // A Map keeps the order in which the pieces' first cells are met.
    var found = Map<(Int, Int), Rect>()
    for row in max(own.rows.start - to.border, 0)..min(own.rows.end + to.border, to.rows) {
      for placed in own.columns.start - to.border..own.columns.end + to.border {
        column = placed.floor_mod(to.columns)
        sender = sources.find_where(cells => cells.has(column, row)) else panic("a rank has it")
        key = (sender, placed.floor_div(to.columns))
        edit cells = found.get_or_insert(key, rect(column, column, row, row))
        cells.columns.end = column + 1
        cells.rows.end = row + 1
      }
    }

    for (sender, laps), cells in found { all.push(Transfer { sender, receiver, cells, laps }) }
  }

  all
}

// The same, without the pieces whose receiver already has the cells where they'd be placed, and at
// the same offsets.
pub fn pieces_in_place(sources: [Rect], to: Layout) -> List<Transfer> {
  pieces(sources, to).filter(piece => {
    source = sources.get(piece.receiver) else return true
    placed = piece.destination(to)
    source.overlap(placed) != placed
      or offsets(placed, source) != offsets(placed, split.patch(to, piece.receiver))
  })
}

fn offsets(cells: Rect, patch: Rect) -> (Int, Int) {
  (cells.columns.start - patch.columns.start, cells.rows.start - patch.rows.start)
}
