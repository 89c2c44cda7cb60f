// The question that both sets of formulas answer: a grid, and how many patches to cut it into.

// The old module counts in C ints, and this round number fits in one.
pub const max_count = 1_000_000_000

// How far from 0 a border can end. A patch's edge is at most max_count away, and its border adds at
// most that again. Each patch and each lap has at least one cell, so this also limits the indexes
// of the patches that a border touches, and their laps. Times a Count, it still fits in an Int.
pub const max_distance = 2 * max_count

pub type Count = Int where 1 <= it <= max_count
pub type Width = Int where 0 <= it <= max_count

// Columns run west to east, and rows north to south. Ranks number the patches row by row.
pub data Layout { columns: Count, rows: Count, across: Count, down: Count, border: Width }
  where across <= columns and down <= rows and across * down <= max_count

pub fn Layout.patch_count(self) -> Count { @across * @down }

pub fn Layout.has_rank(self, rank: Int) -> Bool { 0 <= rank < @patch_count() }

pub fn Layout.cell_count(self) -> Int { @columns * @rows }

pub fn Layout.divides_evenly(self) -> Bool { @columns % @across == 0 and @rows % @down == 0 }

// As the arguments that ask for it, so that it can be pasted into another command.
Layout is Shown {
  fn text(self) -> Text { "{@columns}x{@rows} {@across}x{@down} --border {@border}" }
}
