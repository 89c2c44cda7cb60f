import ./comparison { Load }
import ./exchange { Exchange }
import ./formulas { New }
import ./layout { Count }
import ./ownership { Ownership }

// The layout on the summary's line that has this title.
fn named(summary: Summary, title: Str) -> Text? {
  text = summary.describe()
  line = try text.lines().first_where(line => line.starts_with(title))
  "{try line.cut_text(", in ").1}"
}

fn summary_of(layouts: [Layout]) -> Summary {
  var summary = Summary.new()
  for layout in layouts { summary.add(Comparison.of(New {}, layout)) }
  summary
}

// Few patch counts and borders, so that layouts often tie.
type Side = Int where 5 <= it <= 20
type Patches = Int where 3 <= it <= 5
type Border = Int where 1 <= it <= 3
type Sides = List<Side> where 2 <= it.size <= 4

// The old module's heaviest patch is its last, as a multiple of an even share: (above, below).
fn old_load(layout: Layout) -> (Int, Int) {
  width = layout.columns / layout.across + layout.columns % layout.across
  height = layout.rows / layout.down + layout.rows % layout.down
  (width * layout.across * height * layout.down, layout.columns * layout.rows)
}

test "a sweep names the first of its worst layouts" (
  widths: Sides,
  heights: Sides,
  down: Patches,
  border: Border,
  is_cut_across: Bool,
) {
  var layouts = List<Layout>()
  across = if is_cut_across { 3 } else { 1 }
  for columns in widths {
    for rows in heights { layouts.push(Layout { columns, rows, across, down, border }) }
  }

  found = layouts.map(layout => Comparison.of(New {}, layout))
  var summary = Summary.new()
  for comparison in found { summary.add(comparison) }

  uneven = layouts.filter(layout => layout.columns % across >= 2 or layout.rows % down >= 2)
  heaviest = uneven.first_where(a => uneven.all(b => {
    old_load(a).0 * old_load(b).1 >= old_load(b).0 * old_load(a).1
  }))

  expect named(summary, "Most uneven old") == heaviest.map(layout => "{layout}")

  most = found.map(one => one.before.exchange.missing).max()
  shortest = found.first_where(one => one.before.exchange.missing == most and most != 0)
  expect named(summary, "Most cells missing from old") == shortest.map(one => "{one.layout}")
}

test "a layout whose loads are as even as they can be is never the most uneven" {
  even = Layout { columns: 1, rows: 5, across: 1, down: 4, border: 0 }  // +60%
  uneven = Layout { ..even, rows: 42 }                                  // +14.3%
  expect named(summary_of([even]), "Most uneven") is none
  expect named(summary_of(each([even, uneven], [uneven, even])), "Most uneven") == "{uneven}"
}

// No comparison could visit this many cells, so its result is made up. The last patch has about
// half of the rows, as it would in the old module.
fn huge(columns: Count, extra_cells: Int) -> Comparison {
  layout = Layout { columns, rows: 1_000_000_000, across: 1, down: 500_000_001, border: 0 }
  audit = Audit {
    load: Load {
      heaviest: columns * 500_000_000 + extra_cells,
      lightest: columns,
      is_uneven: true,
    },
    ownership: Ownership { unowned: 0, surplus: 0 },
    exchange: Exchange {},
  }

  Comparison {
    layout,
    before: audit,
    now: audit,
    moved_cells: 0,
    changed_patches: 0,
    changed_lists: 0,
  }
}

test "on the largest grids, one cell decides between two loads" {
  extra_cells = each(-1, 0, 1)
  first = huge(999_999_999, 0)
  second = huge(1_000_000_000, extra_cells)
  var summary = Summary.new()
  summary.add(first)
  summary.add(second)

  worst = if extra_cells > 0 { second } else { first }
  expect named(summary, each("Most uneven old", "Most uneven new")) == "{worst.layout}"
}
