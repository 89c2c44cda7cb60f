import ./comparison { Load }
import ./exchange { Exchange }
import ./faulty { Faulty }
import ./formulas { New, Old }
import ./helpers { Small, even_ring, uneven_ring }
import ./layout { Count }
import ./ownership { Ownership }

// The layout on the summary's line that has this title.
fn named(summary: Summary, title: Str) -> Text? {
  text = summary.describe()
  line = try text.lines().first_where(line => line.starts_with(title))
  "{try line.cut_text(", in ").1}"
}

fn summary_of(layouts: [Layout]) -> Summary {
  var summary = Summary.new()
  for layout in layouts { summary.add(Comparison.of(New {}, layout)) }
  summary
}

// Few patch counts and borders, so that layouts often tie.
type Side = Int where 5 <= it <= 20
type Patches = Int where 3 <= it <= 5
type Border = Int where 1 <= it <= 3
type Sides = List<Side> where 2 <= it.size <= 4

// The old module's heaviest patch is its last, as a multiple of an even share: (above, below).
fn old_load(layout: Layout) -> (Int, Int) {
  width = layout.columns / layout.across + layout.columns % layout.across
  height = layout.rows / layout.down + layout.rows % layout.down
  (width * layout.across * height * layout.down, layout.columns * layout.rows)
}

test "a sweep names the first of its worst layouts" (
  widths: Sides,
  heights: Sides,
  down: Patches,
  border: Border,
  is_cut_across: Bool,
) {
  var layouts = List<Layout>()
  across = if is_cut_across { 3 } else { 1 }
  for columns in widths {
    for rows in heights { layouts.push(Layout { columns, rows, across, down, border }) }
  }

  found = layouts.map(layout => Comparison.of(New {}, layout))
  var summary = Summary.new()
  for comparison in found { summary.add(comparison) }

  uneven = layouts.filter(layout => layout.columns % across >= 2 or layout.rows % down >= 2)
  heaviest = uneven.first_where(a => uneven.all(b => {
    old_load(a).0 * old_load(b).1 >= old_load(b).0 * old_load(a).1
  }))

  expect named(summary, "Most uneven old") == heaviest.map(layout => "{layout}")

  most = found.map(one => one.before.exchange.missing).max()
  shortest = found.first_where(one => one.before.exchange.missing == most and most != 0)
  expect named(summary, "Most cells missing from old") == shortest.map(one => "{one.layout}")
}

// Few sizes, so that layouts often tie or divide evenly.
type Few = Int where 1 <= it <= 6
data Tiny { columns: Few, rows: Few, across: Few, down: Few, has_border: Bool }
type TinyLayouts = List<Tiny> where 1 <= it.size <= 6

fn Tiny.layout(self) -> Layout {
  Small {
    columns: @columns,
    rows: @rows,
    across: @across,
    down: @down,
    border: Int(@has_border),
  }.layout()
}

// The heaviest new patch has a leftover column and a leftover row, if there are any.
fn new_load(layout: Layout) -> (Int, Int) {
  width = layout.columns.ceil_div(layout.across)
  height = layout.rows.ceil_div(layout.down)
  (width * layout.across * height * layout.down, layout.columns * layout.rows)
}

test "a sweep ends by naming the first of its heaviest new loads, unless none is over its share" (
  drawn: TinyLayouts,
) {
  layouts = drawn.map(tiny => tiny.layout())
  heaviest = layouts.first_where(a => layouts.all(b => {
    new_load(a).0 * new_load(b).1 >= new_load(b).0 * new_load(a).1
  })) else panic("one is the heaviest")

  text = summary_of(layouts).describe()
  (above, below) = new_load(heaviest)
  if above == below {
    expect not text.contains("Heaviest")
  } else {
    excess = (100.0 * F64(above - below) / F64(below)).to_fixed(1)
    expect text.lines().last_items(2)
      == ["Heaviest new load: +{excess}%, in {heaviest}", "The new formulas pass."]
  }
}

test "a layout whose loads are as even as they can be is never the most uneven" {
  even = Layout { columns: 1, rows: 5, across: 1, down: 4, border: 0 }  // +60%
  uneven = Layout { ..even, rows: 42 }                                  // +14.3%
  expect named(summary_of([even]), "Most uneven") is none
  expect named(summary_of(each([even, uneven], [uneven, even])), "Most uneven") == "{uneven}"
}

// No comparison could visit this many cells, so its result is made up. The last patch has about
// half of the rows, as it would in the old module.
fn huge(columns: Count, extra_cells: Int) -> Comparison {
  layout = Layout { columns, rows: 1_000_000_000, across: 1, down: 500_000_001, border: 0 }
  audit = Audit {
    load: Load {
      heaviest: columns * 500_000_000 + extra_cells,
      lightest: columns,
      is_uneven: true,
    },
    ownership: Ownership { unowned: 0, surplus: 0 },
    exchange: Exchange {},
  }

  Comparison {
    layout,
    before: audit,
    now: audit,
    moved_cells: 0,
    changed_patches: 0,
    changed_lists: 0,
  }
}

test "on the largest grids, one cell decides between two loads" {
  extra_cells = each(-1, 0, 1)
  first = huge(999_999_999, 0)
  second = huge(1_000_000_000, extra_cells)
  var summary = Summary.new()
  summary.add(first)
  summary.add(second)

  worst = if extra_cells > 0 { second } else { first }
  expect named(summary, each("Most uneven old", "Most uneven new", "Heaviest new"))
    == "{worst.layout}"
}

// Only faulty formulas can overload a patch of such a grid.
test "a layout that divides evenly competes for the heaviest new load, unless they all do" {
  var summary = Summary.new()
  summary.add(Comparison.of(faulty.wide_patch, even_ring))
  expect named(summary, "Heaviest new") is none

  summary.add(Comparison.of(New {}, uneven_ring))
  expect named(summary, "Heaviest new") == "{even_ring}"
}

test "a layout's line names each fault of the new formulas" {
  (mistake, faults) = each(
    (Faulty.wrong_owner, "wrong owners"),
    (faulty.lost_send, "unmatched messages"),
    (faulty.lost_receive, "missing border cells (2), unmatched messages"),
    (
      faulty.wide_patch,
      "uneven loads (+61.5%), missing border cells (2), stray border cells, wrong owners",
    ),
  )

  expect line(Comparison.of(mistake, uneven_ring))
    == "13x2 3x1 --border 1: old has no faults; new has {faults}"
}

test "a summary counts the new formulas' faults apart from the old, and names their worst" {
  var summary = Summary.new()
  summary.add(Comparison.of(faulty.narrow_patch, uneven_ring))
  summary.add(Comparison.of(faulty.wide_patch, Layout { ..uneven_ring, rows: 3 }))
  summary.add(Comparison.of(faulty.foreign_receive, even_ring))
  summary.add(Comparison.of(Old {}, Layout { ..uneven_ring, columns: 14 }))
  summary.add(Comparison.of(New {}, Layout { ..uneven_ring, columns: 5, border: 2 }))
  expect summary.describe() == """
    layouts, of 5, with   old  new
    uneven loads            2    3
    missing border cells    1    3
    stray border cells      0    3
    unmatched messages      0    1
    wrong owners            0    2

    Layouts that divide evenly: 1, of which 1 changed needlessly
    Most uneven old load: +80.0%, in 5x2 3x1 --border 2
    Most cells missing from old borders: 8, in 5x2 3x1 --border 2
    Most uneven new load: +61.5%, in 13x3 3x1 --border 1
    Most cells missing from new borders: 4, in 13x2 3x1 --border 1
    Heaviest new load: +61.5%, in 13x3 3x1 --border 1
    The new formulas FAIL.
    """
}
