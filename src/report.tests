import ./faulty { Faulty }
import ./helpers { uneven_ring }

test "a patch that overlaps its neighbor shows in the new column alone" {
  expect describe(Comparison.of(faulty.wide_patch, uneven_ring)) == """
    13x2 3x1 --border 1                           old     new
    cells in the heaviest patch                    10      14
    cells in the lightest patch                     8       8
    heaviest, over an even share               +15.4%  +61.5%
    loads                                        even  uneven
    cells not in their owner's patch                0       0
    cells in a patch that isn't their owner's       0       6
    border cells needed                            12      12
    missing border cells                            0       2
    stray border cells                              0       2
    unmatched messages                              0       0

    Cells with another owner: 0 of 26
    Patches with other boundaries: 1 of 3
    Patches with other border lists: 0 of 3
    Patches whose new border has gaps: 1 of 3, starting with rank 0
    The new formulas FAIL.
    """
}

// The old and new figures of the row that has this title.
fn figures(mistake: Faulty, title: Str) -> List<Text>? {
  text = describe(Comparison.of(mistake, uneven_ring))
  line = try text.lines().first_where(line => line.starts_with(title))
  line.trim_prefix(title).words().map(word => "{word}")
}

test "each fault is counted in its own row" {
  expect figures(faulty.narrow_patch, "cells not in their owner's patch") == ["0", "2"]
  expect figures(faulty.narrow_patch, "cells in a patch that isn't their owner's") == ["0", "0"]
  expect figures(faulty.narrow_patch, "cells in the lightest patch") == ["8", "6"]
  expect figures(faulty.repeated_receive, "missing border cells") == ["0", "0"]
  expect figures(faulty.repeated_receive, "stray border cells") == ["0", "2"]
  expect figures(faulty.repeated_receive, "unmatched messages") == ["0", "1"]
}

test "the old gaps and the new each name their own first rank" {
  text =
    describe(Comparison.of(faulty.foreign_receive, Layout { ..uneven_ring, columns: 5, border: 2 }))
  expect text.lines().last_items(3) == [
    "Patches whose old border has gaps: 3 of 3, starting with rank 0",
    "Patches whose new border has gaps: 1 of 3, starting with rank 1",
    "The new formulas FAIL.",
  ]
}

expect with_commas(i128(Int.max_value()) + 1) == "9,223,372,036,854,775,808"
