import sim
import ./faulty { AsModule, Damage, Faulty, Side }
import ./formulas { New }
import ./helpers { Small, even_ring, rect, uneven_ring }
import ./legacy { Legacy }

test "the new formulas pass, and never make the heaviest patch heavier" (small: Small) {
  found = Comparison.of(New {}, small.layout())
  expect found.passes()
  expect found.now.load.heaviest <= found.before.load.heaviest
}

test "the old loads are uneven when two or more are left over" (small: Small) {
  layout = small.layout()
  expect Comparison.of(New {}, layout).before.has(:uneven_load)
    == (layout.columns % layout.across >= 2 or layout.rows % layout.down >= 2)
}

test "moved cells are those that the two lookups disagree on" (small: Small) {
  layout = small.layout()
  columns = rect(0, layout.columns, 0, 0).columns
  var moved = 0
  for row in 0..layout.rows {
    before = Old {}.owners(layout, columns, row)
    for column, owner in New {}.owners(layout, columns, row) {
      moved += Int(owner != before[column])
    }
  }

  expect Comparison.of(New {}, layout).moved_cells == moved
}

test "the old module's two faults are reported, and don't fail the comparison" {
  found = Comparison.of(New {}, Layout { columns: 3, rows: 7, across: 1, down: 4, border: 2 })
  expect found.before.faults() == [:uneven_load, :missing_cells] and found.passes()
  expect found.before.load == Load { heaviest: 12, lightest: 3, is_uneven: true }
  expect found.now.load == Load { heaviest: 6, lightest: 3, is_uneven: false }

  // The rows' owners were 0 1 2 3 3 3 3, and are 0 1 1 2 2 3 3.
  expect (found.moved_cells, found.changed_patches, found.changed_lists) == (9, 3, 4)
}

test "a faulty replacement fails" {
  mistake = each(
    faulty.wide_patch, faulty.narrow_patch, Faulty.wrong_owner, faulty.lost_send,
    faulty.lost_receive, faulty.repeated_send, faulty.repeated_receive, faulty.foreign_send,
    faulty.foreign_receive,
  )

  expect not Comparison.of(mistake, uneven_ring).passes()
  expect Comparison.of(Faulty.wrong_owner, uneven_ring).now.faults() == [:wrong_owners]
  expect Comparison.of(faulty.repeated_receive, uneven_ring).now.faults()
    == [:stray_cells, :unmatched_messages]
}

test "a replacement with wrong patches fails" {
  expect Comparison.of(each(faulty.wide_patch, faulty.narrow_patch), uneven_ring).now.faults()
    == [:uneven_load, :missing_cells, :stray_cells, :wrong_owners]
}

// The old formulas are consistent, so as a replacement they have no fault but their loads.
test "uneven new loads are enough to fail, in either direction" {
  layout = each(Layout { ..even_ring, columns: 14 }, Layout { ..even_ring, rows: 8, down: 3 })
  found = Comparison.of(Old {}, layout)
  expect found.now.faults() == [:uneven_load] and not found.has_needless_change()
  expect not found.passes()
}

test "loads that differ by one column and one row pass" {
  expect Comparison.of(Old {}, Layout { ..uneven_ring, rows: 7, down: 3 }).passes()
}

test "missing new border cells are enough to fail" {
  found = Comparison.of(Old {}, Layout { ..even_ring, border: 5 })
  expect found.now.faults() == [:missing_cells] and not found.passes()
}

test "a change to a grid that divides evenly fails" {
  same = Comparison.of(New {}, even_ring)
  expect same.passes()
  expect not Comparison { ..same, changed_patches: 1 }.passes()
  expect not Comparison { ..same, changed_lists: 1 }.passes()
  expect Comparison.of(each(faulty.lost_send, faulty.lost_receive), even_ring).changed_lists == 1
}

test "any change to one list of an even grid is needless, even to its order" {
  layout = Layout { ..even_ring, rows: 6, down: 3 }
  (rank, side) = (each(0..9), each(Side.sends, Side.receives))
  damaged = Damage.all.map(damage => Faulty.damaged(side, :first_of(rank), damage))
  found = Comparison.of(each(damaged + [Faulty.reversed(side, rank)]), layout)
  expect found.changed_lists == 1 and found.has_needless_change() and not found.passes()
}

type Few = Int where 1 <= it <= 3
data Even { width: Few, height: Few, across: Few, down: Few, border: Few }

fn Even.layout(self) -> Layout {
  Small {
    columns: @width,
    rows: @height,
    across: @across,
    down: @down,
    border: @border,
  }.even_layout()
}

test "no fault in the old lists fails the new formulas, or excuses a moved boundary" (
  even: Even,
  damage: Damage,
  side: Side,
) {
  layout = even.layout()
  message = sim.one_of(New {}.sends(layout, Sim.below(layout.patch_count())))
  with Legacy = AsModule { mistake: :damaged(side, :exactly(message), damage) } {
    found = Comparison.of(New {}, layout)
    expect found.changed_lists > 0 and not found.before.faults().is_empty()
    expect found.passes() and not found.has_needless_change()
    expect not Comparison { ..found, changed_patches: 1 }.passes()
  }
}

test "a fault in the old lookup doesn't excuse a changed list" {
  Legacy.owners.answer_next(List.filled(even_ring.columns, 0))
  found = Comparison.of(Faulty.reversed(:sends, 0), even_ring)
  expect found.before.faults() == [:wrong_owners] and found.now.faults().is_empty()
  expect not found.passes()
}
