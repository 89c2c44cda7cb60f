import sim
import ./formulas { New }
import ./geometry { Patch, Span }
import ./helpers { Faulty, Small, rect }
import ./legacy { Legacy }
import ./transfer { Transfer }

test "the new formulas pass, and never make the heaviest patch heavier" (small: Small) {
  found = Comparison.of(New {}, small.layout())
  expect found.passes()
  expect found.now.load.heaviest <= found.before.load.heaviest
}

test "the old loads are uneven when two or more are left over" (small: Small) {
  layout = small.layout()
  expect Comparison.of(New {}, layout).before.has(:uneven_load)
    == (layout.columns % layout.across >= 2 or layout.rows % layout.down >= 2)
}

test "moved cells are those that the two lookups disagree on" (small: Small) {
  layout = small.layout()
  columns = rect(0, layout.columns, 0, 0).columns
  var moved = 0
  for row in 0..layout.rows {
    before = Old {}.owners(layout, columns, row)
    for column, owner in New {}.owners(layout, columns, row) {
      moved += Int(owner != before[column])
    }
  }

  expect Comparison.of(New {}, layout).moved_cells == moved
}

test "the old module's two faults are reported, and don't fail the comparison" {
  found = Comparison.of(New {}, Layout { columns: 3, rows: 7, across: 1, down: 4, border: 2 })
  expect found.before.faults() == [:uneven_load, :missing_cells] and found.passes()
  expect found.before.load == Load { heaviest: 12, lightest: 3, is_uneven: true }
  expect found.now.load == Load { heaviest: 6, lightest: 3, is_uneven: false }

  // The rows' owners were 0 1 2 3 3 3 3, and are 0 1 1 2 2 3 3.
  expect (found.moved_cells, found.changed_patches, found.changed_lists) == (9, 3, 4)
}

const ring = Layout { columns: 12, rows: 2, across: 3, down: 1, border: 1 }

test "a faulty replacement fails" {
  uneven_ring = Layout { ..ring, columns: 13 }
  expect not Comparison.of(each(Faulty.all), uneven_ring).passes()
  expect Comparison.of(Faulty.wrong_owner, uneven_ring).now.faults() == [:wrong_owners]
  expect Comparison.of(Faulty.repeated_receive, uneven_ring).now.faults()
    == [:stray_cells, :unmatched_messages]
}

test "a replacement with wrong patches fails" {
  uneven_ring = Layout { ..ring, columns: 13 }
  expect Comparison.of(each(Faulty.wide_patch, Faulty.narrow_patch), uneven_ring).now.faults()
    == [:uneven_load, :missing_cells, :stray_cells, :wrong_owners]
}

// The old formulas are consistent, so as a replacement they have no fault but their loads.
test "uneven new loads are enough to fail, in either direction" {
  layout = each(Layout { ..ring, columns: 14 }, Layout { ..ring, rows: 8, down: 3 })
  found = Comparison.of(Old {}, layout)
  expect found.now.faults() == [:uneven_load] and not found.has_needless_change()
  expect not found.passes()
}

test "loads that differ by one column and one row pass" {
  expect Comparison.of(Old {}, Layout { ..ring, columns: 13, rows: 7, down: 3 }).passes()
}

test "missing new border cells are enough to fail" {
  found = Comparison.of(Old {}, Layout { ..ring, border: 5 })
  expect found.now.faults() == [:missing_cells] and not found.passes()
}

test "a change to a grid that divides evenly fails" {
  same = Comparison.of(New {}, ring)
  expect same.passes()
  expect not Comparison { ..same, changed_patches: 1 }.passes()
  expect not Comparison { ..same, changed_lists: 1 }.passes()
  expect Comparison.of(each(Faulty.lost_send, Faulty.lost_receive), ring).changed_lists == 1
}

type Change = order | sender | receiver | cells | laps

// The new formulas, with one change to one list of one rank.
data Altered { rank: Int, is_in_sends: Bool, change: Change }

fn Altered.apply(self, take messages: List<Transfer>) -> List<Transfer> {
  var altered = messages
  match @change {
    :order => altered.reverse()
    :sender => altered[0].from += 1
    :receiver => altered[0].to += 1
    :cells => altered[0].cells.rows.end += 1
    :laps => altered[0].laps += 1
  }

  altered
}

Altered is Formulas {
  fn patch(self, layout: Layout, rank: Int) -> Patch { New {}.patch(layout, rank) }

  fn owners(self, layout: Layout, columns: Span, row: Int) -> List<Int> {
    New {}.owners(layout, columns, row)
  }

  fn sends(self, layout: Layout, rank: Int) -> List<Transfer> {
    messages = New {}.sends(layout, rank)
    if rank == @rank and @is_in_sends { @apply(messages) } else { messages }
  }

  fn receives(self, layout: Layout, rank: Int) -> List<Transfer> {
    messages = New {}.receives(layout, rank)
    if rank == @rank and not @is_in_sends { @apply(messages) } else { messages }
  }
}

test "any change to one list of an even grid is needless, even to its order" {
  layout = Layout { ..ring, rows: 6, down: 3 }
  altered = Altered { rank: each(0..9), is_in_sends: each(true, false), change: each(Change.all) }
  found = Comparison.of(altered, layout)
  expect found.changed_lists == 1 and found.has_needless_change() and not found.passes()
}

type Damage = dropped | doubled | misaddressed | taller | on_another_lap
type End = sender | receiver | both

// Stands in for the C module, with one message wrong at one end or at both.
data DamagedModule { message: Transfer, damage: Damage, end: End }

fn DamagedModule.apply(self, take messages: List<Transfer>) -> List<Transfer> {
  var damaged = messages
  at = damaged.find(@message) else return damaged
  match @damage {
    :dropped => _ = damaged.remove(at)
    :doubled => damaged.push(@message)
    :misaddressed => damaged[at].to += 1
    :taller => damaged[at].cells.rows.end += 1
    :on_another_lap => damaged[at].laps += 1
  }

  damaged
}

DamagedModule is Legacy {
  fn patch(self, layout: Layout, rank: Int) -> Rect { New {}.patch(layout, rank) }

  fn owners(self, layout: Layout, columns: Span, row: Int) -> List<Int> {
    New {}.owners(layout, columns, row)
  }

  fn sends(self, layout: Layout, rank: Int) -> List<Transfer> {
    messages = New {}.sends(layout, rank)
    if @end is :receiver { messages } else { @apply(messages) }
  }

  fn receives(self, layout: Layout, rank: Int) -> List<Transfer> {
    messages = New {}.receives(layout, rank)
    if @end is :sender { messages } else { @apply(messages) }
  }
}

type Few = Int where 1 <= it <= 3
data Even { width: Few, height: Few, across: Few, down: Few, border: Few }

fn Even.layout(self) -> Layout {
  Layout {
    columns: @width * @across,
    rows: @height * @down,
    across: @across,
    down: @down,
    border: @border,
  }
}

test "no fault in the old lists fails the new formulas, or excuses a moved boundary" (
  even: Even,
  damage: Damage,
  end: End,
) {
  layout = even.layout()
  message = sim.one_of(New {}.sends(layout, Sim.below(layout.patch_count())))
  with Legacy = DamagedModule { message, damage, end } {
    found = Comparison.of(New {}, layout)
    expect found.changed_lists > 0 and not found.before.faults().is_empty()
    expect found.passes() and not found.has_needless_change()
    expect not Comparison { ..found, changed_patches: 1 }.passes()
  }
}

test "a fault in the old lookup doesn't excuse a changed list" {
  Legacy.owners.answer_next(List.filled(ring.columns, 0))
  found = Comparison.of(Altered { rank: 0, is_in_sends: true, change: :order }, ring)
  expect found.before.faults() == [:wrong_owners] and found.now.faults().is_empty()
  expect not found.passes()
}
