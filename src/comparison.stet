// Checks one layout under the old formulas and the new, and finds what changed.
import ./exchange { Exchange, has_listed }
import ./formulas { Formulas, Old }
import ./geometry { Rect }
import ./layout { Layout }
import ./ownership { Lookup, Ownership, has_answered_as }
import ./pairing { Lists }

// A patch's load is its number of cells.
pub data Load {
  heaviest: Int,
  lightest: Int,
  is_uneven: Bool,  // widths or heights differ by more than the one cell that can't be helped
}

// **Loads.** They're uneven exactly when some patch is two columns wider or two rows taller than
// another, and the two figures are those of real patches that no other goes beyond.
spec fn Load.describes(self, patches: [Rect]) -> Bool {
  @is_uneven == (any a in patches {
    any b in patches {
      a.columns.length() >= b.columns.length() + 2 or a.rows.length() >= b.rows.length() + 2
    }
  })
    and (every patch in patches { @lightest <= patch.cell_count() <= @heaviest })
    and (any patch in patches { patch.cell_count() == @lightest })
    and (any patch in patches { patch.cell_count() == @heaviest })
}

fn Load.of(patches: [Rect]) -> Load {
  require patches.size > 0
  proved require every patch in patches { patch.is_in_range() }

  claim result.describes(patches)

  (lightest, heaviest) = extremes(patches, patch => patch.area())
  (narrowest, widest) = extremes(patches, patch => patch.columns.size())
  (shortest, tallest) = extremes(patches, patch => patch.rows.size())
  Load { heaviest, lightest, is_uneven: widest - narrowest > 1 or tallest - shortest > 1 }
}

fn extremes(patches: [Rect], measure: fn(Rect) -> Int) -> (Int, Int) {
  require patches.size > 0
  proved require every patch in patches { patch.is_in_range() }

  claim every patch in patches { result.0 <= measure(patch) <= result.1 }
  claim any patch in patches { measure(patch) == result.0 }
  claim any patch in patches { measure(patch) == result.1 }

  var least = measure(patches[0]), most = least
  for patch in patches {
    least = min(least, measure(patch))
    most = max(most, measure(patch))
  }

  (least, most)
}

pub data Audit { load: Load, ownership: Ownership, exchange: Exchange }

fn Audit.of<F: Formulas>(formulas: F, layout: Layout, patches: [Rect]) -> Audit {
  proved require patches.size == layout.patch_count()
  proved require every patch in patches { patch.is_in_range() }

  claim result.load.describes(patches)
  claim every lookup: Lookup {
    if has_answered_as(lookup) { result.ownership.describes(layout, patches, lookup) }
  }

  claim every all: List<Lists> {
    if has_listed(layout, all) { result.exchange.describes(layout, patches, all) }
  }

  Audit {
    load: Load.of(patches),
    ownership: ownership.check(formulas, layout, patches),
    exchange: exchange.check(formulas, layout, patches),
  }
}

// What a set of formulas can get wrong in one layout.
pub table Fault      | title: Str {
  uneven_load        | "uneven loads"
  missing_cells      | "missing border cells"
  stray_cells        | "stray border cells"
  unmatched_messages | "unmatched messages"
  wrong_owners       | "wrong owners"
}

pub spec fn Audit.shows(self, fault: Fault) -> Bool {
  (fault is :uneven_load and @load.is_uneven)
    or (fault is :missing_cells and @exchange.missing > 0)
    or (fault is :stray_cells and @exchange.stray > 0)
    or (fault is :unmatched_messages and @exchange.unmatched > 0)
    or (fault is :wrong_owners and (@ownership.unowned != 0 or @ownership.surplus != 0))
}

pub fn Audit.has(self, fault: Fault) -> Bool {
  claim result == @shows(fault)

  match fault {
    :uneven_load => @load.is_uneven
    :missing_cells => @exchange.missing > 0
    :stray_cells => @exchange.stray > 0
    :unmatched_messages => @exchange.unmatched > 0
    :wrong_owners => not @ownership.is_sound()
  }
}

fn Audit.has_faulty_lists(self) -> Bool {
  @has(:missing_cells) or @has(:stray_cells) or @has(:unmatched_messages)
}

pub fn Audit.faults(self) -> List<Fault> {
  claim every fault: Fault { result.count_of(fault) == Int(@shows(fault)) }

  Fault.all.filter(fault => @has(fault))
}

pub data Comparison {
  layout: Layout,
  before: Audit,
  now: Audit,
  moved_cells: i128,     // cells that have another owner now
  changed_patches: Int,  // ranks whose boundaries changed
  changed_lists: Int,    // ranks that send or receive something else now
}

// How many of the first `count` ranks have another patch now.
spec fn changes(before: [Rect], now: [Rect], count: Int) -> Int {
  range_list(0, count).count(rank => now.get(rank) != before.get(rank))
}

// Whether this is an audit of the patches that F gave for this layout.
spec fn was_audited<F: Formulas>(layout: Layout, audit: Audit) -> Bool {
  any Audit.of<F>(_, audited, patches) returned found {
    audited == layout and found == audit and Formulas.patches<F>(_, layout) returned patches
  }
}

pub fn Comparison.of<F: Formulas>(replacement: F, layout: Layout) -> Comparison {
  claim result.layout == layout
  claim was_audited<Old>(layout, result.before) and was_audited<F>(layout, result.now)
  claim any Formulas.patches<Old>(_, _) returned before {
    any Formulas.patches<F>(_, _) returned now {
      result.changed_patches == changes(before, now, now.size)
    }
  }

  old_patches = Old {}.patches(layout)
  new_patches = replacement.patches(layout)

  var kept_cells = i128(0), changed_patches = 0, changed_lists = 0
  for rank, patch in new_patches {
    invariant changed_patches == changes(old_patches, new_patches, rank)

    kept_cells += patch.overlap(old_patches[rank]).area()
    if patch != old_patches[rank] { changed_patches += 1 }
    if replacement.sends(layout, rank) != Old {}.sends(layout, rank)
        or replacement.receives(layout, rank) != Old {}.receives(layout, rank) {
      changed_lists += 1
    }
  }

  Comparison {
    layout,
    before: Audit.of(Old {}, layout, old_patches),
    now: Audit.of(replacement, layout, new_patches),
    moved_cells: layout.cell_count() - kept_cells,
    changed_patches,
    changed_lists,
  }
}

// **Needless changes.** A grid that divides evenly has to keep its patches. It has to keep its
// border lists too, unless the old ones had a fault, which is any fault but loads and owners. Other
// grids may change freely.
spec fn Comparison.changes_what_should_stay(self) -> Bool {
  divides_evenly = @layout.columns % @layout.across == 0 and @layout.rows % @layout.down == 0
  old_lists_had_a_fault = any fault: Fault {
    @before.shows(fault) and fault is not :uneven_load | :wrong_owners
  }

  divides_evenly and (@changed_patches > 0 or (@changed_lists > 0 and not old_lists_had_a_fault))
}

pub fn Comparison.passes(self) -> Bool {
  // **Verdict.** The replacement passes exactly when it has no fault, and makes no needless change.
  // The old module's faults are expected, and never count against it.
  claim result == (not @changes_what_should_stay() and every fault: Fault { not @now.shows(fault) })

  @now.faults().is_empty() and not @has_needless_change()
}

pub fn Comparison.has_needless_change(self) -> Bool {
  claim result == @changes_what_should_stay()

  @layout.divides_evenly()
    and (@changed_patches > 0 or (@changed_lists > 0 and not @before.has_faulty_lists()))
}
