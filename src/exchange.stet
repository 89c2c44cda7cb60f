// Checks the border lists of every rank against each other, and against what each one needs.
import ./coverage
import ./formulas { Formulas }
import ./geometry { Rect }
import ./inbox { Inbox }
import ./layout { Layout }
import ./pairing { Lists, Pairing }

// One border's cells fit in an Int, but those of four wide ones may not.
pub data Exchange {
  needed: i128 = 0,             // cells in all the borders
  missing: i128 = 0,            // those that never arrive
  short_ranks: List<Int> = [],  // the ranks that lack some
  stray: i128 = 0,              // cells that arrive, and shouldn't
  unmatched: i128 = 0,          // messages that only one side knows about
}

pub fn check(formulas: any Formulas, layout: Layout, patches: [Rect]) -> Exchange {
  proved require every patch in patches { patch.is_in_range() }

  var found = Exchange {}, pairing = Pairing.new()
  for rank in 0..layout.patch_count() {
    lists = Lists { sends: formulas.sends(layout, rank), receives: formulas.receives(layout, rank) }
    pairing.add(rank, lists)
    border = coverage.check(Inbox.of(layout, rank, lists.receives, other => patches[other]))
    found.needed += border.needed
    found.missing += border.missing
    found.stray += border.stray
    if not border.gaps.is_empty() { found.short_ranks.push(rank) }
  }

  found.unmatched = pairing.unmatched()
  found
}
