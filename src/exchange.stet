// Checks the border lists of every rank against each other, and against what each one needs.
import ./coverage
import ./formulas { Formulas }
import ./geometry { Rect }
import ./inbox { Inbox }
import ./layout { Layout }
import ./transfer { Transfer }

// One border's cells fit in an Int, but those of four wide ones may not.
pub data Exchange {
  needed: i128 = 0,             // cells in all the borders
  missing: i128 = 0,            // those that never arrive
  short_ranks: List<Int> = [],  // the ranks that lack some
  stray: i128 = 0,              // cells that arrive, and shouldn't
  unmatched: i128 = 0,          // messages that only one side knows about
}

pub fn check(formulas: any Formulas, layout: Layout, patches: [Rect]) -> Exchange {
  proved require every patch in patches { patch.is_in_range() }

  var found = Exchange {}, pairing = Pairing {}
  for rank in 0..layout.patch_count() {
    inbox = Inbox.of(layout, rank, formulas.receives(layout, rank), other => patches[other])
    border = coverage.check(inbox)
    found.needed += border.needed
    found.missing += border.missing
    found.stray += border.stray
    if not border.gaps.is_empty() { found.short_ranks.push(rank) }

    for message in formulas.sends(layout, rank) {
      if message.from == rank { pairing.add(message, 1) } else { found.unmatched += 1 }
    }

    for message in inbox.messages {
      if message.to == rank { pairing.add(message, -1) } else { found.unmatched += 1 }
    }
  }

  found.unmatched += pairing.open.values().sum(excess => excess.abs())
  found
}

// How many more times each message was sent than received. Those that have paired off are
// forgotten, so it holds a few rows of patches at a time.
type Pairing { open: Map<Transfer, i128> = Map() }

fn Pairing.add(edit self, message: Transfer, change: Int) {
  excess = (@open.get(message) else 0) + change
  if excess == 0 { _ = @open.swap_remove(message) } else { @open[message] = excess }
}
