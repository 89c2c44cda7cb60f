// Checks the border lists of every rank against each other, and against what each one needs.
import ./coverage
import ./formulas { Formulas }
import ./geometry { Rect }
import ./inbox { Inbox }
import ./layout { Layout }
import ./pairing { Lists, Pairing, is_matched }

// One border's cells fit in an Int, but those of four wide ones may not.
pub data Exchange {
  needed: i128 = 0,             // cells in all the borders
  missing: i128 = 0,            // those that never arrive
  short_ranks: List<Int> = [],  // the ranks that lack some
  stray: i128 = 0,              // cells that arrive, and shouldn't
  unmatched: i128 = 0,          // messages that only one side knows about
}

// One rank's part of a whole exchange. `patches` and `all` are by rank.
pub spec fn inbox_at(layout: Layout, patches: [Rect], all: [Lists], rank: Int) -> Inbox {
  require 0 <= rank < patches.size, rank < all.size

  messages = all[rank].receives
  senders = messages.map(message => patches.get(message.sender))
  Inbox { layout, rank, own: patches[rank], messages, senders }
}

// Whether the totals are those of the first `count` ranks' borders.
spec fn Exchange.adds_up(self, layout: Layout, patches: [Rect], all: [Lists], count: Int) -> Bool {
  if count > patches.size or count > all.size { return false }

  ranks = range_list(0, count)
  @needed == ranks.sum(rank => inbox_at(layout, patches, all, rank).needed())
    and @missing == ranks.sum(rank => inbox_at(layout, patches, all, rank).missing())
    and @stray == ranks.sum(rank => inbox_at(layout, patches, all, rank).stray())
    and @short_ranks == ranks.filter(rank => inbox_at(layout, patches, all, rank).missing() > 0)
}

// **Exchange.** The totals are those of every rank's border, and some message is counted as
// unmatched exactly when one is.
pub spec fn Exchange.describes(self, layout: Layout, patches: [Rect], all: [Lists]) -> Bool {
  @adds_up(layout, patches, all, all.size)
    and @unmatched >= 0
    and (@unmatched == 0) == is_matched(all)
}

// A claim can't name the calls of a trait's member, so the check makes them through this.
fn ask(formulas: any Formulas, layout: Layout, rank: Int) -> Lists {
  require layout.has_rank(rank)

  Lists { sends: formulas.sends(layout, rank), receives: formulas.receives(layout, rank) }
}

// Whether the formulas' answers so far have all been these lists, of which each rank has one pair.
pub spec fn has_listed(layout: Layout, all: [Lists]) -> Bool {
  all.size == layout.across * layout.down
    and every ask(_, _, rank) returned lists { all.get(rank) == lists }
}

pub fn check(formulas: any Formulas, layout: Layout, patches: [Rect]) -> Exchange {
  proved require patches.size == layout.patch_count()
  proved require every patch in patches { patch.is_in_range() }

  claim before ask(_, asked, _) { asked == layout }
  claim every all: List<Lists> {
    if has_listed(layout, all) { result.describes(layout, patches, all) }
  }

  var found = Exchange {}, pairing = Pairing.new()
  for rank in 0..layout.patch_count() {
    invariant pairing.added.size == rank
    invariant every all: List<Lists> {
      if has_listed(layout, all) {
        pairing.added == all[..rank] and found.adds_up(layout, patches, all, rank)
      }
    }

    lists = ask(formulas, layout, rank)
    pairing.add(rank, lists)
    inbox = Inbox.of(layout, rank, take lists.receives, other => patches[other])
    prove every all: List<Lists> {
      if has_listed(layout, all) { inbox == inbox_at(layout, patches, all, rank) }
    }

    border = coverage.check(inbox)
    proof coverage.figures_add_up(inbox)
    found.needed += border.needed
    found.missing += border.missing
    found.stray += border.stray
    if not border.gaps.is_empty() { found.short_ranks.push(rank) }
  }

  found.unmatched = pairing.unmatched()
  found
}
