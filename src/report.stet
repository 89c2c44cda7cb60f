// The text of a comparison.
import unicode
import ./comparison { Audit, Comparison }
import ./layout { Layout }

// How much more than an even share the heaviest patch has, in percent. The rest wait for it.
pub fn overload(layout: Layout, audit: Audit) -> Text {
  share = F64(layout.cell_count()) / F64(layout.patch_count())
  percent = 100.0 * (F64(audit.load.heaviest) - share) / share
  "+{percent.to_fixed(1)}%"
}

pub fn with_commas(total: i128) -> Text { "{total}".with_commas() }

// Each row has a title, the old figure and the new one.
pub fn old_and_new(title: Str, rows: [List<Text>]) -> Text {
  header: List<List<Text>> = [[title, "old", "new"]]
  unicode.format_table(header + rows, [:left, :right, :right])
}

pub fn verdict(passes: Bool) -> Str {
  if passes { "The new formulas pass." } else { "The new formulas FAIL." }
}

fn row(found: Comparison, title: Str, figure: fn(Audit) -> Text) -> List<Text> {
  [title, figure(found.before), figure(found.now)]
}

fn count_row(found: Comparison, title: Str, count: fn(Audit) -> i128) -> List<Text> {
  row(found, title, audit => with_commas(count(audit)))
}

fn share(part: i128, whole: Int) -> Text { "{with_commas(part)} of {whole.with_commas()}" }

pub fn describe(found: Comparison) -> Text {
  layout = found.layout
  var text = old_and_new("{layout}", [
    count_row(found, "cells in the heaviest patch", audit => audit.load.heaviest),
    count_row(found, "cells in the lightest patch", audit => audit.load.lightest),
    row(found, "heaviest, over an even share", audit => overload(layout, audit)),
    row(found, "loads", audit => if audit.load.is_uneven { "uneven" } else { "even" }),
    count_row(found, "cells not in their owner's patch", audit => audit.ownership.unowned),
    count_row(found, "cells in a patch that isn't their owner's", audit => audit.ownership.surplus),
    count_row(found, "border cells needed", audit => audit.exchange.needed),
    count_row(found, "missing border cells", audit => audit.exchange.missing),
    count_row(found, "stray border cells", audit => audit.exchange.stray),
    count_row(found, "unmatched messages", audit => audit.exchange.unmatched),
  ])

  text += "\nCells with another owner: {share(found.moved_cells, layout.cell_count())}\n"
  text += "Patches with other boundaries: {share(found.changed_patches, layout.patch_count())}\n"
  text += "Patches with other border lists: {share(found.changed_lists, layout.patch_count())}\n"
  for (age, audit) in [("old", found.before), ("new", found.now)] {
    short_ranks = audit.exchange.short_ranks
    if short_ranks.first() is some(first) {
      count = share(short_ranks.size, layout.patch_count())
      text += "Patches whose {age} border has gaps: {count}, starting with rank {first}\n"
    }
  }

  if found.has_needless_change() {
    text += "This grid divides evenly, so it shouldn't change.\n"
  }

  text + verdict(found.passes())
}
