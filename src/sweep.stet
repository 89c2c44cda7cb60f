// Compares the old formulas with the new over many layouts, and adds up what it finds.
import ./comparison { Audit, Comparison, Fault }
import ./layout { Layout }
import ./report

// The totals for one set of formulas.
data Tally {
  layouts_with: Map<Fault, Int> = Map(),
  most_overloaded: (Layout, F64)? = none,
  most_missing: (Layout, Int)? = none,
}

fn Tally.add(edit self, layout: Layout, audit: Audit) {
  for fault in audit.faults() { @layouts_with.increment(fault) }

  // The first layout wins a tie.
  overload = report.overload(layout, audit)
  if audit.has(:uneven_load) and overload > (@most_overloaded?.1 else 0.0) {
    @most_overloaded = (layout, overload)
  }

  missing = audit.exchange.missing
  if missing > (@most_missing?.1 else 0) { @most_missing = (layout, missing) }
}

fn Tally.count(self, fault: Fault) -> Text { (@layouts_with.get(fault) else 0).with_commas() }

fn Tally.worst_cases(self, age: Str) -> Text {
  var text = ""
  if @most_overloaded is some((layout, overload)) {
    text += "Most uneven {age} load: {report.percent(overload)}, in {layout}\n"
  }

  if @most_missing is some((layout, missing)) {
    text += "Most cells missing from {age} borders: {missing.with_commas()}, in {layout}\n"
  }

  text
}

pub type Summary {
  pub readonly compared: Int = 0,
  skipped: Int = 0,
  even_grids: Int = 0,
  needless_changes: Int = 0,
  failures: Int = 0,
  before: Tally = Tally {},
  now: Tally = Tally {},
}

pub fn Summary.new() -> Summary { Summary {} }

pub fn Summary.passes(self) -> Bool { @failures == 0 }

pub fn Summary.skip(edit self) { @skipped += 1 }

pub fn Summary.add(edit self, found: Comparison) {
  @compared += 1
  if found.layout.divides_evenly() { @even_grids += 1 }
  if found.has_needless_change() { @needless_changes += 1 }
  if not found.passes() { @failures += 1 }
  @before.add(found.layout, found.before)
  @now.add(found.layout, found.now)
}

pub fn Summary.describe(self) -> Text {
  rows: List<List<Text>> =
    Fault.all.map(fault => ["{fault.title}", @before.count(fault), @now.count(fault)])
  var text = report.old_and_new("layouts, of {@compared.with_commas()}, with", rows) + "\n"
  if @skipped > 0 {
    text += "Skipped for having too many patches: {@skipped.with_commas()}\n"
  }

  text += "Layouts that divide evenly: {@even_grids.with_commas()}, "
  text += "of which {@needless_changes.with_commas()} changed needlessly\n"
  text + @before.worst_cases("old") + @now.worst_cases("new") + report.verdict(@passes())
}

fn findings(layout: Layout, audit: Audit) -> Text {
  if audit.faults().is_empty() { return "no faults" }

  audit.faults()
    .map(fault => match fault {
      :uneven_load => "{fault.title} ({report.percent(report.overload(layout, audit))})"
      :missing_cells => "{fault.title} ({audit.exchange.missing.with_commas()})"
      :stray_cells | :unmatched_messages | :wrong_owners => "{fault.title}"
    })
    .join(", ")
}

// One layout's faults, in a line.
pub fn line(found: Comparison) -> Text {
  layout = found.layout
  change = if found.has_needless_change() { "; changed needlessly" } else { "" }
  "{layout}: old has {findings(layout, found.before)}; new has {findings(layout, found.now)}{change}"
}
