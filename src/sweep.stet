// Compares the old formulas with the new over many layouts, and adds up what it finds.
import ./comparison { Audit, Comparison, Fault }
import ./layout { Layout }
import ./report
import ./trial { Ranking, Trial }

// The totals for one set of formulas.
type Tally {
  layouts_with: Map<Fault, Int> = Map(),
  most_uneven: Trial? = none,
  most_missing: Trial? = none,
  heaviest: Trial? = none,                          // whether or not its loads are called uneven
  trials: ProofOnly<List<Trial>> = proof_only([]),  // all that were added, in order
}
  claim every fault: Fault {
    (@layouts_with.get(fault) else 0)
      == min(@trials.count(trial => trial.audit.shows(fault)), Int.max_value())
  }
  claim Ranking.uneven_load.picks(@most_uneven, @trials)
  claim Ranking.missing_cells.picks(@most_missing, @trials)
  claim Ranking.any_load.picks(@heaviest, @trials)

fn Tally.add(edit self, trial: Trial) {
  claim @trials == old @trials + [trial]

  count_each(edit @layouts_with, trial.audit.faults())
  Ranking.uneven_load.keep_worst(edit @most_uneven, trial, @trials)
  Ranking.missing_cells.keep_worst(edit @most_missing, trial, @trials)
  Ranking.any_load.keep_worst(edit @heaviest, trial, @trials)
  @trials = proof_only(@trials + [trial])
}

fn count_each(edit counts: Map<Fault, Int>, faults: [Fault]) {
  claim every fault: Fault {
    (counts.get(fault) else 0)
      == min(((old counts).get(fault) else 0) + faults.count_of(fault), Int.max_value())
  }

  for found in faults { counts.increment(found) }
}

fn Tally.count(self, fault: Fault) -> Text { (@layouts_with.get(fault) else 0).with_commas() }

fn Tally.worst_cases(self, age: Str) -> Text {
  var text = ""
  if @most_uneven is some(Trial { layout, audit }) {
    text += "Most uneven {age} load: {report.overload(layout, audit)}, in {layout}\n"
  }

  if @most_missing is some(Trial { layout, audit }) {
    missing = report.with_commas(audit.exchange.missing)
    text += "Most cells missing from {age} borders: {missing}, in {layout}\n"
  }

  text
}

pub type Summary {
  pub readonly compared: Int = 0,
  skipped: Int = 0,
  even_grids: Int = 0,
  needless_changes: Int = 0,
  failures: Int = 0,
  before: Tally = Tally {},
  now: Tally = Tally {},
}
  claim 0 <= @failures
  claim @before.trials.size == @compared and @now.trials.size == @compared
  claim @even_grids == @now.trials.count(trial => trial.layout.divides_evenly())

pub fn Summary.new() -> Summary {
  claim result.passes() and result.compared == 0

  Summary {}
}

pub fn Summary.passes(self) -> Bool { @failures == 0 }

pub fn Summary.skip(edit self) { @skipped += 1 }

pub fn Summary.add(edit self, found: Comparison) {
  claim @before.trials == old @before.trials + [Trial { layout: found.layout, audit: found.before }]
  claim @now.trials == old @now.trials + [Trial { layout: found.layout, audit: found.now }]
  claim @passes() == (old @passes() and found.passes())
  claim @compared == old @compared + 1

  @compared += 1
  if found.layout.divides_evenly() { @even_grids += 1 }
  if found.has_needless_change() { @needless_changes += 1 }
  if not found.passes() { @failures += 1 }
  @before.add(Trial { layout: found.layout, audit: found.before })
  @now.add(Trial { layout: found.layout, audit: found.now })
}

pub fn Summary.describe(self) -> Text {
  rows: List<List<Text>> =
    Fault.all.map(fault => ["{fault.title}", @before.count(fault), @now.count(fault)])
  var text = report.old_and_new("layouts, of {@compared.with_commas()}, with", rows) + "\n"
  if @skipped > 0 {
    text += "Skipped for having too many patches: {@skipped.with_commas()}\n"
  }

  text += "Layouts that divide evenly: {@even_grids.with_commas()}, "
  text += "of which {@needless_changes.with_commas()} changed needlessly\n"
  text += @before.worst_cases("old") + @now.worst_cases("new")

  // If every layout divides evenly, each patch has just its share, so none is worth naming.
  all_divide_evenly = @even_grids == @compared
  if not all_divide_evenly and @now.heaviest is some(Trial { layout, audit }) {
    text += "Heaviest new load: {report.overload(layout, audit)}, in {layout}\n"
  }

  text + report.verdict(@passes())
}

fn findings(layout: Layout, audit: Audit) -> Text {
  if audit.faults().is_empty() { return "no faults" }

  audit.faults()
    .map(fault => match fault {
      :uneven_load => "{fault.title} ({report.overload(layout, audit)})"
      :missing_cells => "{fault.title} ({report.with_commas(audit.exchange.missing)})"
      :stray_cells | :unmatched_messages | :wrong_owners => "{fault.title}"
    })
    .join(", ")
}

// One layout's faults, in a line.
pub fn line(found: Comparison) -> Text {
  layout = found.layout
  change = if found.has_needless_change() { "; changed needlessly" } else { "" }
  "{layout}: old has {findings(layout, found.before)}; new has {findings(layout, found.now)}{change}"
}
