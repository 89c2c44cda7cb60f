// Ranks the layouts of a sweep, from better to worse.
import big
import ./comparison { Audit }
import ./layout { Layout }

// A layout, and what one set of formulas made of it.
pub data Trial { layout: Layout, audit: Audit }

// The ways in which a sweep picks a worst layout.
pub type Ranking = uneven_load | missing_cells | any_load

// Makes `worst`, which was the worst of the earlier trials, the worst of those and this one.
pub fn Ranking.keep_worst(self, edit worst: Trial?, trial: Trial, earlier: ProofOnly<List<Trial>>) {
  proved require @picks(worst, earlier)

  claim @picks(worst, earlier + [trial])

  // The first layout wins a tie.
  if @admits(trial) and (worst is not some(so_far) or @is_worse(trial, so_far)) {
    // What's worse than the worst so far is worse than them all.
    prove every other in earlier {
      if @admits(other) { @is_worse(trial, other) }
    } by {
      loads_are_ordered(trial, worst else trial, other)
    }

    worst = trial
  }
}

fn Ranking.admits(self, trial: Trial) -> Bool {
  match self {
    :uneven_load => trial.audit.has(:uneven_load)
    :missing_cells => trial.audit.has(:missing_cells)
    :any_load => true
  }
}

fn Ranking.is_worse(self, a: Trial, b: Trial) -> Bool {
  match self {
    :uneven_load | :any_load => a.outweighs(b)
    :missing_cells => a.audit.exchange.missing > b.audit.exchange.missing
  }
}

// A load is a fraction, so this cross-multiplies. Floats would round equal loads apart, and the
// products can outgrow an i128.
fn Trial.outweighs(self, other: Trial) -> Bool {
  claim result == has_greater_load(self, other)

  @scaled_load(other.layout.cell_count()).compare(other.scaled_load(@layout.cell_count())) > 0
}

fn Trial.scaled_load(self, scale: Int) -> big.Integer {
  big.Integer.from_i128(i128(@audit.load.heaviest) * @layout.patch_count()).mul_int(scale)
}

// **Worst layouts.** Whether this is the trial that a ranking has to name, out of these.
pub spec fn Ranking.picks(self, named: Trial?, trials: [Trial]) -> Bool {
  match self {
    :uneven_load =>
      is_first_worst(named, trials, trial => trial.audit.shows(:uneven_load), has_greater_load)
    :missing_cells =>
      is_first_worst(named, trials, trial => trial.audit.shows(:missing_cells), misses_more)
    :any_load => is_first_worst(named, trials, _ => true, has_greater_load)
  }
}

// Whether a's heaviest patch holds a greater multiple of an even share than b's does.
spec fn has_greater_load(a: Trial, b: Trial) -> Bool {
  a.audit.load.heaviest * a.layout.patch_count() * b.layout.cell_count()
    > b.audit.load.heaviest * b.layout.patch_count() * a.layout.cell_count()
}

spec fn misses_more(a: Trial, b: Trial) -> Bool {
  a.audit.exchange.missing > b.audit.exchange.missing
}

// Of the trials that compete, none is worse than the named one, and none before it is as bad. One
// is named unless none competes.
spec fn is_first_worst(
  named: Trial?,
  trials: [Trial],
  competes: fn(Trial) -> Bool,
  is_worse: fn(Trial, Trial) -> Bool,
) -> Bool {
  worst = named else return every trial in trials { not competes(trial) }
  competes(worst)
    and (every trial in trials {
      if competes(trial) { not is_worse(trial, worst) }
    })
    and any at in 0..trials.size {
      trials[at] == worst and every trial in trials[..at] {
        if competes(trial) { is_worse(worst, trial) }
      }
    }
}

proof fn loads_are_ordered(a: Trial, b: Trial, c: Trial) {
  claim if has_greater_load(a, b) and not has_greater_load(c, b) { has_greater_load(a, c) }

  fractions_are_ordered(
    a.audit.load.heaviest * a.layout.patch_count(),
    a.layout.cell_count(),
    b.audit.load.heaviest * b.layout.patch_count(),
    b.layout.cell_count(),
    c.audit.load.heaviest * c.layout.patch_count(),
    c.layout.cell_count(),
  )
}

// If a/x > b/y >= c/z, then a/x > c/z.
proof fn fractions_are_ordered(a: Int, x: Int, b: Int, y: Int, c: Int, z: Int) {
  require x > 0, y > 0, z > 0

  claim if a * y > b * x and b * z >= c * y { a * z > c * x }
}
