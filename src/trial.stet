// Ranks the layouts of a sweep, from better to worse.
import ./comparison { Audit, Fault }
import ./layout { Layout }
import ./report

// A layout, and what one set of formulas made of it.
pub data Trial { layout: Layout, audit: Audit }

pub fn Trial.outweighs(self, other: Trial) -> Bool {
  report.overload(@layout, @audit) > report.overload(other.layout, other.audit)
}

// Whether a's heaviest patch holds a greater multiple of an even share than b's does.
pub spec fn has_greater_load(a: Trial, b: Trial) -> Bool {
  a.audit.load.heaviest * a.layout.patch_count() * b.layout.cell_count()
    > b.audit.load.heaviest * b.layout.patch_count() * a.layout.cell_count()
}

pub spec fn misses_more(a: Trial, b: Trial) -> Bool {
  a.audit.exchange.missing > b.audit.exchange.missing
}

// Of the trials that have this fault, none is worse than the named one, and none before it is as
// bad. One is named unless none has the fault.
pub spec fn is_first_worst(
  named: Trial?,
  trials: [Trial],
  fault: Fault,
  is_worse: fn(Trial, Trial) -> Bool,
) -> Bool {
  worst = named else return every trial in trials { not trial.audit.has(fault) }
  worst.audit.has(fault)
    and (every trial in trials {
      if trial.audit.has(fault) { not is_worse(trial, worst) }
    })
    and any at in 0..trials.size {
      trials[at] == worst and every trial in trials[..at] {
        if trial.audit.has(fault) { is_worse(worst, trial) }
      }
    }
}
