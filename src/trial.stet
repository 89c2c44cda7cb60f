// Ranks the layouts of a sweep, from better to worse.
import big
import ./comparison { Audit }
import ./layout { Layout }

// A layout, and what one set of formulas made of it.
pub data Trial { layout: Layout, audit: Audit }

// A load is a fraction, so this cross-multiplies. Floats would round equal loads apart, and the
// products can outgrow an i128.
pub fn Trial.outweighs(self, other: Trial) -> Bool {
  claim result == has_greater_load(self, other)

  @scaled_load(other.layout.cell_count()).compare(other.scaled_load(@layout.cell_count())) > 0
}

fn Trial.scaled_load(self, scale: Int) -> big.Integer {
  big.Integer.from_int(@audit.load.heaviest).mul_int(@layout.patch_count()).mul_int(scale)
}

// Whether a's heaviest patch holds a greater multiple of an even share than b's does.
pub spec fn has_greater_load(a: Trial, b: Trial) -> Bool {
  a.audit.load.heaviest * a.layout.patch_count() * b.layout.cell_count()
    > b.audit.load.heaviest * b.layout.patch_count() * a.layout.cell_count()
}

pub spec fn misses_more(a: Trial, b: Trial) -> Bool {
  a.audit.exchange.missing > b.audit.exchange.missing
}

// Of the trials that compete, none is worse than the named one, and none before it is as bad. One
// is named unless none competes.
pub spec fn is_first_worst(
  named: Trial?,
  trials: [Trial],
  competes: fn(Trial) -> Bool,
  is_worse: fn(Trial, Trial) -> Bool,
) -> Bool {
  worst = named else return every trial in trials { not competes(trial) }
  competes(worst)
    and (every trial in trials {
      if competes(trial) { not is_worse(trial, worst) }
    })
    and any at in 0..trials.size {
      trials[at] == worst and every trial in trials[..at] {
        if competes(trial) { is_worse(worst, trial) }
      }
    }
}

pub proof fn loads_are_ordered(a: Trial, b: Trial, c: Trial) {
  claim if has_greater_load(a, b) and not has_greater_load(c, b) { has_greater_load(a, c) }

  fractions_are_ordered(
    a.audit.load.heaviest * a.layout.patch_count(),
    a.layout.cell_count(),
    b.audit.load.heaviest * b.layout.patch_count(),
    b.layout.cell_count(),
    c.audit.load.heaviest * c.layout.patch_count(),
    c.layout.cell_count(),
  )
}

// If a/x > b/y >= c/z, then a/x > c/z.
proof fn fractions_are_ordered(a: Int, x: Int, b: Int, y: Int, c: Int, z: Int) {
  require x > 0, y > 0, z > 0

  claim if a * y > b * x and b * z >= c * y { a * z > c * x }
}
