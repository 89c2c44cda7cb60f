// A set of numbers to try, written as in "1:4,8,16:64:16".
import ./layout { Width }

type Step = Int where it >= 1
data Run { first: Width, last: Width, step: Step } where first <= last

pub type Series { runs: List<Run> }

// For what can't be 0, unlike a border's width.
pub type Counts = Series where it.is_positive(), "must be at least 1"

pub fn Series.is_positive(self) -> Bool { @runs.all(run => run.first > 0) }

pub spec fn Series.has(self, number: Int) -> Bool {
  opaque
  any run in @runs {
    run.first <= number <= run.last and (number - run.first) % run.step == 0
  }
}

// In the order written. A number that's in several runs comes only once.
pub fn Series.for_each(self, visit: fn(Int)) {
  for at, run in @runs {
    for number in run.first..=run.last by run.step {
      // A caller's proof needs this, to know that each number it visits was written.
      prove @has(number)
      if not @runs[..at].any(earlier => earlier.has(number)) { visit(number) }
    }
  }
}

fn Run.has(self, number: Int) -> Bool {
  @first <= number <= @last and (number - @first) % @step == 0
}

fn Run.read(text: Str) -> Run? {
  var numbers = List<Width>()
  for digits in text.split(':') { numbers.push(try Width.of(try digits.parse_digits(10))) }

  (first, last, step) = match numbers {
    [only] => (only, only, 1)
    [from, to] => (from, to, 1)
    [from, to, stride] => (from, to, stride)
    else => return none
  }

  if first > last { return none }
  Run { first, last, step: try Step.of(step) }
}

fn Run.text(self) -> Text {
  if @first == @last { return "{@first}" }
  if @step == 1 { "{@first}:{@last}" } else { "{@first}:{@last}:{@step}" }
}

pub fn Series.parse(text: Str) -> Series? {
  var runs = List<Run>()
  for part in text.split(',') { runs.push(try Run.read(part)) }
  Series { runs }
}

Series is Shown {
  fn text(self) -> Text { @runs.map(run => run.text()).join(",") }
}

pub Series is FromText {
  misfit = "must be numbers up to 1,000,000,000 or rising ranges, as in 1:4,8,16:64:16"

  fn read(text: Str) -> Series? { Series.parse(text) }
}
