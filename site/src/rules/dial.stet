// The amounts that a drag, a slider or an arrow key can give a channel. They're round sums in the
// period that its line was typed in, such as whole tens of dollars a month.
import ./line { Flow }
import ./money { Cents, max_cents }

const least_ceiling = 120_000
const least_steps = 100

// Both are in cents a year. The ceiling is where the slider ends, and a drag can go further.
pub data Dial { step: Int, ceiling: Cents } where step >= 1

// The ceiling is past all that the channel's source has, so that overspending can be tried.
pub fn Dial.new(flow: Flow, at_source: Int) -> Dial {
  wanted = max(max(flow.cents * 2, at_source * 5 / 4), least_ceiling)
  var step = flow.period.times_a_year
  while step * 10 * least_steps <= wanted { step *= 10 }
  Dial { step, ceiling: after_steps(wanted.ceil_div(step), step) }
}

pub fn Dial.pulled(self, cents: Cents, change: Int) -> Cents {
  // A channel never moves against the pull, and ends within a step of where it's pulled to.
  claim if change >= 0 { result >= cents }
  claim if change <= 0 { result <= cents }
  claim if 0 <= cents + change <= max_cents { -@step < result - (cents + change) < @step }

  nearest = after_steps((cents + change + @step / 2) / @step, @step)
  if change > 0 { max(nearest, cents) } else if change < 0 { min(nearest, cents) } else { cents }
}

pub fn Dial.above(self, cents: Cents) -> Cents {
  claim cents <= result <= cents + @step
  claim if cents + @step <= max_cents { result > cents }

  max(cents, after_steps(cents / @step + 1, @step))
}

pub fn Dial.below(self, cents: Cents) -> Cents {
  claim cents - @step <= result <= cents
  claim if cents > 0 { result < cents }

  after_steps(cents.ceil_div(@step) - 1, @step)
}

// Stops at zero, and at the last whole step that a line can carry.
fn after_steps(count: Int, step: Int) -> Cents { count.clamp(0, max_cents / step) * step }
