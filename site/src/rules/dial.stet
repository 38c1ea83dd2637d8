// The amounts that a drag, a slider or an arrow key can give a channel. They're round sums in the
// period that its line was typed in, such as whole tens of dollars a month.
import ./line { Flow }
import ./money { Cents, max_cents }

const least_ceiling = 120_000
const least_steps = 100

// Both are in cents a year. The ceiling is where the slider ends, and a drag can go further.
pub data Dial { step: Int, ceiling: Cents } where step >= 1

// The ceiling is past all that the channel's source has, so that overspending can be tried.
pub fn Dial.new(flow: Flow, at_source: Int) -> Dial {
  wanted = max(max(flow.cents * 2, at_source * 5 / 4), least_ceiling)
  var step = flow.period.times_a_year
  while step * 10 * least_steps <= wanted { step *= 10 }
  Dial { step, ceiling: after_steps(wanted.ceil_div(step), step) }
}

pub fn Dial.nearest(self, cents: F64) -> Cents {
  after_steps((cents / F64(@step)).round().to_int_clamped(0, max_cents), @step)
}

pub fn Dial.above(self, cents: Cents) -> Cents { max(cents, after_steps(cents / @step + 1, @step)) }
pub fn Dial.below(self, cents: Cents) -> Cents { after_steps(cents.ceil_div(@step) - 1, @step) }

// Stops at zero, and at the last whole step that a line can carry.
fn after_steps(count: Int, step: Int) -> Cents { count.clamp(0, max_cents / step) * step }
