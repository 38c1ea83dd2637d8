// The amounts that a drag, a slider or an arrow key can give a channel. They're round sums in the
// period that its line was typed in, such as whole tens of dollars a month.
import ./line { Flow }
import ./money { Cents, max_cents }

const least_ceiling = 120_000
const least_steps = 100

// Both are in cents a year.
pub data Dial { step: Int, ceiling: Cents } where step >= 1

// It goes past all that the channel's source has, to show what overspending would look like.
pub fn Dial.new(flow: Flow, at_source: Int) -> Dial {
  wanted = max(max(flow.cents * 2, at_source * 5 / 4), least_ceiling)
  var step = flow.period.times_a_year
  while step * 10 * least_steps <= wanted { step *= 10 }
  Dial { step, ceiling: min(wanted.ceil_div(step) * step, max_cents) }
}

pub fn Dial.nearest(self, cents: F64) -> Cents {
  ((cents / F64(@step)).round() * F64(@step)).to_int_clamped(0, @ceiling)
}

pub fn Dial.above(self, cents: Cents) -> Cents { min((cents / @step + 1) * @step, max_cents) }
pub fn Dial.below(self, cents: Cents) -> Cents { max((cents.ceil_div(@step) - 1) * @step, 0) }
