// The line that a channel follows. A channel is drawn as a stroke along it, so it keeps its true
// width even where it runs steeply.

const samples_per_bend = 20

pub data Point { x: F64, y: F64 }

// `across` is one unit toward the lower bank.
data Sample { at: Point, across: Point }

pub type Course { samples: List<Sample> }

// The course is level at each of these points, and swings smoothly from one to the next. On the way
// it strays from side to side by up to `meander`.
pub fn Course.new(points: [Point], meander: F64) -> Course {
  var samples = List<Sample>()
  for i in 1..points.size {
    for step in (if i == 1 { 0 } else { 1 })..=samples_per_bend {
      samples.push(sample(points[i - 1], points[i], F64(step) / F64(samples_per_bend), meander))
    }
  }

  Course { samples }
}

fn sample(from: Point, to: Point, part: F64, meander: F64) -> Sample {
  (run, drop, nudge) = (to.x - from.x, to.y - from.y, 0.0001)
  slope =
    (swing(part + nudge, drop, meander) - swing(part - nudge, drop, meander)) / (2.0 * nudge * run)
  length = (1.0 + slope * slope).sqrt()
  Sample {
    at: Point { x: from.x + run * part, y: from.y + swing(part, drop, meander) },
    across: Point { x: -slope / length, y: 1.0 / length },
  }
}

// Both curves are level at 0 and at 1. The first rises from 0 to 1, and the second goes out to
// about 1, over to -1 and back.
fn swing(part: F64, drop: F64, meander: F64) -> F64 {
  rest = 1.0 - part
  rise = part * part * (3.0 - 2.0 * part)
  stray = 56.0 * part * part * rest * rest * (rest - part)
  drop * rise + meander * stray
}

// An SVG path that runs beside the course, `offset` toward its lower bank.
pub fn Course.path(self, offset: F64 = 0.0) -> Text {
  through(@samples.map(it => Point {
    x: it.at.x + it.across.x * offset,
    y: it.at.y + it.across.y * offset,
  }))
}

pub fn through(points: [Point]) -> Text {
  "M" + points.map(point => "{point.x.to_fixed(1)} {point.y.to_fixed(2)}").join("L")
}

// How far a point is from the course, toward its lower bank. It's none past either end, where a
// stroke is cut off square.
pub fn Course.offset_of(self, point: Point) -> F64? {
  var nearest: F64? = none, is_past_previous = false
  for i in 1..@samples.size {
    (from, to) = (@samples[i - 1].at, @samples[i].at)
    (run, drop, x, y) = (to.x - from.x, to.y - from.y, point.x - from.x, point.y - from.y)
    length = (run * run + drop * drop).sqrt()
    (along, across) = ((x * run + y * drop) / length, (y * run - x * drop) / length)

    // On the outside of a bend, a point can be past one stretch and short of the next.
    is_beside = along <= length and (along >= 0.0 or is_past_previous)
    if is_beside and (nearest is not some(least) or across.abs() < least.abs()) { nearest = across }
    is_past_previous = along > length
  }

  nearest
}

pub fn Course.start(self) -> Point { @samples[0].at }
pub fn Course.end(self) -> Point { @samples[@samples.size - 1].at }

// Adds a straight and level stretch.
pub fn Course.run_on(edit self, distance: F64) {
  at = Point { x: @end().x + distance, y: @end().y }
  @samples.push(Sample { at, across: Point { x: 0.0, y: 1.0 } })
}
