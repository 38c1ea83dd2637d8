// The outlines of the scenery. None of them measures money.
import ../layout/chart { Chart }
import ../layout/course { Point, through }

// The scenery runs this far past the chart, to fill a frame of any shape.
pub const horizon = 3000.0

// The coast bulges where the river has built it out.
pub fn coast_x(chart: Chart, y: F64) -> F64 {
  from_middle = y / max(chart.bottom, -chart.top)
  bulge = 130.0 / (1.0 + 0.9 * from_middle * from_middle)
  chart.length + 14.0 + bulge + 5.0 * (y / 23.0).sin() + 6.0 * (y / 61.0 + 1.0).sin()
}

// All the water that lies `offshore` or more from the coast.
pub fn sea(chart: Chart, offshore: F64) -> Text {
  (top, bottom, steps) = (chart.top - 500.0, chart.bottom + 500.0, 180)
  coast = List.filled_by(steps + 1, step => {
    y = top + (bottom - top) * F64(step) / F64(steps)
    Point { x: coast_x(chart, y) + offshore * (1.0 + 0.08 * (y / 47.0 + offshore).sin()), y }
  })

  far = horizon + chart.length + bottom - top
  "{through(coast)}V{far}H{far}V{-far}H{coast[0].x}Z"
}

// An oval with an uneven edge, which is always the same for the same `seed`.
pub fn blob(middle: Point, x_radius: F64, y_radius: F64, seed: Str) -> Text {
  (phase, steps) = (F64(seed.bytes.sum(byte => Int(byte))), 56)
  edge = List.filled_by(steps, step => {
    angle = 6.283185 * F64(step) / F64(steps)
    swell = 1.0 + 0.05 * (3.0 * angle + phase).sin() + 0.03 * (5.0 * angle + 2.0 * phase).sin()
    Point {
      x: middle.x + x_radius * swell * angle.cos(),
      y: middle.y + y_radius * swell * angle.sin(),
    }
  })

  "{through(edge)}Z"
}
