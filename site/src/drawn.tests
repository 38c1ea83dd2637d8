// Finds a channel on the screen from the picture alone, for the page tests.
import test_tabs { BrowserTab, css }

import ./layout/course { Point }
import ./pages { channel, stroke_width }

pub fn pixels_per_unit(tab: BrowserTab) -> F64 { tab.bounding_box(css("#ruler")).width / 100.0 }

// The points of a path such as "M10 20L30 40", in the chart's units.
pub fn points_along(tab: BrowserTab, stroke: Str) -> List<Point> {
  path = tab.attribute(stroke, "d") else panic("it has no course")
  path[1..].split('L').list().map(point => {
    at = point.words().list().filter_map(it => it.to_float())
    Point { x: at[0], y: at[1] }
  })
}

// A channel's water as it's drawn, in the pixels of the map's frame.
pub data Drawn { middle: List<Point>, width: F64 }

pub fn Drawn.new(tab: BrowserTab, water: Str) -> Drawn {
  (frame, origin) = (tab.bounding_box(css(".map")), tab.bounding_box(css("#ruler")))
  zoom = pixels_per_unit(tab)
  middle = points_along(tab, water)
    .map(at => Point { x: origin.x - frame.x + at.x * zoom, y: origin.y - frame.y + at.y * zoom })
  Drawn { middle, width: stroke_width(tab, water) * zoom }
}

pub fn water_of(tab: BrowserTab, title: Str) -> Drawn { Drawn(tab, channel(title, ".water")) }

// So many pixels from the middle toward the lower bank, halfway along the first bend.
pub fn Drawn.across(self, pixels: F64) -> Point {
  (before, at, after) = (@middle[9], @middle[10], @middle[11])
  (run, drop) = (after.x - before.x, after.y - before.y)
  length = (run * run + drop * drop).sqrt()
  Point { x: at.x - drop / length * pixels, y: at.y + run / length * pixels }
}

pub fn Drawn.upper_bank(self) -> Point { @across(-@width / 2.0) }
pub fn Drawn.lower_bank(self) -> Point { @across(@width / 2.0) }

// How far a spot is outside the water, which is less than 0 if it's in it.
pub fn Drawn.gap_to(self, spot: Point) -> F64 {
  var least = 1e9
  if not (@middle[0].x <= spot.x <= @middle[@middle.size - 1].x) { return least }
  for i in 1..@middle.size {
    (from, to) = (@middle[i - 1], @middle[i])
    (run, drop, x, y) = (to.x - from.x, to.y - from.y, spot.x - from.x, spot.y - from.y)
    part = ((x * run + y * drop) / (run * run + drop * drop)).clamp(0.0, 1.0)
    (across, down) = (x - part * run, y - part * drop)
    least = min(least, (across * across + down * down).sqrt())
  }

  least - @width / 2.0
}
