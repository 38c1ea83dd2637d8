// Measures where the chart is on the screen and how large, which changes with the zoom and the
// window.
import page

import ../layout/course { Point }

// It can't be seen. It starts at the chart's origin, and is 100 units wide.
pub view Ruler() {
  <rect id="ruler" width="100" height="1" fill="none"/>
}

pub fn pixels_per_unit() -> F64? { (try page.rect("#ruler")).width / 100.0 }

// The point of the chart that the pointer is over.
pub fn point_under(event: PointerEvent) -> Point? {
  (origin, zoom) = (try page.rect("#ruler"), try pixels_per_unit())
  Point { x: (event.client_x - origin.x) / zoom, y: (event.client_y - origin.y) / zoom }
}
