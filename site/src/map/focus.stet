// Keeps what the keyboard reaches inside the map's frame.
import page
import extra/gestures { Motion }
import extra/zoomable/zoom { Extent, Zoom }

// In screen pixels. It's enough to clear the buttons and the notice that lie over the map.
const margin = 48.0

// A press doesn't match this, so the map never moves from under the pointer.
const reached = "[data-site]:focus-visible, .grip:focus-visible .arrival"

pub fn bring_into_view(before: Zoom) -> Zoom {
  if not page.exists(reached) { return before }

  // A narrow page scrolls, and the browser has just taken it to where the target lies hidden.
  Window.scroll_into_view("map")
  target = page.rect(reached) else return before
  frame = page.rect("#map") else return before
  picture = page.rect("#delta") else return before
  x = new_middle(target.x, target.width, frame.x, frame.width)
  y = new_middle(target.y, target.height, frame.y, frame.height)
  var moved = Zoom(
    scale: before.scale,
    x: x.map(pixel => (pixel - picture.x) / picture.width) else before.x,
    y: y.map(pixel => (pixel - picture.y) / picture.height) else before.y,
  )

  // A motion of no distance stops the picture at its edges, where a drag would.
  across = Extent(frame.width, picture.width / before.scale)
  down = Extent(frame.height, picture.height / before.scale)
  moved.follow(Motion { x: 0.0, y: 0.0 }, across, down, before.scale)
  moved
}

// The pixel to move to the middle of the frame, across or down, or none if the target is in sight.
// One that's too large is shown from its start, where its name is.
fn new_middle(start: F64, size: F64, frame_start: F64, frame_size: F64) -> F64? {
  room = frame_size - 2.0 * margin
  if 0.0 <= start - (frame_start + margin) <= room - size { return none }
  start + min(size, room) / 2.0
}
