// What stays in sight on a map that has been zoomed in.
import test_tabs { BoundingBox, BrowserTab, css }

import ./drawn { Drawn, pixels_per_unit }
import ./pages { open_page, site }

with test_tabs

fn zoom_in(tab: BrowserTab, times: Int) {
  for _ in 0..times { tab.click("Zoom in") }
}

test "the map moves to show a place that the keyboard reaches" {
  tab = open_page()
  tab.resize(1440, 900)
  zoom_in(tab, 3)
  tab.focus("The delta")
  while not tab.is_focused(site("Rent")) { tab.press("tab") }
  expect tab.bounding_box(site("Rent", ".name")).overlaps(tab.bounding_box(css(".map")))
}

// The box round a bending channel is mostly land, so this gives points along the channel itself.
fn focused_parts(tab: BrowserTab) -> List<BoundingBox> {
  if tab.count(css(".grip:focus")) == 0 {
    return tab.bounding_boxes(css(":focus :is(.name, .amount)"))
  }

  frame = tab.bounding_box(css(".map"))
  Drawn(tab, css(".stream:has(:focus) .water")).middle
    .map(at => BoundingBox { x: frame.x + at.x, y: frame.y + at.y, width: 1.0, height: 1.0 })
}

test "Tab shows every channel and place, either way and at the same zoom" {
  set_time_limit(120s)
  (width, height, start, key) =
    each((1440, 900, "The delta", "tab"), (390, 800, "Zoom in", "shift+tab"))
  tab = open_page()
  tab.resize(width, height)
  zoom_in(tab, 3)
  zoom = pixels_per_unit(tab)
  window = BoundingBox { x: 0.0, y: 0.0, width: F64(width), height: F64(height) }
  tab.focus(start)
  for _ in 0..tab.count(css(".grip, [data-site]")) {
    tab.press(key)
    frame = tab.bounding_box(css(".map"))
    expect focused_parts(tab).any(part => part.overlaps(frame) and part.overlaps(window))
    expect (pixels_per_unit(tab) - zoom).abs() < 0.001
  }
}

test "Tab doesn't move a map that's all in sight" {
  set_time_limit(120s)
  tab = open_page()
  picture = tab.bounding_box(css("#delta"))
  tab.focus("The delta")
  while not tab.is_focused("Zoom in") {
    tab.press("tab")
    expect tab.bounding_box(css("#delta")) == picture
  }

  zoom_in(tab, 1)
  closer = tab.bounding_box(css("#delta"))
  expect (closer.x + closer.width / 2.0 - picture.x - picture.width / 2.0).abs() < 1.0
}

test "pressing a channel doesn't move the map from under the pointer" {
  tab = open_page()
  tab.type("Budget lines", "Pay -> Rent 1000")
  zoom_in(tab, 3)
  (frame, picture) = (tab.bounding_box(css(".map")), tab.bounding_box(css("#delta")))
  tab.point_at(css(".map"), frame.width / 2.0, frame.height / 2.0)
  tab.pointer_down()
  expect tab.is_focused("Pay → Rent") and not tab.bounding_box(css(".arrival")).overlaps(frame)
  expect tab.bounding_box(css("#delta")) == picture
}
