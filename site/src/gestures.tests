// What the page tests do with a mouse or a finger. A spot is in the pixels of the map's frame.
import test_tabs { BrowserTab, css, wait }

import ./layout/course { Point }

pub fn move_mouse(tab: BrowserTab, spot: Point, pixels_down: F64 = 0.0) {
  tab.point_at(css(".map"), spot.x, spot.y + pixels_down)
}

// The button stays down.
pub fn press_at(tab: BrowserTab, spot: Point) {
  move_mouse(tab, spot)
  tab.pointer_down()
}

pub fn pull(tab: BrowserTab, from: Point, pixels_down: F64) {
  press_at(tab, from)
  move_mouse(tab, from, pixels_down: pixels_down)
  tab.pointer_up()
}

pub fn click_at(tab: BrowserTab, spot: Point) { pull(tab, spot, 0.0) }

pub fn tap_at(tab: BrowserTab, spot: Point) {
  tab.finger_down(css(".map"), spot.x, spot.y)
  tab.finger_up()

  // Two quick taps would zoom in.
  wait(1s)
}

// The finger stays down.
pub fn slide_finger(tab: BrowserTab, from: Point, pixels_down: F64) {
  tab.finger_down(css(".map"), from.x, from.y)
  tab.finger_move(css(".map"), from.x, from.y + pixels_down)
}
