import test_tabs { BrowserTab, css }

import ./pages { open_page, site }

with test_tabs

fn zoom_in(tab: BrowserTab, times: Int) {
  for _ in 0..times { tab.click("Zoom in") }
}

test "the map moves to show a place that the keyboard reaches" {
  tab = open_page()
  tab.resize(1440, 900)
  zoom_in(tab, 3)
  tab.focus("The delta")
  while not tab.is_focused(site("Rent")) { tab.press("tab") }
  expect tab.bounding_box(site("Rent", ".name")).overlaps(tab.bounding_box(css(".map")))
}
