// Dye on the map.
import test_tabs { BrowserTab, css, open_tab }

import ./drawn { points_along }
import ./pages { channel, measure, open_with, site, small_budget, stroke_width }

with test_tabs

test "the page opens with dye in the first income" {
  tab = open_tab("/")
  expect tab.texts(css(".dye-bar [aria-pressed=true]")) == ["Maya's pay"]

  // Maya puts in 4,150 of the joint account's 7,250, and the rent is $27,600.
  expect tab.texts(site("Rent", ".share")) == ["● 57% · $15,798.62"]
}

test "dye takes its share of every channel, and a shortfall dilutes it" {
  tab = open_with(small_budget)
  tab.click(site("Bob", ".drop"))
  expected = [
    ("Bob → Bank", 400.0), ("Bank → Rent", 160.0), ("Bank → Food", 120.0), ("Bank → Fun", 80.0),
    ("Bank → Bank lagoon", 40.0), ("Fun → Films", 16.0), ("Fun → Trips", 64.0),
  ]
  expect tab.count(css(".stripe")) == expected.size
  for (title, dollars) in expected { expect measure(tab, channel(title, ".stripe")) == dollars }
  expect tab.texts(site("Trips", ".share")) == ["● 32% · $64"]
  expect tab.texts(site("Tax", ".share")).is_empty()
}

test "two dyes run side by side, and a second press rinses one out" {
  tab = open_with(small_budget)
  tab.click("Dye Bob")
  tab.click("Dye Ann")
  expect tab.texts(site("Trips", ".share")) == ["● 48%", "● 32%"]
  (ann, bob) = (channel("Bank → Rent", ".dye-0"), channel("Bank → Rent", ".dye-1"))
  expect (measure(tab, ann), measure(tab, bob)) == (240.0, 160.0)
  beside_ann = tab.bounding_box(bob).y
  expect tab.bounding_box(ann).y < beside_ann

  tab.click("Dye Ann")
  expect tab.count(ann) == 0 and measure(tab, bob) == 160.0
  expect tab.bounding_box(bob).y < beside_ann
}

// The top and the bottom of a stroke where it starts, in the chart's units.
fn edges(tab: BrowserTab, target: Str) -> (F64, F64) {
  middle = points_along(tab, target)[0].y
  (middle - stroke_width(tab, target) / 2.0, middle + stroke_width(tab, target) / 2.0)
}

test "all the dyes together fill a channel from bank to bank" {
  tab = open_with(small_budget)
  tab.click("Dye Ann")
  tab.click("Dye Bob")
  water = edges(tab, channel("Bank → Rent", ".water"))
  ann = edges(tab, channel("Bank → Rent", ".dye-0"))
  bob = edges(tab, channel("Bank → Rent", ".dye-1"))
  for gap in [ann.0 - water.0, bob.0 - ann.1, water.1 - bob.1] { expect gap.abs() < 0.02 }
}

test "a seventh income takes the first color, and even a cent of it is drawn" {
  tab = open_with("A -> Z 9\nB -> Z 9\nC -> Z 9\nD -> Z 9\nE -> Z 9\nF -> Z 9\nG -> Z .01")
  tab.click("Dye G")
  expect tab.count(css(".stripe")) == 1
  expect measure(tab, channel("G → Z", ".stripe.dye-0")) == 0.01
}
