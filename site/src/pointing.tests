// Which channel a tip, a click or a tap goes to.
import random
import test_tabs { BoundingBox, BrowserTab, css, role, wait }

import ./drawn { Drawn, water_of }
import ./gestures { click_at, move_mouse, tap_at }
import ./layout/course { Point }
import ./pages { at_desk, open_on_phone, open_page, open_with, site, three_forks }
import ./state/examples

with test_tabs

const three_bills = """
  Pay -> Bank: 4,000 a month
  Bank -> Rent: 2,000 a month
  Bank -> Bills: 60 a month   # phone
  Bank -> Bills: 90 a month   # power
  Bank -> Bills: 50 a month   # water
  """

// Channels count from 0, in the order that they're drawn.
fn nth_channel(number: Int, part: Str) -> Text {
  css(".stream:nth-child({number + 1} of .stream) {part}")
}

fn tips_at(tab: BrowserTab, spot: Point) -> List<Text> {
  move_mouse(tab, spot)
  wait(400ms)
  tab.texts(role(:tooltip))
}

test "each of three thin lines between the same places has its own tip and click" {
  set_time_limit(120s)
  tab = at_desk(open_with(three_bills))
  for _ in 0..each(0, 2) { tab.click("Zoom in") }
  bills = [2, 3, 4].map(n => Drawn(tab, nth_channel(n, ".water")).across(0.0)).sorted_by(it => it.y)
  for i, (month, year) in [("60", "720"), ("90", "1,080"), ("50", "600")] {
    expect tips_at(tab, bills[i]) == ["Bank → Bills: ${year} a year (${month} a month)"]
    click_at(tab, bills[i])
    expect tab.value("Amount") == month
  }

  click_at(tab, bills[0])
  tab.type("Amount", "70")
  tab.click("Keep this")
  expect tab.value("Budget lines") == three_bills.replace("60", "70")
  expect tab.texts(site("Bank lagoon", ".amount")) == ["$21,480"]
}

test "a click on a lagoon's channel neither opens a preview nor ends one" {
  tab = at_desk(open_with(three_forks))
  to_lagoon = water_of(tab, "Bank → Bank lagoon").across(0.0)
  click_at(tab, to_lagoon)
  expect not tab.is_visible("Amount")
  click_at(tab, water_of(tab, "Bank → Card").across(0.0))
  expect tab.is_visible("Amount") and tab.value("Amount") == "600"
  click_at(tab, to_lagoon)
  expect tab.value("Amount") == "600"
}

// `channel` is the one that's meant, as `nth_channel` counts them.
data Target { spot: Point, channel: Int }

// Spots in the water of each typed channel and on the land beside it, going by the picture alone.
fn draw_targets(tab: BrowserTab, count: Int) -> List<Target> {
  waters = List.filled_by(tab.count(css(".stream")), n => Drawn(tab, nth_channel(n, ".water")))
  is_typed = List.filled_by(waters.size, n => tab.count(nth_channel(n, ".grip")) == 1)
  frame = tab.bounding_box(css(".map"))
  (places, labels) =
    (tab.bounding_boxes(css(".weir, .pool")), tab.bounding_boxes(css("#delta text")))
  var targets = List<Target>(), rng = random.new(5)
  while targets.size < count {
    near = waters[rng.below(waters.size)]
    at = near.middle[rng.below(near.middle.size - 1)]
    spot = Point { x: at.x, y: at.y + (rng.float() - 0.5) * (near.width + 4.0) }
    dot = BoundingBox {
      x: frame.x + spot.x - 2.0,
      y: frame.y + spot.y - 2.0,
      width: 4.0,
      height: 4.0,
    }

    gaps = waters.map(water => water.gap_to(spot))
    nearest = gaps.sorted()
    is_in_frame = 0.0 < spot.x < frame.width and 0.0 < spot.y < frame.height
    if places.any(it => it.overlaps(dot)) or not is_in_frame { continue }

    // A path is written to a tenth of a unit, so these are too close to call.
    if gaps.any(gap => gap.abs() < 0.05) or nearest[1] - nearest[0] < 0.05 { continue }
    if nearest[0] > 0.0 and labels.any(it => it.overlaps(dot)) { continue }
    meant = gaps.find_last_where(gap => gap < 0.0) else gaps.find(nearest[0]) else continue
    if is_typed[meant] { targets.push(Target { spot, channel: meant }) }
  }

  targets
}

// Thin lines and one of $0 run side by side, and cross each other and wider ones.
const tangled = """
  Ann -> Bank: 3,000
  Ann -> Jar: 40
  Bob -> Jar: 25
  Bob -> Bank: 60
  Ann -> Gum: 15
  Bank -> Gum: 20
  Bank -> Rent: 2,900
  Bank -> Gum: 35
  Bank -> Tea: 0
  Bank -> Tea: 12
  Jar -> Rent: 30
  Jar -> Tea: 45
  """

fn is_chosen(tab: BrowserTab, number: Int) -> Bool {
  tab.count(css(".stream.chosen:nth-child({number + 1} of .stream)")) == 1
}

test "a tip and a click go to the water on top, or from the land to the nearest bank" {
  set_time_limit(240s)
  tab = at_desk(open_with(each(three_bills, tangled, examples.maya_and_theo)))
  for target in draw_targets(tab, 25) {
    tip = tab.attribute(nth_channel(target.channel, ".grip"), "data-tip") else panic("no tip")
    expect (target, tips_at(tab, target.spot)) == (target, [tip])
    click_at(tab, target.spot)
    expect is_chosen(tab, target.channel) and tab.is_focused(nth_channel(target.channel, ".grip"))
  }
}

test "a tap goes to the water on top, or from the land to the nearest bank" {
  set_time_limit(240s)
  tab = open_page(is_phone: true)
  tab.type("Budget lines", each(three_bills, tangled))
  for target in draw_targets(tab, 20) {
    tap_at(tab, target.spot)
    expect (target, is_chosen(tab, target.channel)) == (target, true)
  }
}

test "water is picked through a label, which has its own tip over the land" {
  tab = at_desk(open_page())
  (frame, label) = (tab.bounding_box(css(".map")), tab.bounding_box(site("Fun money", ".amount")))
  (left, y) = (label.x - frame.x, label.y + label.height / 2.0 - frame.y)
  behind = water_of(tab, "Joint account → Fun money").middle.min_by(it => (it.y - y).abs())
    else panic("it has no course")
  expect left < behind.x < left + label.width
  expect tips_at(tab, behind) == ["Joint account → Fun money: $6,000 a year ($500 a month)"]
  click_at(tab, behind)
  expect tab.value("Amount") == "500"
  expect tips_at(tab, Point { x: left + label.width - 5.0, y })
    == ["Fun money: $10,800 in = $13,200 out − $2,400 short"]
}

test "a tap beside a fork or a spring goes to the water, and one on them or on the sea doesn't" {
  tab = open_on_phone(three_bills)
  tab.click("Show all")
  frame = tab.bounding_box(css(".map"))
  (spring, weir) = (tab.bounding_box(site("Pay", ".pool")), tab.bounding_box(site("Bank", ".weir")))
  rent = water_of(tab, "Bank → Rent").middle
  (weir_end, level) = (weir.x + weir.width - frame.x, spring.y + spring.height / 2.0 - frame.y)
  spring_end = spring.x + spring.width - frame.x
  for (x, y, amount, dyes) in [
    (weir_end + 2.0, rent[0].y, "2,000", 1),
    (spring_end + 2.0, level, "4,000", 1),
    (rent[0].x + 0.5, rent[0].y, "4,000", 1),
    (rent[21].x - 2.0, rent[21].y, "4,000", 1),
    (weir_end + 2.0, rent[0].y, "2,000", 1),
    (spring_end - 8.0, level, "2,000", 0),
  ] {
    tap_at(tab, Point { x, y })
    expect (tab.value("Amount"), tab.count(css(".stain"))) == (amount, dyes)
  }
}

test "a tip that lies over another channel doesn't keep the pointer from it" {
  tab = at_desk(open_with(three_bills))
  power = Drawn(tab, nth_channel(3, ".water")).across(0.0)
  _ = tips_at(tab, water_of(tab, "Bank → Rent").across(0.0))
  (frame, tip) = (tab.bounding_box(css(".map")), tab.bounding_box(role(:tooltip)))
  expect tip.overlaps(BoundingBox {
    x: frame.x + power.x,
    y: frame.y + power.y,
    width: 1.0,
    height: 1.0,
  })

  click_at(tab, power)
  expect tab.value("Amount") == "90"
}
