import test_tabs { BrowserTab, css, role, wait }

import ./layout/course { Point }
import ./pages { cells, channel, open_page, open_with, rent_and_food, site, stroke_width, try_at }

with test_tabs

fn at_desk(tab: BrowserTab) -> BrowserTab {
  tab.resize(1440, 900)
  tab
}

// A channel's water as it's drawn, in the pixels of the map's frame.
data Drawn { middle: List<Point>, width: F64 }

fn drawn(tab: BrowserTab, water: Str) -> Drawn {
  (frame, ruler) = (tab.bounding_box(css(".map")), tab.bounding_box(css("#ruler")))
  zoom = ruler.width / 100.0
  path = tab.attribute(water, "d") else panic("it has no course")
  middle = path[1..].split('L').list().map(point => {
    at = point.words().list().filter_map(it => it.to_float())
    Point { x: ruler.x - frame.x + at[0] * zoom, y: ruler.y - frame.y + at[1] * zoom }
  })

  Drawn { middle, width: stroke_width(tab, water) * zoom }
}

fn water_of(tab: BrowserTab, title: Str) -> Drawn { drawn(tab, channel(title, ".water")) }

// So many pixels from the middle toward the lower bank, halfway along the first bend.
fn Drawn.across(self, pixels: F64) -> Point {
  (before, at, after) = (@middle[9], @middle[10], @middle[11])
  (run, drop) = (after.x - before.x, after.y - before.y)
  length = (run * run + drop * drop).sqrt()
  Point { x: at.x - drop / length * pixels, y: at.y + run / length * pixels }
}

// `side` is 1 for the lower bank, and -1 for the upper.
fn Drawn.bank(self, side: F64) -> Point { @across(side * @width / 2.0) }

fn pull(tab: BrowserTab, from: Point, pixels_down: F64) {
  tab.point_at(css(".map"), from.x, from.y)
  tab.pointer_down()
  tab.point_at(css(".map"), from.x, from.y + pixels_down)
  tab.pointer_up()
}

test "a second channel is pulled from its typed amount, and not from what a preview left it" {
  tab = at_desk(open_with(rent_and_food))
  if each(false, true) { try_at(tab, "Bank → Rent", "700") }
  pull(tab, water_of(tab, "Bank → Food").bank(1.0), 8.0)
  expect tab.value("Amount") == "550"
  expect cells(tab, ".changes") == "Rent | $450 | −$50 | Food | $550 | +$50"
}

test "a click that slips on a second channel leaves it as it was typed" {
  tab = at_desk(open_page())
  for (title, typed) in [("Everyday → Groceries", "900"), ("Joint account → Home", "31,680")] {
    try_at(tab, "Home → Rent", "3,400")
    pull(tab, water_of(tab, title).across(0.0), 1.0)
    expect tab.value("Amount") == typed and tab.is_disabled("Keep this")
  }
}

const chained = """
  Pay -> Bank: 1,000
  Bank -> Rent: 500
  Bank -> Card: as needed
  Card -> Food: 300
  Bank -> Savings: the rest
  """

// The Amount once the button is down, after a slip of two pixels, and after a long pull outward.
fn amounts_in_drag(tab: BrowserTab, title: Str) -> List<Text> {
  from = water_of(tab, title).bank(1.0)
  tab.point_at(css(".map"), from.x, from.y)
  tab.pointer_down()
  var amounts: List<Text> = [tab.value("Amount")]
  for pixels in [2.0, 150.0] {
    tab.point_at(css(".map"), from.x, from.y + pixels)
    amounts.push(tab.value("Amount"))
  }

  tab.pointer_up()
  amounts
}

test "a drag starts from what its preview shows, whatever was being tried before" {
  set_time_limit(120s)
  (title, typed) = each(
    ("Pay → Bank", "1,000"),
    ("Bank → Card", "300"),
    ("Card → Food", "300"),
    ("Bank → Savings", "200"),
  )
  tab = at_desk(open_with(chained))
  afresh = amounts_in_drag(tab, title)
  expect afresh[..2] == [typed, typed] and afresh[2] != typed
  expect amounts_in_drag(tab, title)[..2] == [afresh[2], afresh[2]]

  // These make a lagoon or a shortfall, trim the others, and shrink the whole map.
  for amount in ["0", "800", "900,000,000"] {
    try_at(tab, "Bank → Rent", amount)
    expect (amount, amounts_in_drag(tab, title)) == (amount, afresh)
  }
}

const three_bills = """
  Pay -> Bank: 4,000 a month
  Bank -> Rent: 2,000 a month
  Bank -> Bills: 60 a month   # phone
  Bank -> Bills: 90 a month   # power
  Bank -> Bills: 50 a month   # water
  """

// Channels count from 0, in the order that they're drawn.
fn nth_channel(number: Int, part: Str) -> Text {
  css(".stream:nth-child({number + 1} of .stream) {part}")
}

fn tips_at(tab: BrowserTab, spot: Point) -> List<Text> {
  tab.point_at(css(".map"), spot.x, spot.y)
  wait(400ms)
  tab.texts(role(:tooltip))
}

fn click_at(tab: BrowserTab, spot: Point) { pull(tab, spot, 0.0) }

test "each of three thin lines between the same places has its own tip and click" {
  set_time_limit(120s)
  tab = at_desk(open_with(three_bills))
  for _ in 0..each(0, 2) { tab.click("Zoom in") }
  bills = [2, 3, 4].map(n => drawn(tab, nth_channel(n, ".water")).across(0.0)).sorted_by(it => it.y)
  for i, (month, year) in [("60", "720"), ("90", "1,080"), ("50", "600")] {
    expect tips_at(tab, bills[i]) == ["Bank → Bills: ${year} a year (${month} a month)"]
    click_at(tab, bills[i])
    expect tab.value("Amount") == month
  }

  click_at(tab, bills[0])
  tab.type("Amount", "70")
  tab.click("Keep this")
  expect tab.value("Budget lines") == three_bills.replace("60", "70")
  expect tab.texts(site("Bank lagoon", ".amount")) == ["$21,480"]
}
