// Dragging a channel's bank, with a mouse and then with a finger.
import test_tabs { BrowserTab, css, role }

import ./drawn { water_of }
import ./gestures { move_mouse, press_at, pull, slide_finger, tap_at }
import ./layout/course { Point }
import ./pages {
  at_desk, cells, channel, measure, open_on_phone, open_page, open_with, rent_and_food, site,
  try_at,
}
import ./rules/money

with test_tabs

// The channel from Pay to Bank is level, and is as wide as all the money.
const level_budget = "Pay -> Bank 1000\nBank -> Rent 1000"

// How wide so many dollars are on the screen, going by that channel and the map's key.
fn pixels_for(tab: BrowserTab, dollars: F64) -> F64 {
  water_of(tab, "Pay → Bank").width * dollars / measure(tab, channel("Pay → Bank", ".water"))
}

fn below_middle(tab: BrowserTab, dollars: F64) -> Point {
  water_of(tab, "Pay → Bank").across(pixels_for(tab, dollars))
}

test "pulling either bank outward widens a channel by as much as it's pulled" {
  tab = open_with(level_budget)
  pull(tab, below_middle(tab, 400.0), pixels_for(tab, 200.0))
  expect tab.value("Amount") == "1,200"
  move_mouse(tab, Point { x: 300.0, y: 300.0 })
  expect tab.value("Amount") == "1,200"

  pull(tab, below_middle(tab, -400.0), pixels_for(tab, -50.0))
  expect tab.value("Amount") == "1,250"
}

test "a short pull outward doesn't narrow a channel to a round sum" {
  tab = open_with("Pay -> Bank 101\nBank -> Rent 101")
  from = below_middle(tab, 40.0)
  press_at(tab, from)
  for (pixels, amount) in [(4.0, "101"), (12.0, "110")] {
    move_mouse(tab, from, pixels_down: pixels)
    expect tab.value("Amount") == amount
  }
}

test "pushing a bank inward narrows a channel, and Escape ends the drag" {
  tab = open_with(level_budget)
  (from, inward) = (below_middle(tab, -400.0), pixels_for(tab, 300.0))
  press_at(tab, from)
  move_mouse(tab, from, pixels_down: inward)
  expect cells(tab, ".changes") == "Pay | $700 | −$300 | Rent | $700 | −$300"
  tab.press("escape")
  move_mouse(tab, Point { x: 300.0, y: 100.0 })
  tab.pointer_up()
  expect tab.texts(site("Rent", ".amount")) == ["$1,000"] and not tab.is_visible("Keep this")
}

test "the warning follows a drag" {
  tab = open_with(level_budget)
  (from, outward) = (below_middle(tab, 400.0), pixels_for(tab, 200.0))
  press_at(tab, from)
  move_mouse(tab, from, pixels_down: outward)
  expect tab.texts(role(:alert)) == ["This needs $200 a year more from Pay than it brings in now."]
}

test "a second channel is pulled from its typed amount, and not from what a preview left it" {
  tab = at_desk(open_with(rent_and_food))
  if each(false, true) { try_at(tab, "Bank → Rent", "700") }
  pull(tab, water_of(tab, "Bank → Food").lower_bank(), 8.0)
  expect tab.value("Amount") == "550"
  expect cells(tab, ".changes") == "Rent | $450 | −$50 | Food | $550 | +$50"
}

test "a click that slips on a second channel leaves it as it was typed" {
  tab = at_desk(open_page())
  for (title, typed) in [("Everyday → Groceries", "900"), ("Joint account → Home", "31,680")] {
    try_at(tab, "Home → Rent", "3,400")
    pull(tab, water_of(tab, title).across(0.0), 1.0)
    expect tab.value("Amount") == typed and tab.is_disabled("Keep this")
  }
}

const chained = """
  Pay -> Bank: 1,000
  Bank -> Rent: 500
  Bank -> Card: as needed
  Card -> Food: 300
  Bank -> Savings: the rest
  """

// The Amount once the button is down, after a slip of two pixels, and after a long pull outward.
fn amounts_in_drag(tab: BrowserTab, title: Str) -> List<Text> {
  from = water_of(tab, title).lower_bank()
  press_at(tab, from)
  var amounts: List<Text> = [tab.value("Amount")]
  for pixels in [2.0, 150.0] {
    move_mouse(tab, from, pixels_down: pixels)
    amounts.push(tab.value("Amount"))
  }

  tab.pointer_up()
  amounts
}

test "a drag starts from what its preview shows, whatever was being tried before" {
  set_time_limit(120s)
  (title, typed) = each(
    ("Pay → Bank", "1,000"),
    ("Bank → Card", "300"),
    ("Card → Food", "300"),
    ("Bank → Savings", "200"),
  )
  tab = at_desk(open_with(chained))
  afresh = amounts_in_drag(tab, title)
  expect afresh[..2] == [typed, typed] and afresh[2] != typed
  expect amounts_in_drag(tab, title)[..2] == [afresh[2], afresh[2]]

  // These make a lagoon or a shortfall, trim the others, and shrink the whole map.
  for amount in ["0", "800", "900,000,000"] {
    try_at(tab, "Bank → Rent", amount)
    expect (amount, amounts_in_drag(tab, title)) == (amount, afresh)
  }
}

test "a channel of $0 is pulled open from the land on either side" {
  tab = at_desk(open_with("{rent_and_food}\nBank -> Fun: 0"))
  side = each(-1.0, 1.0)
  pull(tab, water_of(tab, "Bank → Fun").across(side * 3.0), side * 8.0)
  expect tab.value("Amount") == "50"
}

// The preview is put back afterward.
fn amount_after(tab: BrowserTab, from: Point, pixels_down: F64) -> Text {
  pull(tab, from, pixels_down)
  amount = tab.value("Amount")
  tab.click("Put it back")
  amount
}

test "pushing a thin channel's bank inward narrows it, and pulling it outward widens it" {
  set_time_limit(120s)
  (title, narrower, wider) =
    each(("Everyday → Groceries", "620", "1,180"), ("Fun money → Eating out", "170", "730"))
  tab = at_desk(open_page())
  water = water_of(tab, title)
  for (bank, outward) in [(water.upper_bank(), -4.0), (water.lower_bank(), 4.0)] {
    expect amount_after(tab, bank, -outward) == narrower
    expect amount_after(tab, bank, outward) == wider
    expect amount_after(tab, water.across(0.0), outward) == wider
  }
}

test "a thin channel that's pressed near its middle widens whichever way it's first pulled" {
  tab = open_with("Pay -> Rent 1000\nTips -> Jar 10\nJar -> Gum 10")
  from = water_of(tab, "Tips → Jar").across(1.0)
  press_at(tab, from)
  expect tab.value("Amount") == "10" and tab.is_disabled("Keep this")
  move_mouse(tab, from, pixels_down: each(-20.0, 20.0))
  expect measure(tab, channel("Tips → Jar", ".water")) > 100.0
}

const many_widths = """
  Pay -> Bank: 2,000
  Bank -> None: 0
  Bank -> Hair: 10
  Bank -> Thin: 60
  Bank -> Slim: 160
  Bank -> Wide: 400
  """

fn sum_in(amount: Str) -> Int { money.parse(amount) else panic("that isn't a sum") }

test "a mouse takes the bank on its side of the middle, at any width and any zoom" {
  set_time_limit(240s)
  (name, typed) =
    each(("None", 0), ("Hair", 1000), ("Thin", 6000), ("Slim", 16_000), ("Wide", 40_000))
  tab = at_desk(open_with(many_widths))
  for _ in 0..2 {
    water = water_of(tab, "Bank → {name}")
    for offset in [-2.3, -1.7, 1.7, 2.3, -water.width / 2.0 - 3.0] {
      outward = if offset < 0.0 { -6.0 } else { 6.0 }
      pushed = sum_in(amount_after(tab, water.across(offset), -outward))
      is_unsure = water.width < 14.0 and offset.abs() <= 2.0
      expect if is_unsure { pushed > typed } else { pushed < typed or pushed == 0 }
      expect sum_in(amount_after(tab, water.across(offset), outward)) > typed
    }

    tab.click("Zoom in")
  }
}

test "on a phone, a tap chooses a channel, and a drag that's interrupted is undone" {
  tab = open_page(is_phone: true)
  tab.type("Budget lines", level_budget)
  (from, outward) = (below_middle(tab, 300.0), pixels_for(tab, 500.0))
  tap_at(tab, from)
  expect tab.value("Amount") == "1,000"

  slide_finger(tab, from, outward)
  expect tab.value("Amount") == "1,500"
  expect not tab.overflows_horizontally(css("html"))
  tab.cancel_touch()
  expect tab.value("Amount") == "1,000"
}

test "on a phone, the warning is in sight during a drag" {
  tab = open_on_phone(level_budget)
  (from, outward) = (below_middle(tab, 300.0), pixels_for(tab, 500.0))
  tap_at(tab, from)
  slide_finger(tab, from, outward)
  warning = tab.bounding_box(role(:alert))
  expect tab.bounding_box(css("h1")).y >= 0.0 and warning.y + warning.height <= 800.0
}

test "a finger's first pull widens a thin channel, even from its bank" {
  tab = open_on_phone(many_widths)
  from = water_of(tab, "Bank → Slim").lower_bank()
  tap_at(tab, from)
  slide_finger(tab, from, each(-20.0, 20.0))
  expect sum_in(tab.value("Amount")) > 16_000
}
