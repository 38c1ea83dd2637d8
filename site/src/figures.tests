// The tables, the totals and the tips.
import test_tabs { BrowserTab, css, role, wait }

import ./pages { cells, open_with, site, small_budget, sort_by, three_forks }

with test_tabs

test "the forks' table and the year's totals add up" {
  tab = open_with(small_budget + "\nTrips -> Train: 200")
  tab.click("Forks")
  expect cells(tab, ".forks")
    == "Bank | $1,000 | $900 | $100 unexplained | Fun | $200 | $250 | $50 short | Trips | $200 | $200 | even"
  expect tab.bounding_box(css(".forks table")).width <= tab.bounding_box(css(".sidebar")).width
  expect tab.texts(css(".totals span"))
    == ["$1,150 earned", "= $1,100 spent or saved", "+ $100 unexplained", "− $50 short"]
}

test "a heading sorts the forks' table, in the same order by the year and by the month" {
  (span, bank, card, jar) = each(
    ("Year", "$1,200 | $960 | $240", "$600 | $720 | $120", "$360 | $360"),
    ("Month", "$100 | $80 | $20", "$50 | $60 | $10", "$30 | $30"),
  )
  (over, short, even) = ("Bank | {bank} unexplained", "Card | {card} short", "Jar | {jar} | even")
  tab = open_with(three_forks)
  for step in [span, "Forks"] { tab.click(step) }
  expect cells(tab, ".forks") == "{over} | {short} | {even}"
  sort_by(tab, "Left")
  expect cells(tab, ".forks") == "{short} | {even} | {over}"
  sort_by(tab, "Left")
  expect cells(tab, ".forks") == "{over} | {even} | {short}"
  sort_by(tab, "In")
  expect cells(tab, ".forks") == "{even} | {short} | {over}"
}

test "the dye's table lists all that an income pays for, largest first" {
  tab = open_with(small_budget)
  tab.click("Where the dye goes")
  expect tab.is_visible("Drop dye into an income, and this lists everything that it pays for.")
  tab.click("Dye Ann")
  expect tab.texts(css(".destinations h2")) == ["Ann, $750 a year"]
  expect cells(tab, ".destinations")
    == "Rent | $240 | 60% | Food | $180 | 60% | Tax | $150 | 100% | Trips | $96 | 48% | "
      + "Bank lagoon | $60 | 60% | Films | $24 | 48%"
}

test "resting on a fork, a lagoon or a channel gives its figures" {
  tab = open_with(small_budget)
  tab.click("Dye Bob")
  tab.hover(site("Fun", ".weir"))
  wait(1s)
  expect tab.texts(role(:tooltip)) == ["Fun: $200 in = $250 out − $50 short"]
  expect tab.attribute(site("Bank"), "data-tip") == "Bank: $1,000 in = $900 out + $100 unexplained"
  expect tab.attribute(site("Bank lagoon"), "data-tip")
    == "Bank lagoon: $100 a year (about $8.33 a month) · $40 from Bob"
  expect tab.attribute("Bank → Food", "data-tip") == "Bank → Food: $300 a year ($25 a month)"
}

test "a circle has no figures, and its lines lead back to the editor" {
  tab = open_with("A -> B 1\nB -> A 1")
  tab.click("Forks")
  expect tab.is_visible("There are no forks on the map.") and tab.count(css(".totals")) == 0
  tab.click("Line 2")
  expect tab.is_focused("Budget lines")
}

test "a single cent over or short is named on the map, in the table and in the tips" {
  tab = open_with("Pay -> Bank 100\nBank -> Card 99.99\nCard -> Shoes 100")
  expect tab.texts(site("Bank lagoon", "text")) == ["Bank", "$0.01", "unexplained"]
  expect tab.texts(site("Card shortfall", "text")) == ["Card", "$0.01", "short"]
  expect tab.attribute(site("Bank"), "data-tip") == "Bank: $100 in = $99.99 out + $0.01 unexplained"
  expect tab.attribute(site("Card"), "data-tip") == "Card: $99.99 in = $100 out − $0.01 short"
  tab.click("Forks")
  expect cells(tab, ".forks")
    == "Bank | $100 | $99.99 | $0.01 unexplained | Card | $99.99 | $100 | $0.01 short"
}

// The tips that show as Tab goes from the last dye's button to the end of the map.
fn tips_by_keyboard(tab: BrowserTab) -> List<Text> {
  var seen = List<Text>()
  tab.focus("Dye Bob")
  while not tab.is_focused("Zoom in") {
    tab.press("tab")
    wait(400ms)
    seen.extend(tab.texts(role(:tooltip)))
  }

  seen
}

test "the keyboard can find out what a lagoon comes to each month" {
  seen = tips_by_keyboard(open_with(small_budget))
  expect seen.has("Bank lagoon: $100 a year (about $8.33 a month)")
}

test "Tab shows every tip that the map has, in a preview too" {
  tab = open_with(small_budget)
  tab.click("Dye Bob")
  if each(false, true) { tab.press_in("Bank → Food", "up") }
  expect Set.of(tips_by_keyboard(tab)).size == tab.count(css("#delta [data-tip]"))
}
