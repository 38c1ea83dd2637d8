// Showing the figures by the month.
import test_tabs { BrowserTab, css, role }

import ./pages {
  cells, channel, measure, open_page, open_with, site, sort_by, tall_budget, three_forks, try_at,
}
import ./state/examples

with test_tabs

// Every line comes to whole dollars a month. Bank has a lagoon, and Trips is short.
const mixed_periods = """
  Pay -> Bank: 900 every two weeks
  Tutoring -> Bank: 150 a week
  Bank -> Rent: 1,400 a month, fixed
  Bank -> Card: as needed
  Bank -> Trips: 1,200
  Card -> Food: 120 a week
  Card -> Water: 240 a quarter, fixed
  Trips -> Portugal: 1,800
  """

fn by_the_month(text: Str) -> BrowserTab {
  tab = open_with(text)
  tab.click("Month")
  tab
}

fn chosen(tab: BrowserTab) -> List<Text> { tab.texts(css(".segmented [aria-pressed=true]")) }
fn totals(tab: BrowserTab) -> Text { tab.texts(css(".totals > *")).join(" ") }

fn labels(tab: BrowserTab, titles: [Str], part: Str = ".amount") -> Text {
  titles.flat_map(title => tab.texts(site(title, part))).join(" | ")
}

test "the page starts by the year, and remembers the month" {
  set_time_limit(120s)
  tab = open_page()
  expect chosen(tab) == ["Year"]
  tab.click("Month")
  expect totals(tab)
    == "In a month: $9,400 earned = $9,040 spent or saved + $560 unexplained − $200 short"
  expect labels(tab, ["Rent", "Portugal"]) == "$2,300 | $650"
  expect tab.is_disabled("Undo") and tab.value("Budget lines") == examples.maya_and_theo

  tab.reload()
  expect chosen(tab) == ["Month"]
  expect tab.is_visible("A month of money, from where it springs to where it goes.")
  expect not tab.screen().contains("In a year")
  tab.click("Year")
  expect totals(tab)
    == "In a year: $112,800 earned = $108,480 spent or saved + $6,720 unexplained − $2,400 short"
  expect tab.screen().contains("In a year")
}

test "the switch works by keyboard, and by touch on a phone" {
  tab = open_page(is_phone: true)
  tab.focus("Year")
  tab.press("tab")
  tab.press("space")
  expect chosen(tab) == ["Month"]
  tab.tap("Year")
  expect chosen(tab) == ["Year"] and not tab.overflows_horizontally(css("html"))
}

test "the map and its totals give a month of every period" {
  set_time_limit(120s)
  tab = by_the_month(mixed_periods)
  expect tab.texts(css(".totals b")) == ["$2,600", "$2,150", "$500", "$50"]
  expect labels(tab, ["Pay", "Tutoring", "Rent", "Food", "Water", "Portugal"])
    == "$1,950 | $650 | $1,400 | $520 | $80 | $150"
  expect labels(tab, ["Bank", "Trips", "Bank lagoon", "Trips shortfall"])
    == "$2,600 | $100 of $150 | $500 | $50"
  expect tab.texts(css(".key text")) == ["A channel this wide carries $200 a month"]
  expect measure(tab, channel("Bank → Rent", ".water")) == 1400.0

  tab.click("Dye Pay")
  expect labels(tab, ["Rent", "Portugal"], ".share") == "● 75% · $1,050 | ● 50% · $75"
}

test "a line with no period is still for the year, and the download is the same" {
  set_time_limit(120s)
  text = "{mixed_periods}\nBank -> Gifts: 600"
  tab = by_the_month(mixed_periods)
  tab.type("Budget lines", text)
  expect labels(tab, ["Gifts", "Bank lagoon"]) == "$50 | $450"
  for step in ["Download", "Year", "Download"] { tab.click(step) }
  expect tab.downloads().map(file => file.text()) == [text, text]
}

test "labels add up where the nearest cents wouldn't, and a monthly line stays as typed" {
  tab = by_the_month("Pay -> Bank 220.12\nBank -> Gym 10.01 a month\nBank -> Rent 50")
  expect labels(tab, ["Pay", "Bank", "Gym", "Rent", "Bank lagoon"])
    == "$18.34 | $18.34 | $10.01 | $4.17 | $4.16"
  expect tab.texts(css(".totals b")) == ["$18.34", "$14.18", "$4.16", "$0"]
}

test "a lagoon or a shortfall of a cent a year still shows on the map" {
  tab = by_the_month("Pay -> Bank 120\nBank -> Card 119.99\nCard -> Shoes 120")
  expect tab.texts(site("Bank lagoon", "text")) == ["Bank", "<$0.01", "unexplained"]
  expect tab.texts(site("Card shortfall", "text")) == ["Card", "<$0.01", "short"]
  expect tab.texts(css(".totals b")) == ["$10", "$10", "<$0.01", "<$0.01"]
}

// Each width makes the heading or the totals wrap at a different place.
test "no channel moves or changes its width, in any window" {
  set_time_limit(120s)
  tab = open_with(each(examples.maya_and_theo, tall_budget()))
  for width in [390, 870, 990, 1010, 1200, 1400, 1440] {
    tab.resize(width, 900)
    tab.click("Year")
    before = tab.bounding_boxes(css(".map, .water"))
    tab.click("Month")
    expect tab.bounding_boxes(css(".map, .water")) == before
  }
}

fn tip(tab: BrowserTab, target: Str) -> Text {
  tab.attribute(target, "data-tip") else panic("that has no tip")
}

test "tips give the month and then the year, and a screen reader is told the month" {
  set_time_limit(120s)
  tab = by_the_month(mixed_periods)
  tab.click("Dye Pay")
  expect tip(tab, "Bank → Card") == "Bank → Card: as needed, $600 a month ($7,200 a year)"
  expect tip(tab, site("Rent"))
    == "Rent: $1,400 a month ($16,800 a year) · $1,050 a month ($12,600 a year) from Pay"
  expect tip(tab, site("Trips"))
    == "Trips: $100 in = $150 out − $50 short a month ($1,200 in = $1,800 out − $600 short a year)"
  expect tip(tab, site("Trips shortfall")) == "Trips shortfall: $50 a month ($600 a year)"
  expect tab.attribute("Bank → Card", "aria-valuetext") == "$600 a month"
  expect tab.attribute("Bank → Card", "aria-valuenow") == "600"
  tab.click("Year")
  expect tab.attribute("Bank → Card", "aria-valuetext") == "$7,200 a year"
}

test "tips give the same rounded figures as the map" {
  tab = by_the_month("Pay -> Bank 100.01\nBank -> Rent 50\nBank -> Food 50")
  expect labels(tab, ["Rent", "Food"]) == "$4.16 | $4.17"
  expect tip(tab, "Bank → Rent") == "Bank → Rent: about $4.16 a month ($50 a year)"
  expect tip(tab, site("Bank lagoon")) == "Bank lagoon: <$0.01 a month ($0.01 a year)"
  expect tip(tab, site("Bank"))
    .starts_with("Bank: $8.33 in = $8.33 out + <$0.01 unexplained a month")
}

test "the forks' table is for a month, and says so" {
  tab = by_the_month(mixed_periods)
  tab.click("Forks")
  expect cells(tab, ".forks")
    == "Bank | $2,600 | $2,100 | $500 unexplained | Card | $600 | $600 | even | "
      + "Trips | $100 | $150 | $50 short"
  expect tab.has_text(css(".panel"), "These sums are for a month.")
  tab.click("Year")
  expect tab.has_text(css(".panel"), "These sums are for the year.")
  expect cells(tab, ".forks").starts_with("Bank | $31,200 | $25,200 | $6,000 unexplained")
}

test "each row of the forks' table balances to the cent, and only an even fork is called even" {
  tab = by_the_month("Pay -> Bank 100\nBank -> Card 50\nCard -> Shoes 50.01")
  tab.click("Forks")
  expect cells(tab, ".forks")
    == "Bank | $8.33 | $4.17 | $4.16 unexplained | Card | $4.17 | $4.17 | <$0.01 short"
}

test "the dye's table is for a month, with the same percentages" {
  tab = open_with(mixed_periods)
  for step in ["Dye Pay", "Month", "Where the dye goes"] { tab.click(step) }
  expect tab.texts(css(".destinations h2")) == ["Pay, $1,950 a month"]
  expect tab.has_text(css(".destinations thead"), "A month")
  expect cells(tab, ".destinations")
    == "Rent | $1,050 | 75% | Food | $390 | 75% | Bank lagoon | $375 | 75% | "
      + "Portugal | $75 | 50% | Water | $60 | 75%"
}

test "two dyes add up to the place that they share, and each to its own income" {
  tab = by_the_month("Ann -> Bank 50\nBob -> Bank 50\nBank -> Rent 100")
  for step in ["Dye Ann", "Dye Bob", "Where the dye goes"] { tab.click(step) }
  expect labels(tab, ["Ann", "Bob", "Rent"]) == "$4.16 | $4.17 | $8.33"
  expect tab.texts(css(".destinations h2")) == ["Ann, $4.16 a month", "Bob, $4.17 a month"]
  expect cells(tab, ".destinations") == "Rent | $4.16 | 50% | Rent | $4.17 | 50%"
}

test "the dye's table sorts by the year's sums, even where the month's are equal" {
  tab = by_the_month("Pay -> Hat 120.01\nPay -> Gum 120")
  for step in ["Dye Pay", "Where the dye goes"] { tab.click(step) }
  sort_by(tab, "A month")
  expect cells(tab, ".destinations") == "Gum | $10 | 100% | Hat | $10 | 100%"
}

test "a preview stays open through the switch, and keeps the same lines" {
  set_time_limit(120s)
  tab = by_the_month(mixed_periods)
  try_at(tab, "Bank → Rent", "1,962")
  expect cells(tab, ".changes")
    == "Rent | $1,962 | +$562 | Food | $468 | −$52 | Portugal | $140 | −$10 | "
      + "Bank lagoon | $0 | −$500"
  expect tab.has_text(css(".changes thead"), "Over a month")
  expect labels(tab, ["Rent", "Food"], ".change") == "+$562 | −$52"

  tab.click("Year")
  expect cells(tab, ".changes").starts_with("Rent | $23,544 | +$6,744 | Food | $5,616 | −$624")
  expect tab.has_text(css(".changes thead"), "Over the year") and tab.value("Amount") == "1,962"

  tab.click(each("Month", "Year"))
  before = chosen(tab)
  tab.click("Keep this")
  expect tab.value("Budget lines") == """
    Pay -> Bank: 900 every two weeks
    Tutoring -> Bank: 150 a week
    Bank -> Rent: 1,962 a month, fixed
    Bank -> Card: as needed
    Bank -> Trips: 1,080 a year
    Card -> Food: 108 a week
    Card -> Water: 240 a quarter, fixed
    Trips -> Portugal: 1,680 a year
    """
  tab.click("Undo")
  expect tab.value("Budget lines") == mixed_periods and chosen(tab) == before
}

test "a preview's changes are for a month, and a heading sorts them" {
  tab = by_the_month(three_forks)
  try_at(tab, "Bank → Card", "1,020")
  (gum, drained) = ("Gum | $15 | −$15", "Bank lagoon | $0 | −$20")
  (filled, covered) = ("Card lagoon | $25 | +$25", "Card shortfall | $0 | −$10")
  expect cells(tab, ".changes") == "{gum} | {drained} | {filled} | {covered}"
  sort_by(tab, "Change")
  expect cells(tab, ".changes") == "{drained} | {gum} | {covered} | {filled}"
  sort_by(tab, "Would be")
  expect cells(tab, ".changes") == "{drained} | {covered} | {gum} | {filled}"
}

test "a preview's controls keep the line's period, and its warning is for a month" {
  tab = by_the_month(mixed_periods)
  tab.press_in("Tutoring → Bank", "enter")
  expect tab.value("Amount") == "150" and tab.texts(css(".period")) == ["a week"]
  expect tab.attribute("Width", "aria-valuetext") == "$150 a week"
  expect tab.is_visible("The budget says $150 a week.")
  tab.type("Amount", "180")
  expect tab.texts(role(:alert))
    == ["This needs $130 a month more from Tutoring than it brings in now."]
  expect cells(tab, ".changes") == "Tutoring | $780 | +$130 | Bank lagoon | $630 | +$130"
}

test "a raise of a cent a year is still listed and warned of" {
  tab = by_the_month("Pay -> Rent 120")
  try_at(tab, "Pay → Rent", "120.01")
  expect tab.texts(role(:alert))
    == ["This needs <$0.01 a month more from Pay than it brings in now."]
  expect cells(tab, ".changes") == "Pay | $10 | +<$0.01 | Rent | $10 | +<$0.01"
}

test "on a phone, the switch is beside a preview's Amount field" {
  set_time_limit(120s)
  tab = open_page(is_phone: true)
  try_at(tab, "Home → Rent", "2,500")
  for control in ["Month", "Amount"] {
    box = tab.bounding_box(control)
    expect box.y >= 0.0 and box.y + box.height <= 800.0
  }

  tab.tap("Month")
  expect cells(tab, ".changes") == "Rent | $2,500 | +$200 | Joint account lagoon | $360 | −$200"
}

test "a dye by the month outlasts its places, a circle and an empty budget" {
  set_time_limit(120s)
  tab = by_the_month(mixed_periods)
  tab.click("Dye Pay")
  for text in ["Pay -> Hat 24", "Pay -> Hat 1\nHat -> Pay 1", "", "Tips -> Gum 1\nPay -> Gum 36"] {
    tab.type("Budget lines", "")
    tab.paste("Budget lines", text)
    expect chosen(tab) == ["Month"]
  }

  expect labels(tab, ["Gum"], ".share") == "● 97% · $3"
}
