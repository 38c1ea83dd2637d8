// What a preview shows, warns of and keeps. Drags are in dragging.tests.
import test_tabs { BrowserTab, css, role }

import ./pages { cells, channel, measure, open_with, site, small_budget, try_at }
import ./rules/budget
import ./rules/helpers { rent_behind_a_fork, rent_from_three_incomes }
import ./rules/money

with test_tabs

fn try_food_at(tab: BrowserTab, amount: Str) { try_at(tab, "Bank → Food", amount) }

test "a preview lists and draws what would be left, and saves nothing" {
  tab = open_with(small_budget)
  try_food_at(tab, "40")

  // Food takes $180 more. The lagoon gives $100 and Fun $80, which Films and Trips bear 1 to 4.
  expect cells(tab, ".changes")
    == "Food | $480 | +$180 | Films | $34 | −$16 | Trips | $136 | −$64 | Bank lagoon | $0 | −$100"
  expect tab.texts(site("Trips", ":is(.amount, .change)")) == ["$136", "−$64"]
  expect tab.is_visible("The budget says $25 a month.")
  expect tab.texts(css(".totals b")) == ["$1,150", "$1,200", "$0", "$50"]
  expect tab.texts(site("Bank lagoon", "text")) == ["Bank", "$0", "drained"]
  expect measure(tab, channel("Bank → Food", ".water")) == 480.0
  expect measure(tab, channel("Bank → Fun", ".water")) == 120.0
  expect measure(tab, channel("Bank → Fun", ".former-bed")) == 200.0

  tab.click("Dye Bob")
  expect measure(tab, channel("Bank → Food", ".stripe")) == 192.0
  tab.click("Put it back")
  expect measure(tab, channel("Bank → Food", ".water")) == 300.0
  expect tab.value("Budget lines") == small_budget
}

test "keeping a preview rewrites just the lines that changed" {
  tab = open_with(small_budget)
  try_food_at(tab, "40")
  tab.click("Keep this")
  expect tab.value("Budget lines") == """
    Ann -> Tax: 150, fixed
    Ann -> Bank: 600
    Bob -> Bank: 400
    Bank -> Rent: 400, fixed
    Bank -> Food: 40 a month  # mostly beans
    Bank -> Fun: 120 a year
    Fun -> Films: 34 a year
    Fun -> Trips: 136 a year
    """
  expect tab.is_visible("Rewrote 4 lines of the budget.")
}

test "a preview finds its lines when they're typed from the sea upward, among notes" {
  tab = open_with(
    "# Ours\nJar -> Gum 30\nJar -> Gum 10\noops\nJar -> Hat 60\nPay -> Jar 100\nPay -> Tax 90,000\nPay -> Dues 5"
  )
  tab.press_in("Jar → Hat", "up")
  expect tab.value("Amount") == "70"
  tab.click("Keep this")
  expect tab.value("Budget lines") == """
    # Ours
    Jar -> Gum: 22.50 a year
    Jar -> Gum: 7.50 a year
    oops
    Jar -> Hat: 70 a year
    Pay -> Jar 100
    Pay -> Tax 90,000
    Pay -> Dues 5
    """
}

test "an amount that can't be read can't be kept, until the slider replaces it" {
  tab = open_with(small_budget)
  try_food_at(tab, "40")
  tab.type("Amount", "4o")
  tab.press("enter")
  expect tab.is_disabled("Keep this") and tab.is_visible("Type an amount, such as 1,200 or 45.50.")
  tab.type("Width", "36000")
  expect tab.value("Amount") == "30" and tab.is_enabled("Keep this")
}

test "a huge amount is a shortfall, and every channel is still on one scale" {
  tab = open_with(small_budget)
  try_food_at(tab, "1,000")
  expect tab.texts(site("Bank shortfall", "text")) == ["Bank", "$11,400", "short"]
  expect measure(tab, channel("Bank → Food", ".water")) == 12_000.0
  expect measure(tab, channel("Ann → Tax", ".water")) == 150.0
  expect measure(tab, channel("Bank → Fun", ".former-bed")) == 200.0
}

test "the arrow keys resize a channel, and choosing another starts afresh" {
  tab = open_with(small_budget)
  for key in ["up", "up", "down"] { tab.press_in("Bank → Food", key) }
  expect tab.value("Amount") == "26"
  tab.press_in("Bob → Bank", "up")
  expect cells(tab, ".changes") == "Bob | $410 | +$10 | Bank lagoon | $110 | +$10"
}

test "a preview ends when another tab changes the budget" {
  set_time_limit(120s)
  tab = open_with(small_budget)
  try_food_at(tab, "40")
  other = open_with("Pay -> Rent 5")
  expect tab.value("Budget lines") == "Pay -> Rent 5"
  other.type("Budget lines", small_budget)
  expect not tab.is_visible("Keep this")
}

test "keeping a preview that spared a bill marks no more lines as fixed" {
  tab = open_with(rent_behind_a_fork)
  try_at(tab, "Bank → Car", "600")
  expect tab.count(css(".shortfall")) == 0 and tab.has_text(css(".rule"), "uncommitted parts")
  tab.click("Keep this")
  expect tab.is_visible("Rewrote 4 lines of the budget.")
  expect tab.value("Budget lines") == """
    Pay -> Bank: 2,000
    Bank -> Home: 1,100 a year
    Bank -> Fun: 300 a year
    Bank -> Car: 600 a year
    Home -> Rent: 1,000, fixed
    Home -> Garden: 100 a year
    """
}

test "what's still missing is drawn at the fork that can't pay, and nowhere else" {
  set_time_limit(120s)
  (text, title, amount, short, missing, lagoons) = each(
    (rent_behind_a_fork, "Bank → Car", "1,300", "Bank", "$300", ""),
    (rent_behind_a_fork, "Bank → Home", "700", "Home", "$300", "$500"),
    (rent_from_three_incomes, "Bank → Car", "1,000", "Bank", "$100", ""),
  )
  tab = open_with(text)
  try_at(tab, title, amount)
  expect tab.count(css(".shortfall")) == 1
  expect tab.texts(site("{short} shortfall", ".amount")) == [missing]
  expect tab.texts(css(".lagoon .amount")).join(" ") == lagoons
}

const spent_pay = "Pay -> Rent: 1,000, fixed\nPay -> Fun: 200\nPay -> Food: 300"

test "a preview warns above Keep this, for just as long as it raises an income" {
  tab = open_with(spent_pay)
  try_at(tab, "Pay → Fun", "500")
  expect cells(tab, ".changes") == "Fun | $500 | +$300 | Food | $0 | −$300"
  expect tab.texts(site("Pay", ".amount")) == ["$1,500"] and tab.count(role(:alert)) == 0

  tab.type("Amount", "900")
  expect tab.texts(role(:alert)) == ["This needs $400 a year more from Pay than it brings in now."]
  warning = tab.bounding_box(role(:alert))
  expect warning.y + warning.height <= tab.bounding_box("Keep this").y

  tab.type("Amount", "500")
  expect tab.count(role(:alert)) == 0
}

fn label_cents(tab: BrowserTab, title: Str) -> Int {
  money.parse(tab.texts(site(title, ".amount"))[0]) else panic("that label isn't a sum")
}

test "whichever channel is tried, the warning says just how much the map's incomes have grown" {
  set_time_limit(120s)
  tab = open_with(small_budget)
  for flow in budget.read(small_budget).flows {
    tab.press_in("{flow.from} → {flow.to}", "enter")
    for amount in ["20", "600.01"] {
      tab.type("Amount", amount)
      var expected = List<Text>()
      for (income, typed) in [("Ann", 75_000), ("Bob", 40_000)] {
        more = label_cents(tab, income) - typed
        if more <= 0 { continue }
        expected.push(
          "This needs {money.dollars(more)} a year more from {income} than it brings in now."
        )
      }

      expect tab.texts(role(:alert)) == expected
    }
  }
}
