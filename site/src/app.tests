import test_tabs { css, open_tab }

import ./pages { channel, measure, open_with, site, small_budget }

with test_tabs

test "every channel measures its amount against the one key" {
  tab = open_with(small_budget + "\nBob -> Gum: 0.01")
  expected = [
    ("Ann → Tax", 150.0), ("Ann → Bank", 600.0), ("Bob → Bank", 400.0), ("Bob → Gum", 0.01),
    ("Bank → Rent", 400.0), ("Bank → Food", 300.0), ("Bank → Fun", 200.0),
    ("Bank → Bank lagoon", 100.0), ("Fun shortfall → Fun", 50.0),
    ("Fun → Films", 50.0), ("Fun → Trips", 200.0),
  ]
  expect tab.count(css(".stream")) == expected.size
  for (title, dollars) in expected { expect measure(tab, channel(title, ".water")) == dollars }
}

test "each site is labeled with its amount, down to a cent of surplus or shortfall" {
  tab = open_with("Pay -> Bank 100\nBank -> Card 99.99\nCard -> Shoes 100.01")
  expected = [
    ("Pay", "$100"), ("Bank", "$100"), ("Bank lagoon", "$0.01"), ("Card shortfall", "$0.02"),
    ("Card", "$99.99 of $100.01"), ("Shoes", "$100.01"),
  ]
  expect tab.count(css("[data-site]")) == expected.size
  for (title, amount) in expected { expect tab.texts(site(title, ".amount")) == [amount] }
}

test "a circle is named in place of the map, which returns when it's broken" {
  tab = open_with(small_budget + "\nTrips -> bank 5")
  expect tab.texts(css(".whirlpool h2")) == ["Bank → Fun → Trips → Bank"]
  expect tab.texts(css(".whirlpool li"))
    == ["Line 6 Bank → Fun", "Line 8 Fun → Trips", "Line 9 Trips → Bank"]
  expect tab.count(css("#delta")) == 0
  tab.click("Line 9")
  expect tab.is_focused("Budget lines")

  tab.reload()
  expect tab.count(css("#delta")) == 0
  tab.type("Budget lines", small_budget)
  expect tab.count(css("#delta")) == 1 and tab.count(css(".whirlpool")) == 0
}

test "a half-typed line is explained, and the rest is still drawn" {
  tab = open_with("Pay -> Rent 5\nPay -> Fo")
  expect tab.texts(css(".problems li"))
    == ["Line 2 End with an amount, such as 1,200 or 45.50 a month."]
  expect tab.count(css(".stream")) == 1 and tab.is_visible(css(".left-out"))
  tab.type("Budget lines", "Pay -> Rent 5\nPay -> Food 2")
  expect tab.count(css(".problems li, .left-out")) == 0
}

test "an empty budget says how to begin, and stays empty after a reload" {
  tab = open_with("")
  tab.reload()
  expect tab.is_visible("No water yet")
}

test "a second tab follows the first" {
  (first, second) = (open_tab("/"), open_tab("/"))
  first.type("Budget lines", "Pay -> Rent 5")
  expect second.value("Budget lines") == "Pay -> Rent 5"
}
