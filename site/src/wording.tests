// Lines whose amounts are in words, on the page.
import test_tabs { BrowserTab, css, role }

import ./pages { cells, channel, measure, open_page, open_with, site, try_at }
import ./rules/helpers { card_and_savings, pay_as_needed, pottery }
import ./state/examples

with test_tabs

test "lines in words are drawn and counted, and their tips give the words and the sum" {
  tab = open_with(card_and_savings)
  expect measure(tab, channel("Bank → Card", ".water")) == 2000.0
  expect measure(tab, channel("Bank → Savings", ".water")) == 600.0
  expect tab.texts(css(".totals b")) == ["$3,000", "$2,900", "$100", "$0"]
  expect tab.texts(css(".lagoon text")) == ["Savings", "$100", "unexplained"]
  expect tab.attribute("Bank → Card", "data-tip")
    == "Bank → Card: as needed, $2,000 a year (about $166.67 a month)"
  expect tab.attribute("Bank → Savings", "data-tip")
    == "Bank → Savings: the rest, $600 a year ($50 a month)"
}

test "dye runs through lines in words" {
  tab = open_with(pottery)
  tab.click("Dye Sales")
  expect tab.texts(site("Clay", ".share")) == ["● 60% · $300"]
}

test "a circle can run through a line in words" {
  tab = open_with("{card_and_savings}\nSavings -> Bank: the rest")
  expect tab.texts(css(".whirlpool h2")) == ["Bank → Savings → Bank"]
  expect tab.count(css(".problems li")) == 0
}

test "a line in words that can't stand is marked with its advice, and changes no figure" {
  tab = open_with("{card_and_savings}\nPay -> Card: as needed\nBank -> Gifts: as needed")
  expect tab.texts(css(".problems li"))
    == ["Line 10 An earlier line already feeds this place “as needed”. Give one of the two a sum."]
  expect tab.texts(css(".totals b")) == ["$3,000", "$2,900", "$100", "$0"]
  expect tab.count(channel("Pay → Card")) == 0
  expect measure(tab, channel("Bank → Gifts", ".water")) == 0.0
}

fn channel_sums(tab: BrowserTab) -> Text {
  titles = [
    "Bank → Card", "Bank → Savings", "Bank → Fun", "Card → Food", "Card → Clothes",
    "Savings → Trip",
  ]
  titles.map(title => measure(tab, channel(title, ".water")).to_fixed(0)).join(" ")
}

test "keeping a preview rewrites its sums, and leaves the lines in words to follow them" {
  tab = open_with(card_and_savings)
  try_at(tab, "Card → Food", "1,400")
  expect channel_sums(tab) == "2600 200 200 1400 200 0"
  expect tab.has_text(css(".was"), "The budget says $600 a year.")
  expect tab.attribute("Bank → Card", "data-tip")
    == "Bank → Card: as needed, $2,600 a year (about $216.67 a month)"
  tab.click("Keep this")
  expect tab.value("Budget lines") == """
    Pay -> Bank: 3,000
    Bank -> Card: as needed
    Bank -> Fun: 200 a year
    Bank -> Savings: the rest
    Card -> Rent: 1,000, fixed
    Card -> Food: 1,400 a year
    Card -> Clothes: 200 a year
    Savings -> Loan: 200, fixed
    Savings -> Trip: 0 a year
    """
  expect tab.is_visible("Rewrote 4 lines of the budget.")
  expect channel_sums(tab) == "2600 200 200 1400 200 0" and tab.count(css(".shortfall")) == 0
}

test "trying a line in words says that they'll be replaced, and keeping it replaces only those" {
  tab = open_with(card_and_savings)
  tab.press_in("Bank → Card", "enter")
  expect tab.value("Amount") == "2,000" and tab.texts(css(".period")) == ["a year"]
  expect tab.texts(css(".was")) == [
    "The budget says “as needed”, which comes to $2,000 a year. Keep this will replace those words with a sum.",
  ]
  tab.type("Amount", "1,500")
  expect channel_sums(tab) == "1500 1100 400 300 200 300"
  tab.click("Keep this")
  expect tab.value("Budget lines").lines()[1..4]
    == ["Bank -> Card: 1,500 a year", "Bank -> Fun: 400", "Bank -> Savings: the rest"]
  expect channel_sums(tab) == "1500 1100 400 300 200 300"
}

test "a line that was left out doesn't come in when the words that it clashed with are replaced" {
  tab = open_with("{card_and_savings}\nPay -> Card: as needed\nBank -> Gifts: the rest")
  try_at(tab, "Bank → Card", "900")
  expect tab.texts(css(".rival"))
    == ["Line 10 clashes with those words, so it will get a # to stay left out."]
  expect channel_sums(tab) == "900 1700 400 0 0 300"
  tab.click("Keep this")
  expect tab.value("Budget lines").lines()[9..]
    == ["# Pay -> Card: as needed", "Bank -> Gifts: the rest"]
  expect channel_sums(tab) == "900 1700 400 0 0 300"
  expect tab.texts(site("Card shortfall", ".amount")) == ["$100"]
}

test "an income that has to pay for a line in words, or beside one, is warned of" {
  (text, title, amount, changes, raise) = each(
    (
      pay_as_needed,
      "Card → Rent",
      "1,500",
      "Pay | $1,500 | +$300 | Fun | $0 | −$200 | Rent | $1,500 | +$500",
      "$300 a year more from Pay",
    ),
    (
      pottery,
      "Sales → Treats",
      "250",
      "Sales | $550 | +$150 | Treats | $250 | +$150",
      "$150 a year more from Sales",
    ),
  )
  tab = open_with(text)
  try_at(tab, title, amount)
  expect cells(tab, ".changes") == changes
  expect tab.texts(role(:alert)) == ["This needs {raise} than it brings in now."]
}

test "spending less lowers an income that pays as needed, with no lagoon and no warning" {
  bills = "Pay -> Card: as needed\nCard -> Rent: 1,000, fixed"
  tab = open_with("{bills}\nCard -> Fun: 500")
  try_at(tab, "Card → Fun", "300")
  expect cells(tab, ".changes") == "Pay | $1,300 | −$200 | Fun | $300 | −$200"
  expect tab.count(css(".lagoon")) == 0 and tab.count(role(:alert)) == 0
  tab.click("Keep this")
  expect tab.value("Budget lines") == "{bills}\nCard -> Fun: 300 a year"
}

test "in the opening budget, a higher rent is paid from the joint account's lagoon" {
  tab = open_page()
  expect tab.texts(css(".totals b")) == ["$112,800", "$108,480", "$6,720", "$2,400"]
  try_at(tab, "Home → Rent", "2,500")
  expect measure(tab, channel("Joint account → Home", ".water")) == 34_080.0
  expect cells(tab, ".changes")
    == "Rent | $30,000 | +$2,400 | Joint account lagoon | $4,320 | −$2,400"
  expect tab.count(site("Home shortfall")) == 0
  tab.click("Keep this")
  expect tab.is_visible("Rewrote 1 line of the budget.")
  expect tab.value("Budget lines") == examples.maya_and_theo.replace("Rent: 2,300", "Rent: 2,500")
}

test "both amounts are explained under the editor and in the panel" {
  tab = open_with(card_and_savings)
  expect ["as needed", "the rest"].all(words => tab.has_text(css(".grammar"), words))
  tab.press_in("Card → Food", "enter")
  expect ["as needed", "the rest"].all(words => tab.has_text(css(".rule-for-words"), words))
}
