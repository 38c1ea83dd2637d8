// Lines whose amounts are in words, on the page.
import test_tabs { css }

import ./pages { channel, measure, open_with, site }
import ./rules/helpers { card_and_savings, pottery }

with test_tabs

test "lines in words are drawn and counted, and their tips give the words and the sum" {
  tab = open_with(card_and_savings)
  expect measure(tab, channel("Bank → Card", ".water")) == 2000.0
  expect measure(tab, channel("Bank → Savings", ".water")) == 600.0
  expect tab.texts(css(".totals b")) == ["$3,000", "$2,900", "$100", "$0"]
  expect tab.attribute("Bank → Card", "data-tip")
    == "Bank → Card: as needed, $2,000 a year (about $166.67 a month)"
  expect tab.attribute("Bank → Savings", "data-tip")
    == "Bank → Savings: the rest, $600 a year ($50 a month)"
}

test "dye runs through lines in words" {
  tab = open_with(pottery)
  tab.click("Dye Sales")
  expect tab.texts(site("Clay", ".share")) == ["● 60% · $300"]
}

test "a circle can run through a line in words" {
  tab = open_with("{card_and_savings}\nSavings -> Bank: the rest")
  expect tab.texts(css(".whirlpool h2")) == ["Bank → Savings → Bank"]
  expect tab.count(css(".problems li")) == 0
}

test "a line in words that can't stand is marked with its advice, and changes no figure" {
  tab = open_with("{card_and_savings}\nPay -> Card: as needed\nBank -> Gifts: as needed")
  expect tab.texts(css(".problems li"))
    == ["Line 10 An earlier line already feeds this place “as needed”. Give one of the two a sum."]
  expect tab.texts(css(".totals b")) == ["$3,000", "$2,900", "$100", "$0"]
  expect tab.count(channel("Pay → Card")) == 0
  expect measure(tab, channel("Bank → Gifts", ".water")) == 0.0
}
