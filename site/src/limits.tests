// The largest budgets, and random use.
import random
import test_tabs { css }

import ./pages { open_page, open_with, site, try_at }

with test_tabs

test "the largest budget is drawn, however tangled it is" {
  set_time_limit(120s)
  var text = "", rng = random.new(7)
  for i in 0..200 {
    text.add("P{i % 4}.{rng.below(15)} -> P{i % 4 + 1}.{rng.below(15)}: 100\n")
  }

  tab = open_with(text)
  expect tab.count(css(".grip")) == 200
}

test "the longest river is drawn, and can be previewed" {
  set_time_limit(120s)
  var text = ""
  for i in 0..100 { text.add("F{i} -> F{i + 1}: {100 - i}\nF{i} -> S{i}: 1\n") }
  tab = open_with(text)
  tab.press_in("F99 → S99", "enter")
  tab.type("Amount", "2")
  expect tab.texts(site("F100", ".change")) == ["−$1"]
}

test "a cost goes up the longest chain of lines in words, and the squeeze comes down another" {
  set_time_limit(120s)
  var text = "Pay -> N0: 1,000\nN0 -> R0: the rest\nN99 -> Rent: 600\nR97 -> Trip: 400\n"
  for i in 0..99 { text.add("N{i} -> N{i + 1}: as needed\n") }
  for i in 0..97 { text.add("R{i} -> R{i + 1}: the rest\n") }
  tab = open_with(text)
  expect tab.count(css(".grip")) == 200
  try_at(tab, "N99 → Rent", "750")
  expect tab.texts(css(".spending .change")).sorted() == ["+$150", "−$150"]
}

test "random use never makes the page panic" {
  set_time_limit(120s)
  open_page().run_random_steps(60)
}

test "random use by the month never makes the page panic" {
  set_time_limit(120s)
  tab = open_page()
  tab.click("Month")
  tab.run_random_steps(40)
}

test "the most dyes that can mix, in the most places, add up by the month" {
  set_time_limit(240s)
  var text = ""
  for i in 0..100 {
    text.add("Pay {i} -> Bank: {1000 + i}\nBank -> Bill {i}: {1000 + i}\n")
  }

  tab = open_with(text)
  for step in ["Dye Pay 97", "Month"] { tab.click(step) }
  expect tab.texts(css(".totals b")) == ["$8,745.83", "$8,745.83", "$0", "$0"]
  tab.click("Where the dye goes")
  income = tab.texts(site("Pay 97", ".amount"))[0]
  expect tab.texts(css(".destinations h2")) == ["Pay 97, {income} a month"]
}

test "a paste of something else lists only its first few mistakes" {
  notes = open_with("Dear diary\n".repeat(30)).texts(css(".problems li"))
  expect notes.size == 5 and notes[4] == "And 26 more."
}
