// The editor: how typed lines are read and marked, and the room that they have.
import test_tabs { BrowserTab, css }

import ./pages { open_with, site }

with test_tabs

test "a half-typed line is explained, and the rest is still drawn" {
  tab = open_with("Pay -> Rent 5\nPay -> Fo")
  expect tab.texts(css(".problems li"))
    == ["Line 2 End with an amount, such as 1,200 or 45.50 a month."]
  expect tab.count(css(".stream")) == 1 and tab.is_visible(css(".left-out"))
  tab.type("Budget lines", "Pay -> Rent 5\nPay -> Food 2")
  expect tab.count(css(".problems li, .left-out")) == 0
}

test "a line that needs a colon is left out, and is told where to put it" {
  tab = open_with("Pay -> Food 5\nPay -> Rent monthly 900")
  expect tab.has_text(
    css(".problems li"),
    "Line 2 Put a colon before the amount and any period after it",
  )
  expect tab.count(css(".stream")) == 1
}

test "a line with an unknown period is told which there are" {
  tab = open_with("Pay -> Food 5\nPay -> Rent: 600 twice a year")
  for period in ["a week", "every two weeks", "twice a month", ", a month", "a quarter", "a year"] {
    expect tab.has_text(css(".problems li"), period)
  }

  expect tab.count(css(".stream")) == 1
}

test "a period or a number before the colon is part of the name, and isn't marked" {
  (line, name, amount) = each(
    ("Pay -> Rent monthly: 900", "Rent monthly", "$900"),
    ("Pay -> Rent each month 900", "Rent each month", "$900"),
    ("Pay -> Rent 900, Food: 200", "Rent 900, Food", "$200"),
  )
  tab = open_with(line)
  expect tab.texts(site(name, ".amount")) == [amount] and tab.count(css(".problems li")) == 0
}

test "a line that starts with a # is a note, even if a place's name does too" {
  tab = open_with("Pay -> #2 card: 500\n#2 card -> Fees: 40")
  expect tab.texts(css("[data-site] .name")) == ["Pay", "#2 card"]
  expect tab.count(css(".problems li")) == 0
}

test "a numbered list's numbers become part of its names, and aren't marked" {
  tab = open_with("1. Pay -> Bank: 1,000\n2. Bank -> Rent: 500")
  expect tab.texts(css(".income .name")) == ["1. Pay", "2. Bank"]
  expect tab.texts(css(".totals b"))[0] == "$1,500" and tab.count(css(".problems li")) == 0
}

test "the link to a mistake works during a preview" {
  tab = open_with("Pay -> Rent 5\nPay -> Fo")
  tab.press_in("Pay → Rent", "enter")
  tab.click("line 2")
  expect tab.is_visible("Budget lines")
}

test "the link to a mistake shows its line and puts the caret there, whatever was open" {
  set_time_limit(120s)
  opened = each("Budget lines", "Forks", "Where the dye goes", "Pay → Rent")
  notes = "\n# note".repeat(60)
  tab = open_with("Pay -> Rent 5{notes}\nPay -> Food:{notes}")
  if opened == "Budget lines" { tab.press_in(opened, "s") } else { tab.press_in(opened, "enter") }
  tab.click("line 62")

  (frame, lines) = (tab.bounding_box(css(".editor")), tab.bounding_box("Budget lines"))
  expect frame.y < lines.y + lines.height * 61.5 / 122.0 < frame.y + frame.height
  tab.press("7")
  expect tab.texts(site("Food", ".amount")) == ["$7"]
}

test "at 1440 by 900, a line of 70 characters fits the editor, even in a long budget" {
  set_time_limit(120s)
  line = "Joint account -> Home insurance: 1,050.50 a month, fixed  # until June"
  expect line.size == 70
  tab = open_with("{line}{"\n# note".repeat(120)}")
  tab.resize(1440, 900)
  expect fits_editor(tab)
  tab.reload()
  expect fits_editor(tab)
  tab.type("Budget lines", "{line} or so, we hope")
  expect not fits_editor(tab)
}

// The field grows with its longest line, and scrolls inside the editor.
fn fits_editor(tab: BrowserTab) -> Bool {
  (editor, field) = (tab.bounding_box(css(".editor")), tab.bounding_box("Budget lines"))
  editor.x <= field.x and field.x + field.width <= editor.x + editor.width
}
