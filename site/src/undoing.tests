import test_tabs { BrowserTab, css, wait }

import ./pages { open_with, rent_and_food, try_at }

with test_tabs

fn budget_text(tab: BrowserTab) -> Text { tab.value("Budget lines") }

// The reload leaves nothing to undo.
fn open_saved(text: Str) -> BrowserTab {
  tab = open_with(text)
  tab.reload()
  tab
}

// A key at a time, so that the browser keeps its own history of them.
fn add_line(tab: BrowserTab, line: Str) {
  tab.press_in("Budget lines", "ctrl+end")
  tab.press("enter")
  for key in line.chars {
    tab.press(if key == ' ' { "space" } else { "{key}" })
  }
}

fn start_from(tab: BrowserTab, title: Str) {
  tab.click("Start from")
  tab.click(title)
}

test "the undo keys go on from the buttons, and add no line that nobody typed" {
  tab = open_saved(rent_and_food)
  add_line(tab, "Bank -> Fun: 5")
  for button in ["Undo", "Redo"] { tab.click(button) }
  for _ in 0..2 {
    tab.press("ctrl+z")
    expect budget_text(tab) == rent_and_food
  }

  tab.press("ctrl+shift+z")
  for _ in 0..2 {
    expect budget_text(tab) == "{rent_and_food}\nBank -> Fun: 5"
    expect tab.texts(css(".totals b")) == ["$1,000", "$1,005", "$0", "$5"]
    tab.reload()
  }
}

test "Ctrl+Z with nothing to undo leaves every line to be redone" {
  set_time_limit(120s)
  lines = ["Bank -> Gym: 40", "Bank -> Dog: 60", "Bank -> Bus: 30"]
  tab = open_saved(rent_and_food)
  for line in lines {
    add_line(tab, line)
    wait(3s)
  }

  for _ in lines { tab.click("Undo") }
  tab.press("ctrl+z")
  expect budget_text(tab) == rent_and_food and tab.is_enabled("Redo")
  for i, way in ["ctrl+y", "Redo", "ctrl+shift+z"] {
    if way == "Redo" { tab.click(way) } else { tab.press(way) }
    expect budget_text(tab) == "{rent_and_food}\n{lines[..=i].join("\n")}"
  }

  expect tab.texts(css(".shortfall .amount")) == ["$130"]
}

test "Ctrl+Z brings back a budget that was replaced, but leaves another tab's work alone" {
  set_time_limit(120s)
  tab = open_with("")
  tab.type("Budget lines", rent_and_food)
  start_from(tab, "A freelancer")
  tab.click("Replace")
  tab.press_in("Budget lines", "ctrl+z")
  expect budget_text(tab) == rent_and_food

  _ = open_with("Pay -> Rent 6")
  for key in ["ctrl+z", "ctrl+z", "ctrl+z", "ctrl+shift+z"] {
    tab.press_in("Budget lines", key)
    expect budget_text(tab) == "Pay -> Rent 6"
  }
}

test "the undo keys take back a preview that was kept, and change nothing during one" {
  kept = "Pay -> Bank: 1,000\nBank -> Rent: 600 a year\nBank -> Food: 400 a year"
  tab = open_with(rent_and_food)
  try_at(tab, "Bank → Rent", "600")
  tab.click("Keep this")
  tab.press("ctrl+z")
  expect budget_text(tab) == rent_and_food
  tab.press("ctrl+y")
  expect budget_text(tab) == kept

  try_at(tab, "Bank → Rent", "700")
  for _ in 0..3 { tab.press_in("Amount", "ctrl+z") }
  tab.click("Put it back")
  expect budget_text(tab) == kept
  tab.click("Undo")
  expect budget_text(tab) == rent_and_food
}
