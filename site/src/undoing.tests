// Undo and Redo, by their buttons and by their keys.
import random
import test_tabs { BrowserTab, css, wait }

import ./pages { open_with, rent_and_food, small_budget, try_at }
import ./state/examples

with test_tabs

fn budget_text(tab: BrowserTab) -> Text { tab.value("Budget lines") }

// The reload leaves nothing to undo.
fn open_saved(text: Str) -> BrowserTab {
  tab = open_with(text)
  tab.reload()
  tab
}

// A key at a time, so that the browser keeps its own history of them.
fn add_line(tab: BrowserTab, line: Str) {
  tab.press_in("Budget lines", "ctrl+end")
  tab.press("enter")
  for key in line.chars {
    tab.press(if key == ' ' { "space" } else { "{key}" })
  }
}

fn start_from(tab: BrowserTab, title: Str) {
  tab.click("Start from")
  tab.click(title)
}

test "Undo takes back a kept preview, and Redo keeps it again" {
  tab = open_with("Pay -> Rent 500")
  tab.press_in("Pay → Rent", "up")
  tab.click("Keep this")
  tab.click("Undo")
  expect tab.value("Budget lines") == "Pay -> Rent 500"
  tab.click("Redo")
  tab.reload()
  expect tab.value("Budget lines") == "Pay -> Rent: 510 a year"
}

test "a burst of typing is one step" {
  tab = open_with("Pay -> Rent 5")
  wait(3s)
  for key in ["0", "9", "backspace", "0", "home", "M", "y", "space"] { tab.press(key) }
  expect tab.value("Budget lines") == "My Pay -> Rent 500"
  tab.click("Undo")
  expect tab.value("Budget lines") == "Pay -> Rent 5"
}

test "Undo can't erase another tab's work" {
  tab = open_with("Pay -> Rent 5")
  _ = open_with("Pay -> Rent 6")
  expect tab.is_disabled("Undo")
}

test "typing straight after Undo is a step of its own" {
  tab = open_with("Pay -> Rent 5")
  tab.click("Undo")
  tab.type("Budget lines", "A -> B 1")
  expect tab.is_disabled("Redo")
  tab.click("Undo")
  expect tab.value("Budget lines") == examples.maya_and_theo
}

test "Undo brings back a line that was typed and then wiped by a slip" {
  tab = open_with("Pay -> Rent 5")
  wait(3s)
  for key in ["enter", "a", "-", ">", "b", ":", "7", "ctrl+a", "x"] { tab.press(key) }
  tab.click("Undo")
  expect tab.value("Budget lines") == "Pay -> Rent 5\na->b:7"
}

test "one Undo brings back all that a slip wiped, whatever came just before it" {
  set_time_limit(120s)
  before = each("typing", "Undo", "another tab")
  slip = each("x", "backspace", "a paste")
  tab = open_with("Pay -> Rent 5")
  match before {
    "typing" => tab.press("0")
    "Undo" => tab.click("Undo")
    else => _ = open_with("Pay -> Rent 6")
  }

  work = tab.value("Budget lines")
  tab.press_in("Budget lines", "ctrl+a")
  if slip == "a paste" { tab.paste("Budget lines", small_budget) } else { tab.press(slip) }
  expect tab.value("Budget lines") != work and tab.is_enabled("Undo")
  tab.click("Undo")
  expect tab.value("Budget lines") == work
}

test "the undo keys go on from the buttons, and add no line that nobody typed" {
  tab = open_saved(rent_and_food)
  add_line(tab, "Bank -> Fun: 5")
  for button in ["Undo", "Redo"] { tab.click(button) }
  for _ in 0..2 {
    tab.press("ctrl+z")
    expect budget_text(tab) == rent_and_food
  }

  tab.press("ctrl+shift+z")
  for _ in 0..2 {
    expect budget_text(tab) == "{rent_and_food}\nBank -> Fun: 5"
    expect tab.texts(css(".totals b")) == ["$1,000", "$1,005", "$0", "$5"]
    tab.reload()
  }
}

test "Ctrl+Z with nothing to undo leaves every line to be redone" {
  set_time_limit(120s)
  lines = ["Bank -> Gym: 40", "Bank -> Dog: 60", "Bank -> Bus: 30"]
  tab = open_saved(rent_and_food)
  for line in lines {
    add_line(tab, line)
    wait(3s)
  }

  for _ in lines { tab.click("Undo") }
  tab.press("ctrl+z")
  expect budget_text(tab) == rent_and_food and tab.is_enabled("Redo")
  for i, way in ["ctrl+y", "Redo", "ctrl+shift+z"] {
    if way == "Redo" { tab.click(way) } else { tab.press(way) }
    expect budget_text(tab) == "{rent_and_food}\n{lines[..=i].join("\n")}"
  }

  expect tab.texts(css(".shortfall .amount")) == ["$130"]
}

test "Ctrl+Z brings back a budget that was replaced, but leaves another tab's work alone" {
  set_time_limit(120s)
  tab = open_with("")
  tab.type("Budget lines", rent_and_food)
  start_from(tab, "A freelancer")
  tab.click("Replace")
  tab.press_in("Budget lines", "ctrl+z")
  expect budget_text(tab) == rent_and_food

  _ = open_with("Pay -> Rent 6")
  for key in ["ctrl+z", "ctrl+z", "ctrl+z", "ctrl+shift+z"] {
    tab.press_in("Budget lines", key)
    expect budget_text(tab) == "Pay -> Rent 6"
  }
}

const rent_kept_at_600 = "Pay -> Bank: 1,000\nBank -> Rent: 600 a year\nBank -> Food: 400 a year"

test "the undo keys take back a preview that was kept, and change nothing during one" {
  tab = open_with(rent_and_food)
  try_at(tab, "Bank → Rent", "600")
  tab.click("Keep this")
  tab.press("ctrl+z")
  expect budget_text(tab) == rent_and_food
  tab.press("ctrl+y")
  expect budget_text(tab) == rent_kept_at_600

  try_at(tab, "Bank → Rent", "700")
  for _ in 0..3 { tab.press_in("Amount", "ctrl+z") }
  tab.click("Put it back")
  expect budget_text(tab) == rent_kept_at_600
  tab.click("Undo")
  expect budget_text(tab) == rent_and_food
}

test "the Undo button ends a preview, and takes back the edit before it" {
  tab = open_saved(rent_and_food)
  try_at(tab, "Bank → Rent", "600")
  tab.click("Keep this")
  try_at(tab, "Bank → Rent", "700")
  tab.click("Undo")
  expect budget_text(tab) == rent_and_food and not tab.is_visible("Keep this")
  tab.click("Redo")
  expect budget_text(tab) == rent_kept_at_600 and not tab.is_visible("Keep this")
}

const undo_keys = ["ctrl+z", "meta+z"]
const redo_keys = ["ctrl+shift+z", "ctrl+y", "meta+shift+z", "meta+y"]

// Each text that the budget has had, and which of them it ought to have now.
data Past { texts: List<Text>, at: Int = 0 }

fn Past.add(edit self, text: Text) {
  if text == @texts[@at] { return }
  @texts = @texts[..=@at] + [text]
  @at += 1
}

fn Past.step(edit self, is_back: Bool) {
  @at = if is_back { max(@at - 1, 0) } else { min(@at + 1, @texts.size - 1) }
}

type Move =
  | line
  | same_letter
  | example
  | button
  | key
  | key_in_menu
  | key_in_preview
  | key_in_dialog

test "any mix of keys, buttons and edits goes through just the texts that the budget has had" {
  set_time_limit(240s)
  var rng = random.new(each(1, 2, 3)), past = Past { texts: [rent_and_food] }
  var moves: List<Move> = Move.all + [:line, :line, :button, :button, :key, :key, :key, :key]
  rng.shuffle(edit moves)
  tab = open_saved(rent_and_food)
  for move in [Move.line] + moves {
    (text, is_back) = (past.texts[past.at], rng.below(2) == 0)
    key = if is_back { undo_keys[rng.below(2)] } else { redo_keys[rng.below(4)] }
    is_own_work = text != examples.maya_and_theo
    match move {
      :line => {
        line = "a->b:{rng.below(10)}"
        add_line(tab, line)
        wait(3s)
        past.add("{text}\n{line}")
      }
      :same_letter => {
        for press in ["ctrl+home", "shift+right", text[..1]] { tab.press_in("Budget lines", press) }
        wait(3s)
      }
      :example => {
        start_from(tab, "Two paychecks")
        if is_own_work { tab.click("Replace") }
        past.add(examples.maya_and_theo)
      }
      :button => {
        button = if is_back { "Undo" } else { "Redo" }
        if tab.is_enabled(button) { tab.click(button) }
        past.step(is_back)
      }
      :key => {
        tab.press_in(["Budget lines", "The delta", "Month", "Download"][rng.below(4)], key)
        past.step(is_back)
      }
      :key_in_menu => {
        tab.click("Start from")
        for press in [key, "escape"] { tab.press(press) }
        past.step(is_back)
      }
      :key_in_preview => {
        try_at(tab, if text.starts_with("Pay") { "Bank → Rent" } else { "Home → Rent" }, "7")
        for target in ["Amount", "Put it back"] { tab.press_in(target, key) }
        tab.click("Put it back")
      }
      :key_in_dialog => if is_own_work {
        start_from(tab, "A blank page")
        tab.press(key)
        tab.click("Cancel")
      }
    }

    expect (move, budget_text(tab)) == (move, past.texts[past.at])
    expect (move, tab.is_enabled("Undo")) == (move, past.at > 0)
    expect (move, tab.is_enabled("Redo")) == (move, past.at < past.texts.size - 1)
  }
}

test "under a dialog, the undo keys leave what has just been typed" {
  tab = open_saved(rent_and_food)
  add_line(tab, "a->b:7")
  start_from(tab, "A blank page")
  for key in undo_keys[..] + redo_keys {
    tab.press(key)
    expect tab.texts(css(".totals b"))[0] == "$1,007"
  }

  tab.click("Cancel")
  expect budget_text(tab) == "{rent_and_food}\na->b:7"
}
