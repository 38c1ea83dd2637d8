// Saving the budget, and replacing it with an example or a file.
import test_tabs { css, open_tab }

import ./pages { open_page, open_with, site, small_budget }
import ./state/examples

with test_tabs

test "each example draws with no mistakes, and with dye in it" {
  tab = open_page()
  for title in ["A freelancer", "Retired, with a leaky roof", "Two paychecks"] {
    tab.click("Start from")
    tab.click(title)
    expect tab.count(css(".problems li")) == 0 and tab.count(css(".stain")) == 1
  }
}

test "one's own budget is only replaced after asking" {
  tab = open_with(small_budget)
  for answer in ["Cancel", "Replace"] {
    expect tab.value("Budget lines") == small_budget
    tab.click("Start from")
    tab.click("A blank page")
    tab.click(answer)
  }

  expect tab.is_visible("No water yet")
  tab.click("Undo")
  expect tab.value("Budget lines") == small_budget
}

test "a budget is opened and downloaded as text, and a picture is refused" {
  tab = open_page()
  tab.add_file("photo.txt", "text/plain", [0xff, 0xd8, 0xff])
  tab.type(css("input[type=file]"), "photo.txt")
  expect tab.is_visible("That isn't a budget. Choose a small text file.")
  expect tab.value("Budget lines") == examples.maya_and_theo

  tab.add_file("ours.txt", "text/plain", "Pay -> Rent 5\r\nPay -> Food 2".bytes)
  tab.type(css("input[type=file]"), "ours.txt")
  expect tab.texts(site("Pay", ".amount")) == ["$7"]
  tab.click("Download")
  expect tab.downloads().map(file => file.text()) == ["Pay -> Rent 5\nPay -> Food 2"]
}

test "a file of 200,000 bytes is opened, even with only carriage returns, and a larger one isn't" {
  set_time_limit(120s)
  largest = "Pay -> Rent: 5\rPay -> Food: 2\r# ".pad_end(200_000, fill: 'x')
  tab = open_page()
  tab.add_file("larger.txt", "text/plain", "{largest}x".bytes)
  tab.type(css("input[type=file]"), "larger.txt")
  expect tab.is_visible("That isn't a budget. Choose a small text file.")
  expect tab.texts(css(".totals b"))[0] == "$112,800"

  tab.add_file("largest.txt", "text/plain", largest.bytes)
  tab.type(css("input[type=file]"), "largest.txt")
  expect tab.value("Budget lines").lines().size == 3 and tab.texts(css(".totals b"))[0] == "$7"
}

test "the map still follows the text when the browser can't save it" {
  tab = open_page()
  tab.set_storage_full(true)
  tab.type("Budget lines", "Pay -> Rent 5")
  expect tab.texts(site("Rent", ".amount")) == ["$5"]
}

// A test can't kill the browser. Of its areas for text, only :unsent outlasts that.
test "what's typed is kept where a crash can't take it" {
  expect open_with("Pay -> Rent 5").stored(:unsent, "budget") == `"Pay -> Rent 5"`
}

test "a budget that an earlier version saved is opened, and so are the changes to it" {
  tab = open_page()
  tab.store(:local, "budget", `"Pay -> Rent 5"`)
  tab.reload()
  expect tab.value("Budget lines") == "Pay -> Rent 5"
  for text in ["Pay -> Rent 6", ""] {
    tab.type("Budget lines", text)
    tab.reload()
    expect tab.value("Budget lines") == text
  }
}

test "an empty budget says how to begin, and stays empty after a reload" {
  tab = open_with("")
  tab.reload()
  expect tab.is_visible("No water yet")
}

test "a second tab follows the first" {
  (first, second) = (open_tab("/"), open_tab("/"))
  first.type("Budget lines", "Pay -> Rent 5")
  expect second.value("Budget lines") == "Pay -> Rent 5"
}
