// What the map draws, and that all of it fits the picture.
import test_tabs { BrowserTab, css }

import ./pages { channel, measure, open_page, open_with, site, small_budget, tall_budget }

with test_tabs

test "every channel measures its amount against the one key" {
  tab = open_with(small_budget + "\nBob -> Gum: 0.01")
  expected = [
    ("Ann → Tax", 150.0), ("Ann → Bank", 600.0), ("Bob → Bank", 400.0), ("Bob → Gum", 0.01),
    ("Bank → Rent", 400.0), ("Bank → Food", 300.0), ("Bank → Fun", 200.0),
    ("Bank → Bank lagoon", 100.0), ("Fun shortfall → Fun", 50.0),
    ("Fun → Films", 50.0), ("Fun → Trips", 200.0),
  ]
  expect tab.count(css(".stream")) == expected.size
  for (title, dollars) in expected { expect measure(tab, channel(title, ".water")) == dollars }
}

test "each site is labeled with its amount, down to a cent of surplus or shortfall" {
  tab = open_with("Pay -> Bank 100\nBank -> Card 99.99\nCard -> Shoes 100.01")
  expected = [
    ("Pay", "$100"), ("Bank", "$100"), ("Bank lagoon", "$0.01"), ("Card shortfall", "$0.02"),
    ("Card", "$99.99 of $100.01"), ("Shoes", "$100.01"),
  ]
  expect tab.count(css("[data-site]")) == expected.size
  for (title, amount) in expected { expect tab.texts(site(title, ".amount")) == [amount] }
}

test "a circle is named in place of the map, which returns when it's broken" {
  set_time_limit(120s)
  tab = open_with(small_budget + "\nTrips -> bank 5")
  expect tab.texts(css(".whirlpool h2")) == ["Bank → Fun → Trips → Bank"]
  expect tab.texts(css(".whirlpool li"))
    == ["Line 6 Bank → Fun", "Line 8 Fun → Trips", "Line 9 Trips → Bank"]
  expect tab.count(css("#delta")) == 0
  tab.click("Line 9")
  expect tab.is_focused("Budget lines")

  tab.reload()
  expect tab.count(css("#delta")) == 0
  tab.type("Budget lines", small_budget)
  expect tab.count(css("#delta")) == 1 and tab.count(css(".whirlpool")) == 0
}

fn expect_all_inside(tab: BrowserTab) {
  picture = tab.bounding_box(css("#delta"))
  for box in tab.bounding_boxes(css("[data-site], .key")) {
    expect picture.x <= box.x and box.x + box.width <= picture.x + picture.width
    expect picture.y <= box.y and box.y + box.height <= picture.y + picture.height
  }
}

test "every site is inside the picture, and each pool lies on its own channel" {
  tab = open_with(small_budget)
  expect tab.count(css("[data-site], .key")) == 12
  expect_all_inside(tab)

  pools = [("Bank lagoon", "Bank → Bank lagoon"), ("Fun shortfall", "Fun shortfall → Fun")]
  for (pool, title) in pools {
    expect tab.bounding_box(site(pool, ".pool"))
      .overlaps(tab.bounding_box(channel(title, ".water")))
  }
}

test "each lagoon and shortfall names its fork, clear of every other label" {
  tab = open_with(tall_budget())
  for fork in 0..8 {
    pool = "Fund {fork} {if fork % 2 == 0 { "shortfall" } else { "lagoon" }}"
    expect tab.texts(site(pool, ".name")) == ["Fund {fork}"]
  }

  marks = tab.bounding_boxes(css("[data-site] :is(text, .pool)"))
  for name in tab.bounding_boxes(css(":is(.lagoon, .shortfall) .name")) {
    expect marks.count(mark => mark.overlaps(name)) == 1
  }
}

test "a tall map spreads across its frame, as the window changes and in a preview" {
  set_time_limit(120s)
  tab = open_with(tall_budget())
  for (width, height, key) in [(1440, 900, "escape"), (1920, 900, "escape"), (1920, 900, "up")] {
    tab.resize(width, height)
    tab.press_in("Bank → Fund 1", key)
    (frame, places) = (tab.bounding_box(css(".map")), tab.bounding_boxes(css("[data-site]")))
    left = places.map(it => it.x).min() else panic("the map is empty")
    right = places.map(it => it.x + it.width).max() else panic("the map is empty")
    expect right - left > 0.8 * frame.width
    expect frame.x < left and right < frame.x + frame.width
    buttons = ["Zoom in", "Zoom out", "Show all"].map(label => tab.bounding_box(label))
    expect not places.any(place => buttons.any(button => button.overlaps(place)))
    expect_all_inside(tab)
  }
}

test "a long name on a lagoon or a shortfall is inside the picture" {
  name = "W".repeat(30)
  expect_all_inside(open_with("Pay -> {name}: 9\n{name} -> Rent: {each(1, 900)}"))
}

test "the amount after a name in capitals isn't cut off" {
  tab = open_with("Pay -> HOMEOWNERS WARRANTY: 1,234")
  picture = tab.bounding_box(css("#delta"))
  amount = tab.bounding_box(site("HOMEOWNERS WARRANTY", ".amount"))
  expect amount.x + amount.width <= picture.x + picture.width
}

test "every label fits the picture, whatever its letters, its sum and its dyes" {
  tab = open_page()
  for letters in ["W", "m", "HOME ", "Rainy day ", "0", "il", "@%", "Жш", "é"] {
    name = letters.repeat(30)
    tab.type("Budget lines", "")
    tab.paste("Budget lines", "{name}a -> {name}b: 999,999,999.99")
    expect_all_inside(tab)
  }

  incomes = ["A", "B", "C", "D", "E", "F", "G"]
  tab.type("Budget lines", "")
  tab.paste("Budget lines", incomes.map(name => "{name} -> Z 9").join("\n"))
  for name in incomes {
    tab.click("Dye {name}")
    expect_all_inside(tab)
  }
}

test "a month's labels fit the room that's kept for the year's" {
  name = "W".repeat(30)
  tab = open_with("Pay -> {name}: {each("0.01", "1", "999,999,999.99")}")
  for step in ["Dye Pay", "Month"] { tab.click(step) }
  expect_all_inside(tab)
}
