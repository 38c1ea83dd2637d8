// What the page tests share.
import test_tabs { BrowserTab, css, open_blank_tab }

// Bank takes in $1,000 and leaves $100 unexplained. Fun takes in $200 and is $50 short.
pub const small_budget = """
  Ann -> Tax: 150, fixed
  Ann -> Bank: 600
  Bob -> Bank: 400
  Bank -> Rent: 400, fixed
  Bank -> Food: 25 a month  # mostly beans
  Bank -> Fun: 200
  Fun -> Films: 50
  Fun -> Trips: 200
  """

pub const rent_and_food = "Pay -> Bank: 1,000\nBank -> Rent: 500\nBank -> Food: 500"

// Bank leaves $240 unexplained, Card is $120 short, and Jar is even.
pub const three_forks = """
  Pay -> Bank: 1,200
  Bank -> Card: 600
  Bank -> Jar: 360
  Card -> Shoes: 720
  Jar -> Gum: 360
  """

// Its 39 lines have 25 kinds of spending. Four of its forks have lagoons, and four are short.
pub fn tall_budget() -> Text {
  var lines: List<Text> = []
  for income in 0..6 { lines.push("Income {income} -> Bank: 400") }
  for fork in 0..8 {
    lines.push("Bank -> Fund {fork}: {if fork % 2 == 0 { 200 } else { 400 }}")
  }

  for bill in 0..25 { lines.push("Fund {bill % 8} -> Bill {bill}: 100") }
  lines.join("\n")
}

// Animation is slow to draw without a GPU, so most tests ask for none.
pub fn open_page(is_phone: Bool = false) -> BrowserTab {
  tab = open_blank_tab()
  tab.set_reduced_motion(true)
  if is_phone {
    tab.add_touch_screen()
    tab.resize(390, 800)
  }

  tab.visit("/")
  tab
}

pub fn open_with(text: Str) -> BrowserTab {
  tab = open_page()
  tab.type("Budget lines", "")
  tab.paste("Budget lines", text)
  tab
}

// Typing would scroll a phone's page, so the budget comes from another tab.
pub fn open_on_phone(text: Str) -> BrowserTab {
  open_with(text).close()
  open_page(is_phone: true)
}

pub fn at_desk(tab: BrowserTab) -> BrowserTab {
  tab.resize(1440, 900)
  tab
}

pub fn try_at(tab: BrowserTab, title: Str, amount: Str) {
  tab.press_in(title, "enter")
  tab.type("Amount", amount)
}

pub fn channel(title: Str, part: Str = "") -> Text { css("[data-channel=\"{title}\"] {part}") }
pub fn site(title: Str, part: Str = "") -> Text { css("[data-site=\"{title}\"] {part}") }

pub fn stroke_width(tab: BrowserTab, target: Str) -> F64 {
  tab.attribute(target, "stroke-width")?.to_float() else panic("that has no width")
}

// Measures a stroke against the map's key, as a reader would, and gives its worth in dollars.
pub fn measure(tab: BrowserTab, target: Str) -> F64 {
  caption = tab.texts(css(".key text"))[0]
  key_dollars =
    caption.bytes.filter(byte => byte.is_digit()).utf8_lossy().to_float() else panic("no key")
  dollars = stroke_width(tab, target) / stroke_width(tab, css(".key path")) * key_dollars
  (dollars * 100.0).round() / 100.0
}

// All of a table's cells, row after row.
pub fn cells(tab: BrowserTab, table: Str) -> Text {
  tab.texts(css("{table} td")).filter(text => text != "").join(" | ")
}

pub fn sort_by(tab: BrowserTab, heading: Str) { tab.click(css("th button", text: heading)) }
