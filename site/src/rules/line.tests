expect read("Pay -> Rent: 1,800 a month, fixed  # until June", line: 7)
  == Flow { from: "Pay", to: "Rent", cents: 2_160_000, period: :month, is_fixed: true, line: 7 }

test "a line can be written loosely" {
  text = each(
    "Joint account -> Eating out: 50 a month",
    "  Joint   account→Eating out $50/mo\r",
    "Joint account --> Eating out 50.00 MONTHLY",
    "Joint account->Eating out:50 per month #",
    "Joint account -> Eating out 50 a month #fridays",
  )
  expect read(text)
    == Flow { from: "Joint account", to: "Eating out", cents: 60_000, period: :month }
}

test "every period is turned into a year" {
  (period, dollars) = each(
    ("", 10),
    ("a year", 10),
    ("quarterly", 40),
    ("a month", 120),
    ("every 2 weeks", 260),
    ("biweekly", 260),
    ("bi-weekly", 260),
    ("twice a month", 240),
    ("weekly", 520),
  )
  expect read("A -> B 10 {period}")?.cents == dollars * 100
}

test "a name can hold digits, a # or the words of a period" {
  name = each("401k", "Card #2", "Plan 529", "Monthly pass", "Roof fixed", "Car: fuel", "Café ☕")
  expect read("Pay -> {name}: 5") == Flow { from: "Pay", to: name, cents: 500 }
}

expect read("  ") is none
expect read(" #Pay -> Rent 5") is none

expect read("Pay Rent 5") fails Mistake.no_arrow
expect read("Pay -> Bank -> Rent 5") fails Mistake.many_arrows
expect read("Bank <-> Savings 5") fails Mistake.many_arrows
expect read("-> Rent 5") fails Mistake.no_name
expect read("Pay -> 5") fails Mistake.no_name
expect read("Pay -> Rent") fails Mistake.no_amount
expect read("Pay -> Rent: 1 200") fails Mistake.no_amount
expect read("Pay -> Rent: 5 twice a year") fails Mistake.unknown_period
expect read("Pay -> Rent: 4k a month") fails Mistake.no_amount
expect read("Pay -> Rent 1 200") fails Mistake.no_colon
expect read("Pay -> Rent -5") fails Mistake.negative
expect read("Pay -> Rent 90,000,000 a month") fails Mistake.too_large
expect read("Pay -> Rent 90000000000000000 a week") fails Mistake.too_large

test "no text makes the reader panic" (from: Text, to: Text, ending: Text) {
  _ = read("{from}->{to} 5 {ending}") catch _ { none }
}

test "no spelling of a period is taken for another" {
  for period in Period.all {
    for spelling in period.spellings { expect read("A -> B: 10 {spelling}")?.period == period }
  }
}

test "a tab or a no-break space is read as a space" {
  space = each("\t", "\u{a0}", "\u{202f}")
  expect read("Pay -> Joint{space}account{space}5{space}a{space}month,{space}fixed")
    == Flow { from: "Pay", to: "Joint account", cents: 6000, period: :month, is_fixed: true }
  expect read("Pay -> Rent{space}1 200") fails Mistake.no_colon
  expect read("Pay -> Rent 1{space}200") fails Mistake.no_colon
}

test "a number that comes after the amount isn't taken for it" {
  text = each(
    "Pay -> Rent 500 #1 priority until 2028",
    "Pay -> Rent 900 a month until 2028",
    "Pay -> Rent 900 x 12",
    "Pay -> Rent 1, 200",
  )
  expect read(text) fails Mistake.no_colon
}

test "a second amount after a second colon isn't taken for the first" {
  text = each("Pay -> Rent: 900, Food: 200", "Pay -> Gym: 40 a month, class at 6:30")
  expect read(text) fails Mistake.unclear_amount
}

expect read("Pay -> Rent: 500 a month #2026: 450")?.cents == 600_000

const words_after_an_amount: List<Text> = [
  "", " ", " until ", ", ", ";", "/", " x ", "(", "#", ": ", "12", "$4.50", " a month", " fixed",
]

fn remarks() -> List<Text> {
  pairs = words_after_an_amount.flat_map(a => words_after_an_amount.map(b => a + b))
  pairs.flat_map(pair => words_after_an_amount.map(c => "{pair}{c} 7"))
}

test "whatever follows an amount, the line has that amount or is refused" {
  name = each("Rent", "Card #2", "Roth 401(k)")
  amount = each(": 900", ":$1,900.50/mo", " 900", " 1,900.50 a week, fixed", " $900/mo")
  plain = "Pay -> {name}{amount}"
  meant = if name == "Rent" or amount.has(':') { read(plain) } else { none }
  for remark in remarks() {
    // In "Plan 529 fund: 7", the only colon says that all before it is a name.
    if remark.has(':') and not amount.has(':') { continue }

    // "a month # 7" finishes the amount, and then starts a note.
    finish = remark.cut('#').0.replace(",", "").trim()
    if finish is "a month" | "fixed" | "a month fixed" { continue }
    text = "{plain} {remark}"
    expect (text, read(text) catch _ { meant }) == (text, meant)
  }
}

test "a note never changes what a line says, nor spoils one that has its colon" {
  plain = each("Job #1 → Card #2: 900", "Pay -> Car: fuel:9/wk fixed ", "Job #1 -> Card 900 ")
  for remark in remarks() {
    text = "{plain}#{remark}"
    found = read(text) catch _ {
      if plain.has(':') { none } else { read(plain) }
    }

    expect (text, found) == (text, read(plain))
  }
}

test "a name with digits needs a colon, even if none of its words could be the amount" {
  name = each("Roth 401k", "Roth 401(k)", "529 plan", "Card #2", "Our 2nd car", "School K-12")
  expect read("Pay -> {name} 5") fails Mistake.no_colon
  expect read("Pay -> {name}: 5") == Flow { from: "Pay", to: name, cents: 500 }
}

test "with a colon, a name can hold a number of its own" {
  name = each("Summer 2027 trip", "Travel: Japan 2027", "Savings: 401k", "12 Elm St #4")
  expect read("Pay -> {name}: 5") == Flow { from: "Pay", to: name, cents: 500 }
}

test "a year or an early period isn't taken for part of the amount" {
  text = each("Pay -> Rent 4k until 2028", "Pay -> Rent monthly 900", "Pay -> Roth 401k 500")
  expect read(text) fails Mistake.no_colon
}

expect read("Pay -> Roth 401k: 500")?.cents == 50_000
expect read("Pay -> Monthly pass: 90 a month")?.cents == 108_000
expect read("Job 2 -> Rent 900 a month")?.cents == 1_080_000
expect read("Pay -> Monthly pass") fails Mistake.no_amount
expect read("Pay -> 529 plan") fails Mistake.no_amount

fn amount_read(text: Str) -> Cents? {
  (read(text) catch _ { none })?.cents
}

test "a name that holds a digit or a period is read with a colon, and never without" {
  spellings = Period.all.flat_map(period => period.spellings)
  for piece in ["7", "4k", "2nd", "K-12", "#2", "９"]
      + spellings
      + spellings.map(it => it.upper_ascii()) {
    for form in ["%", "Rent %", "% rent", "Rent % until", "Rent (%)", "Rent,%", "Rent-%"] {
      line = "Pay -> {form.replace("%", piece)}"
      expect (line, amount_read("{line}: 9"), amount_read("{line} 9")) == (line, 900, none)
    }
  }
}

test "no other name needs a colon, whatever comes before the arrow" {
  name = each("Spa weekend", "Santa week", "Sofía week", "Rent/mortgage", "Month end", "Biannually")
  expect amount_read("Monthly job 2 -> {name} 9 a month") == 10_800
}

fn advice_for(text: Str) -> Text {
  _ = read(text) catch mistake { return mistake.advice }
  ""
}

test "whatever unknown words follow a colon and an amount, the advice lists every period" {
  amount = each(" 600", "$1,200.50")
  words = each(
    " twice a year",
    "/day",
    ", daily",
    " every 3 weeks",
    " a month until June",
    " each term, fixed",
    " fixed monthly",
    " (roughly)",
    " в месяц",
  )
  advice = advice_for("Pay -> Car: fuel:{amount}{words}")
  expect Period.all.all(period => advice.contains(period.spellings[0]))
}

test "an amount can be in words, in any capitals and with a note" {
  (typed, words) = each(
    ("as needed", Words.as_needed),
    ("As\u{a0} NEEDED", Words.as_needed),
    ("the rest", Words.the_rest),
    ("The Rest", Words.the_rest),
  )
  for note in ["", "\r", "  # the kiln"] + remarks().map(remark => "#{remark}") {
    text = "Job #1 -> Card #2:{typed}{note}"
    expect (text, read(text)) == (text, Flow { from: "Job #1", to: "Card #2", cents: 0, words })
  }
}

test "an amount in words takes no period, and can't be fixed" {
  line = each("Bank -> Card: as needed", "Bank -> Card: The rest")
  for spelling in Period.all.flat_map(period => period.spellings) {
    for form in [" %", ", %", " %, fixed", ", fixed %"] {
      expect read(line + form.replace("%", spelling)) fails Mistake.worded_period
    }
  }

  for ending in [" fixed", ", fixed", ",FIXED # rent"] {
    expect read(line + ending) fails Mistake.worded_fixed
  }
}

expect read("Bank -> Card as needed") fails Mistake.no_colon
expect read("Bank -> Savings the rest") fails Mistake.no_colon
expect read("Bank -> Savings: the rest of it") fails Mistake.no_amount
expect read("Bank -> Savings: the rest, 200") fails Mistake.no_amount
expect read("Bank -> : the rest") fails Mistake.no_name
expect read("Pay -> Rent: 900, Food: the rest") fails Mistake.unclear_amount
expect read("Pay -> Rent: as needed, Food: 200") fails Mistake.unclear_amount

test "a name can still hold the words of an amount" {
  name = each("The rest", "Pills as needed", "Food: the rest", "Car: the rest stop #2")
  expect read("Pay -> {name}: 5") == Flow { from: "Pay", to: name, cents: 500 }
}

expect read("Pay -> The rest 5") == Flow { from: "Pay", to: "The rest", cents: 500 }
