import unicode

import ./helpers { Sketch, card_and_savings, write }
import ./line { Mistake, Period }

test "a line with a mistake is reported, and the others are kept" {
  budget = read("# Ours\nPay -> Bank 10\n\nBank -> Rent\nBank -> Food 4")
  expect budget.flows.map(flow => (flow.line, flow.cents)) == [(2, 1000), (5, 400)]
  expect budget.problems == [Problem { line: 4, mistake: :no_amount }]
}

test "names that differ in case or in their apostrophe are one place" {
  budget = read("Pay -> Zoé's fund 10\nZOÉ’S FUND -> Books 4")
  expect budget.flows[1].from == "Zoé's fund"
}

fn is_one_place(a: Str, b: Str) -> Bool {
  flows = read("Pay -> {a}: 10\n{b} -> Books: 4").flows
  flows[0].to == flows[1].from
}

test "no character that can't be seen makes a second place, or a place by itself" {
  for code in 0..0x10000 {
    char = Char.of(code) else continue
    if not unicode.is_default_ignorable(char) { continue }
    for name in ["%Our bank", "Our% bank", "Our % bank", "Our bank%", "Our bank %"] {
      expect (code, is_one_place("Our bank", name.replace("%", "{char}"))) == (code, true)
    }

    expect read("Pay -> {char}: 5").problems == [Problem { line: 1, mistake: :no_name }]
  }
}

test "names that only a typesetter could tell apart are one place" {
  marks = each("'‘’ʼ", "\"“”", "-‐‑‒–—−")
  for a in marks.chars {
    for b in marks.chars { expect is_one_place("Al{a}s jar", "Al{b}s jar") }
  }
}

test "names that anyone can tell apart are two places" {
  (a, b) = each(("Cash $", "Cash €"), ("Disney", "Disney+"), ("Pet 🐶", "Pet 🐱"), ("1-2", "12"))
  expect not is_one_place(a, b)
}

test "whatever sets a name off from the rest of its line is no part of it" {
  form = each("%Pay -> Bank 5", "Pay%-> Bank: 5", "Pay ->%Bank: 5", "Pay -> Bank% 5")
  marks = ["", " ", ",", ";", ":", "=", "-", "–", "—", "|", "*", "•", "\u{200b}"]
  for first in marks {
    for second in marks {
      text = "Pay -> Bank 1\n{form.replace("%", first + second)}"
      if first == ":" and form.ends_with("% 5") { continue }  // What follows is then the amount.
      expect (text, read(text)) == (text, read("Pay -> Bank 1\nPay -> Bank 5"))
    }
  }
}

test "the first line past the limit says that the rest are left out" {
  expect read("A -> B 1\n".repeat(200)).problems.is_empty()
  budget = read("A -> B 1\n".repeat(205))
  expect budget.flows.size == 200
  expect budget.problems == [Problem { line: 201, mistake: :too_many }]
}

expect read("") == Budget {}

table payments(period: Period) -> Int {
  :week       => 52
  :two_weeks  => 26
  :half_month => 24
  :month      => 12
  :quarter    => 4
  :year       => 1
}

test "each line is read as the flow that it was written from" (sketches: [Sketch; 6]) {
  expected = List.filled_by(sketches.size, i => {
    Sketch { from, to, amount, period, is_fixed } = sketches[i]
    cents = amount * payments(period)
    Flow { from: "P{from}", to: "P{to}", cents, period, is_fixed, line: i + 1 }
  })

  expect read(write(sketches)) == Budget { flows: expected }
}

test "a line in words that can't stand is left out, and the others stay as they were" {
  (added, mistake) = each(
    ("Pay -> Card: as needed", Mistake.second_need),
    ("Bank -> Gifts: the rest", Mistake.second_rest),
    ("Card -> Gifts: the rest", Mistake.rest_at_need),
    ("Savings -> CARD: the rest", Mistake.rest_at_need),
    ("Pay -> Gifts: the rest", Mistake.rest_of_nothing),
    ("Savings -> Gifts: the rest a month", Mistake.worded_period),
    ("Pay -> Savings: as needed, fixed", Mistake.worded_fixed),
  )
  budget = read("{card_and_savings}\n{added}")
  expect budget.flows == read(card_and_savings).flows
  expect budget.problems == [Problem { line: 10, mistake }]
}

expect Set.of(Mistake.all.map(mistake => mistake.advice)).size == Mistake.all.size

fn mistakes(lines: [Str]) -> Text {
  read(lines.join("\n")).problems.map(it => "{it.line} {it.mistake.name}").join(", ")
}

test "the rest yields to a later line that's as needed, and then doesn't count as the first" {
  lines = [
    "Pay -> Bank: 9",
    "Bank -> Card: the rest",
    "Bank -> Jar: the rest",
    "Pay -> Card: as needed",
  ]
  expect mistakes(lines) == "2 rest_at_need"
}

test "a place whose only line in is left out has no rest either, and mistakes are listed in order" {
  lines = ["C -> D: the rest", "oops", "B -> C: the rest", "A -> B: the rest", "A -> B: lots"]
  expect mistakes(lines)
    == "1 rest_of_nothing, 2 no_arrow, 3 rest_of_nothing, 4 rest_of_nothing, 5 no_amount"
}

test "lines in words count toward the limit, unless they're left out" {
  full = "A -> C: as needed\nB -> C: as needed\n" + "A -> B 1\n".repeat(199)
  expect read(full).flows.size == 200 and mistakes([full]) == "2 second_need"
  expect mistakes([full, "A -> D: as needed", "oops"]) == "2 second_need, 203 too_many"
}

test "a line past the limit neither feeds nor clashes with one before it" {
  filler = "A -> B 1\n".repeat(200)
  expect mistakes(["X -> Y: the rest", "{filler}A -> X: 5"]) == "1 rest_of_nothing, 201 too_many"
  expect mistakes(["B -> Y: the rest", "{filler}A -> Y: as needed"]) == "201 too_many"
}
