// One line of a budget, such as "Joint account -> Rent: 1,800 a month, fixed  # until June".
import ./amount { cut_amount, starts_with_amount, words_in, yearly_cents }
import ./money { Cents }
import ./names { single_spaced }

// The first spelling is the one that the page writes. They're tried from the top, so "twice a
// month" has to come before "a month".
pub table Period | times_a_year: Int | spellings: List<Text> {
  two_weeks      | 26                | ["every two weeks", "every 2 weeks", "biweekly", "bi-weekly", "fortnightly"]
  week           | 52                | ["a week", "per week", "/week", "/wk", "weekly"]
  half_month     | 24                | ["twice a month", "semimonthly", "semi-monthly"]
  month          | 12                | ["a month", "per month", "/month", "/mo", "monthly"]
  quarter        | 4                 | ["a quarter", "per quarter", "/quarter", "quarterly"]
  year           | 1                 | ["a year", "per year", "/year", "/yr", "yearly", "annually"]
}

// The amounts that a line can work out for itself.
pub table Words | text: Str {
  as_needed     | "as needed"
  the_rest      | "the rest"
}

// `cents` is for the whole year, whatever period it was typed in. For a line in words, it's 0 until
// it has been worked out. A fixed flow, such as rent, is never trimmed to pay for another. Lines
// count from 1.
pub data Flow {
  from: Text,
  to: Text,
  cents: Cents,
  period: Period = :year,
  is_fixed: Bool = false,
  words: Words? = none,
  line: Size = 1,
}

pub table Mistake | advice: Str {
  no_arrow        | "Put one arrow between two places, as in “Pay -> Rent: 900 a month”."
  many_arrows     | "A line has just one arrow. Give each step a line of its own."
  no_name         | "Name a place on each side of the arrow."
  no_amount       | "End with an amount, such as 1,200 or 45.50 a month."
  negative        | "An amount can't be negative. Turn the arrow round instead."
  unclear_amount  | "Which is the amount? Put one colon before it, and a # before any note."
  no_colon        | "Put a colon before the amount and any period after it, as in “Rent: 900 a month”."
  unknown_period  | "After the amount, put a week, every two weeks, twice a month, a month, a quarter or a year. Put a # before any note."
  too_large       | "That's over a billion dollars a year, which is more than a line can carry."
  worded_period   | "“as needed” and “the rest” are worked out for the whole year, so take the period off."
  worded_fixed    | "“as needed” and “the rest” follow the other lines, so they can't be fixed. Mark the bills themselves."
  second_need     | "An earlier line already feeds this place “as needed”. Give one of the two a sum."
  second_rest     | "An earlier line already takes “the rest” from this place. Give one of the two a sum."
  rest_at_need    | "“the rest” can't enter or leave a place that's fed “as needed”. Give one of the two a sum."
  rest_of_nothing | "No line on the map enters this place, so it has no rest. Add one, or give this line a sum."
  too_many        | "The delta is full, so this line and those after it are left out."
}

// Separates a line from its note. A # starts one, unless it's part of a name such as "Card #2".
// The names are over once a colon has led to an amount.
pub fn cut_note(line: Str) -> (Str, Str) {
  arrow = line.find_bytes("->") else line.find_bytes("→") else line.size
  var is_past_names = false
  for at, byte in line.bytes {
    if byte == ':' and at > arrow and starts_with_amount(line[at + 1..]) { is_past_names = true }
    if byte != '#' { continue }
    is_number_sign = line.bytes.get(at + 1) is some('0'..='9') and not names.is_blank(line[..at])
    if is_past_names or not is_number_sign { return (line[..at], line[at..]) }
  }

  (line, line[line.size..])
}

// Gives none for a line that's blank, or only a note.
pub fn read(text: Str, line: Size = 1) -> Flow? {
  content = single_spaced(cut_note(text).0).replace("→", "->").replace("-->", "->")
  if content.is_empty() { return none }
  (origin, some(rest)) = content.cut_text("->") else fail Mistake.no_arrow
  if rest.contains("->") or origin.ends_with("<") { fail Mistake.many_arrows }

  unfixed = without_ending(rest.trim(), "fixed")
  (unperiodic, period) = cut_period(unfixed else rest.trim())
  (destination, amount) = cut_amount(unperiodic)

  // The words may have more after a comma, since "as needed, fixed monthly" has lost only its
  // period by now. That's no amount, but the advice about words is the one that helps.
  if words_in(amount.cut(',').0) is not none {
    if period is not none { fail Mistake.worded_period }
    if unfixed is not none { fail Mistake.worded_fixed }
  }

  words = words_in(amount)
  cents = if words is none { yearly_cents(amount, period else :year) } else { 0 }
  (from, to) = (names.bare(origin), names.bare(destination))
  if names.is_blank(from) or names.is_blank(to) { fail Mistake.no_name }
  Flow { from, to, cents, period: period else :year, is_fixed: unfixed is not none, words, line }
}

// What comes before a closing phrase, if the text ends with it as words of their own.
fn without_ending(text: Str, ending: Str) -> Text? {
  if not text.lower_ascii().ends_with(ending) { return none }
  before = text[..text.size - ending.size]
  if before.lower_ascii().bytes.last() is some('a'..='z') { return none }
  (before.trim().strip_suffix(",") else before).trim()
}

fn cut_period(text: Str) -> (Text, Period?) {
  for period in Period.all {
    for spelling in period.spellings {
      if without_ending(text, spelling) is some(before) { return (before, period) }
    }
  }

  (text, none)
}

// An amount keeps the period that it was typed in, unless that would take a fraction of a cent.
pub fn Flow.exact_period(self) -> Period {
  if @cents % @period.times_a_year == 0 { @period } else { :year }
}

pub fn write(flow: Flow) -> Text {
  period = flow.exact_period()
  amount = "{money.digits(flow.cents / period.times_a_year)} {period.spellings[0]}"
  "{flow.from} -> {flow.to}: {amount}{if flow.is_fixed { ", fixed" } else { "" }}"
}
