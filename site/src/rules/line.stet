// One line of a budget, such as "Joint account -> Rent: 1,800 a month, fixed  # until June".
import unicode

import ./money { Cents }
import ./names

// The first spelling is the one that the page writes. They're tried from the top, so "twice a
// month" has to come before "a month".
pub table Period | times_a_year: Int | spellings: List<Text> {
  two_weeks      | 26                | ["every two weeks", "every 2 weeks", "biweekly", "bi-weekly", "fortnightly"]
  week           | 52                | ["a week", "per week", "/week", "/wk", "weekly"]
  half_month     | 24                | ["twice a month", "semimonthly", "semi-monthly"]
  month          | 12                | ["a month", "per month", "/month", "/mo", "monthly"]
  quarter        | 4                 | ["a quarter", "per quarter", "/quarter", "quarterly"]
  year           | 1                 | ["a year", "per year", "/year", "/yr", "yearly", "annually"]
}

// The amounts that a line can work out for itself.
pub table Words | text: Str {
  as_needed     | "as needed"
  the_rest      | "the rest"
}

// `cents` is for the whole year, whatever period it was typed in. For a line in words, it's 0 until
// it has been worked out. A fixed flow, such as rent, is never trimmed to pay for another. Lines
// count from 1.
pub data Flow {
  from: Text,
  to: Text,
  cents: Cents,
  period: Period = :year,
  is_fixed: Bool = false,
  words: Words? = none,
  line: Size = 1,
}

pub table Mistake | advice: Str {
  no_arrow        | "Put one arrow between two places, as in “Pay -> Rent: 900 a month”."
  many_arrows     | "A line has just one arrow. Give each step a line of its own."
  no_name         | "Name a place on each side of the arrow."
  no_amount       | "End with an amount, such as 1,200 or 45.50 a month."
  negative        | "An amount can't be negative. Turn the arrow round instead."
  unclear_amount  | "Which is the amount? Put one colon before it, and a # before any note."
  no_colon        | "Put a colon before the amount and any period after it, as in “Rent: 900 a month”."
  unknown_period  | "After the amount, put a week, every two weeks, twice a month, a month, a quarter or a year. Put a # before any note."
  too_large       | "That's over a billion dollars a year, which is more than a line can carry."
  worded_period   | "“as needed” and “the rest” are worked out for the whole year, so take the period off."
  worded_fixed    | "“as needed” and “the rest” follow the other lines, so they can't be fixed. Mark the bills themselves."
  second_need     | "An earlier line already feeds this place “as needed”. Give one of the two a sum."
  second_rest     | "An earlier line already takes “the rest” from this place. Give one of the two a sum."
  rest_at_need    | "“the rest” can't enter or leave a place that's fed “as needed”. Give one of the two a sum."
  rest_of_nothing | "No line on the map enters this place, so it has no rest. Add one, or give this line a sum."
  too_many        | "The delta is full, so this line and those after it are left out."
}

// Separates a line from its comment. A # starts one, unless it's part of a name such as "Card #2".
// The names are over once a colon has led to an amount.
pub fn cut_comment(line: Str) -> (Str, Str) {
  arrow = line.find_bytes("->") else line.find_bytes("→") else line.size
  var is_past_names = false
  for at, byte in line.bytes {
    if byte == ':' and at > arrow and starts_with_amount(line[at + 1..]) { is_past_names = true }
    if byte != '#' { continue }
    is_number_sign = line.bytes.get(at + 1) is some('0'..='9') and not names.is_blank(line[..at])
    if is_past_names or not is_number_sign { return (line[..at], line[at..]) }
  }

  (line, line[line.size..])
}

// Gives none for a line that's blank, or only a comment.
pub fn read(text: Str, line: Size = 1) -> Flow? {
  content = single_spaced(cut_comment(text).0).replace("→", "->").replace("-->", "->")
  if content.is_empty() { return none }
  (origin, some(rest)) = content.cut_text("->") else fail Mistake.no_arrow
  if rest.contains("->") or origin.ends_with("<") { fail Mistake.many_arrows }

  unfixed = without_ending(rest.trim(), "fixed")
  (unperiodic, period) = cut_period(unfixed else rest.trim())
  (destination, amount) = cut_amount(unperiodic)
  words = words_in(amount.cut(',').0)
  if words is not none and period is not none { fail Mistake.worded_period }
  if words is not none and unfixed is not none { fail Mistake.worded_fixed }
  cents = if words_in(amount) is none { yearly_cents(amount, period else :year) } else { 0 }
  (from, to) = (names.bare(origin), names.bare(destination))
  if names.is_blank(from) or names.is_blank(to) { fail Mistake.no_name }
  Flow { from, to, cents, period: period else :year, is_fixed: unfixed is not none, words, line }
}

fn words_in(amount: Str) -> Words? {
  Words.all.first_where(words => single_spaced(amount).equals_no_case_ascii(words.text))
}

// What comes before a closing phrase, if the text ends with it as words of their own.
fn without_ending(text: Str, ending: Str) -> Text? {
  if not text.lower_ascii().ends_with(ending) { return none }
  before = text[..text.size - ending.size]
  if before.lower_ascii().bytes.last() is some('a'..='z') { return none }
  (before.trim().strip_suffix(",") else before).trim()
}

fn cut_period(text: Str) -> (Text, Period?) {
  for period in Period.all {
    for spelling in period.spellings {
      if without_ending(text, spelling) is some(before) { return (before, period) }
    }
  }

  (text, none)
}

// The amount is all that follows a colon, or else the last word. A line is refused if an earlier
// number could be what was meant, as in "Rent 900 until 2028" or "Rent: 900, Food: 200".
fn cut_amount(text: Str) -> (Str, Str) {
  if text.cut_last(':') is (name, some(amount)) {
    has_earlier_amount = name.split(':').list()[1..].any(is_earlier_amount)
    may_be_in_note = name.cut_last('#') is (before, some(_)) and has_later_number(before)
    if has_earlier_amount or may_be_in_note { fail Mistake.unclear_amount }
    return (name, amount.trim())
  }

  if Words.all.any(words => text.lower_ascii().ends_with(" {words.text}")) { fail Mistake.no_colon }
  (name, some(amount)) = text.cut_last(' ') else return (text[..0], text)
  has_amount = is_number(amount) or has_later_number(name)
  if has_amount and needs_colon(name) { fail Mistake.no_colon }
  (name.strip_suffix(" $") else name, amount)
}

// Words that run right up to the next colon are part of a name, as in "Food: the rest: 50".
fn is_earlier_amount(text: Str) -> Bool {
  starts_with_number(text)
    or (text.replace(";", ",").cut(',') is (first, some(_)) and words_in(first) is not none)
}

// Part of such a name could be meant for its amount, as in "Rent 4k until" or "Rent monthly".
fn needs_colon(name: Str) -> Bool {
  words = spaced_out(name)
  name.chars.any(unicode.is_digit) or period_words.any(period => words.contains(period))
}

const period_words = Period.all.flat_map(period => period.spellings.map(it => spaced_out(it)))

// Puts a space round each word and each mark, as in " rent / mo ", so that only whole ones match.
fn spaced_out(text: Str) -> Text {
  var spaced = ""
  for char in names.key(text).chars {
    if unicode.is_letter(char) { spaced.push_char(char) } else { spaced.add(" {char} ") }
  }

  " {single_spaced(spaced)} "
}

// The first word can only be a name, as in "529 plan".
fn has_later_number(name: Str) -> Bool { unicode.split_where(name, ends_word)[1..].any(is_number) }

fn starts_with_amount(text: Str) -> Bool {
  starts_with_number(text) or words_in(text.cut('#').0) is not none
}

fn starts_with_number(text: Str) -> Bool {
  is_number(unicode.split_prefix_where(unicode.trim(text), char => not ends_word(char)).0)
}

fn ends_word(char: Char) -> Bool { char.is_space() or char is ',' | ';' | ':' | '/' }

// "$900" and "(850)" are numbers, but "401k" and "#2" aren't.
fn is_number(word: Str) -> Bool {
  start = word.cut('#').0
  start.bytes.any(byte => byte.is_digit()) and not start.chars.any(unicode.is_letter)
}

fn yearly_cents(amount: Str, period: Period) -> Cents {
  if ["-", "−", "$-"].any(sign => amount.starts_with(sign)) { fail Mistake.negative }
  if starts_with_number(amount) and amount.chars.any(unicode.is_letter) {
    fail Mistake.unknown_period
  }

  typed = money.parse(amount) else fail Mistake.no_amount
  yearly = typed.checked_mul(period.times_a_year) else fail Mistake.too_large
  Cents.of(yearly) else fail Mistake.too_large
}

// Pasted text can have tabs and no-break spaces, which look just like spaces.
fn single_spaced(text: Str) -> Text { unicode.words(text).join(" ") }

// An amount keeps the period that it was typed in, unless that would take a fraction of a cent.
pub fn Flow.exact_period(self) -> Period {
  if @cents % @period.times_a_year == 0 { @period } else { :year }
}

pub fn write(flow: Flow) -> Text {
  period = flow.exact_period()
  amount = "{money.digits(flow.cents / period.times_a_year)} {period.spellings[0]}"
  "{flow.from} -> {flow.to}: {amount}{if flow.is_fixed { ", fixed" } else { "" }}"
}
