// Which part of a line is its amount, and what that comes to.
import unicode

import ./line { Mistake, Period, Words }
import ./money { Cents }
import ./names { single_spaced }

// Separates the name after the arrow from the amount, once any period and "fixed" have been taken
// off. The amount is all that follows the last colon, or else the last word. The line is refused if
// some other part of it could be what was meant, and each such case is here, with an example.
pub fn cut_amount(text: Str) -> (Str, Str) {
  if text.cut_last(':') is (name, some(amount)) {
    for after_colon in name.split(':').list()[1..] {
      // "Rent: 900, Food: 200"
      if is_number(first_word(after_colon)) { fail Mistake.unclear_amount }

      // "Rent: as needed, Food: 200", but not "Food: the rest: 50", where the words are a name's.
      if after_colon.replace(";", ",").cut(',') is (phrase, some(_)) {
        if words_in(phrase) is not none { fail Mistake.unclear_amount }
      }
    }

    // "Rent 900 #2026: 450", whose colon may be in a note, but not "529 plan #2: 450".
    if name.cut_last('#') is (before, some(_)) {
      if later_words(before).any(is_number) { fail Mistake.unclear_amount }
    }

    return (name, amount.trim())
  }

  // "Card as needed"
  if Words.all.any(words => text.lower_ascii().ends_with(" {words.text}")) { fail Mistake.no_colon }
  (name, some(amount)) = text.cut_last(' ') else return (text[..0], text)
  if is_number(amount) {
    // "Rent 4k until 2028" and "Rent monthly 900"
    if name.chars.any(unicode.is_digit) or mentions_period(name) { fail Mistake.no_colon }
  } else {
    // "Rent 900 until June", but not "529 plan", which just has no amount.
    if later_words(name).any(is_number) { fail Mistake.no_colon }
  }

  (name.strip_suffix(" $") else name, amount)
}

// "$900" and "(850)" are numbers, but "401k" and "#2" aren't.
fn is_number(word: Str) -> Bool {
  start = word.cut('#').0
  start.bytes.any(byte => byte.is_digit()) and not start.chars.any(unicode.is_letter)
}

fn first_word(text: Str) -> Str {
  unicode.split_prefix_where(unicode.trim(text), char => not ends_word(char)).0
}

fn later_words(text: Str) -> List<Str> { unicode.split_where(text, ends_word)[1..] }

fn ends_word(char: Char) -> Bool { char.is_space() or char is ',' | ';' | ':' | '/' }

fn mentions_period(name: Str) -> Bool {
  words = spaced_out(name)
  period_words.any(period => words.contains(period))
}

const period_words = Period.all.flat_map(period => period.spellings.map(it => spaced_out(it)))

// Puts a space round each word and each mark, as in " rent / mo ", so that only whole ones match.
fn spaced_out(text: Str) -> Text {
  var spaced = ""
  for char in names.key(text).chars {
    if unicode.is_letter(char) { spaced.push_char(char) } else { spaced.add(" {char} ") }
  }

  " {single_spaced(spaced)} "
}

pub fn words_in(amount: Str) -> Words? {
  Words.all.first_where(words => single_spaced(amount).equals_no_case_ascii(words.text))
}

// The text may go on into a note.
pub fn starts_with_amount(text: Str) -> Bool {
  is_number(first_word(text)) or words_in(text.cut('#').0) is not none
}

pub fn yearly_cents(amount: Str, period: Period) -> Cents {
  if ["-", "−", "$-"].any(sign => amount.starts_with(sign)) { fail Mistake.negative }
  if is_number(first_word(amount)) and amount.chars.any(unicode.is_letter) {
    fail Mistake.unknown_period
  }

  typed = money.parse(amount) else fail Mistake.no_amount
  yearly = typed.checked_mul(period.times_a_year) else fail Mistake.too_large
  Cents.of(yearly) else fail Mistake.too_large
}
