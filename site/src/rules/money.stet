// Sums of money, which are whole cents everywhere, and how they're read and written.

// A billion dollars a year is far past any household, and keeps every total well inside an Int.
pub const max_cents = 100_000_000_000

// What one line of a budget can carry in a year.
pub type Cents = Int where 0 <= it <= max_cents

// Reads "1200", "$1,200" or "1,200.5". Commas have to mark thousands, so that "12,50" is refused
// and not taken for $1,250.
pub fn parse(text: Str) -> Int? {
  (whole, fraction) = (text.strip_prefix("$") else text).cut('.')
  decimals = fraction else ""
  if decimals.size > 2 or not has_sound_commas(whole) { return none }
  if whole.is_empty() and decimals.is_empty() { return none }
  "{whole.replace(",", "")}{decimals.pad_end(2, fill: '0')}".parse_digits(10)
}

fn has_sound_commas(whole: Str) -> Bool {
  (first, some(rest)) = whole.cut(',') else return true
  1 <= first.size <= 3 and rest.split(',').all(group => group.size == 3)
}

// As in "1,200" or "1,200.50".
pub fn digits(cents: Int) -> Text {
  whole = (cents.abs() / 100).with_commas()
  if cents % 100 == 0 { whole } else { "{whole}.{(cents.abs() % 100).zero_pad(2)}" }
}

// As in "$1,200" or "−$1,200.50". Cents are left out only when there are none.
pub fn dollars(cents: Int) -> Text {
  if cents < 0 { "−${digits(cents)}" } else { "${digits(cents)}" }
}

// As in "+$40" or "−$40".
pub fn signed(cents: Int) -> Text {
  if cents > 0 { "+{dollars(cents)}" } else { dollars(cents) }
}

// A rounded percentage, which says 0% only of nothing and 100% only of everything.
pub fn percent(part: Int, whole: Int) -> Text {
  if part == 0 { return "0%" }
  if part == whole { return "100%" }
  match (part * 200 + whole) / (whole * 2) {
    0 => "<1%"
    100 => ">99%"
    rounded => "{rounded}%"
  }
}
