// How much room the map's labels take, at a generous guess from the sizes in landmarks.css.
import unicode

import ../rules/money { dollars }

pub const max_name_width = 240.0

// One dye's share, as in "● >99%", when there are several.
pub const share_width = 76.0

pub fn name_width(name: Str) -> F64 {
  var width = 0.0
  for letter in unicode.graphemes(name) { width += letter_width(letter) }
  width
}

fn letter_width(letter: Str) -> F64 {
  if " '.,fijlt".contains(letter) { return 7.5 }
  if "MW@%…".contains(letter) or unicode.display_width(letter) > 1 { return 22.0 }
  width = if "mw&".contains(letter) or letter.chars.any(unicode.is_upper) { 17.0 } else { 11.5 }
  if letter.size == 1 { width } else { width * 1.4 }
}

// This always allows for cents, so that the map holds still as they come and go in a preview.
pub fn amount_width(cents: Int) -> F64 { 10.0 * F64(dollars(cents / 100 * 100 + 99).size) }

pub fn shortened(name: Str) -> Text {
  if name_width(name) <= max_name_width { return name }
  var start = ""
  for letter in unicode.graphemes(name) {
    if name_width("{start}{letter}…") > max_name_width { break }
    start.add(letter)
  }

  "{start.trim()}…"
}
