// Where a place's name starts and ends, and when two names are one place.
import unicode

// Leaves out what only sets a name off from the rest of its line, as in "- Pay ---> Bank, 500".
pub fn bare(text: Str) -> Str { unicode.trim_where(text, is_separator) }

pub fn is_blank(text: Str) -> Bool {
  text.chars.all(char => is_separator(char) or is_unseen(char))
}

// Two names with the same key are one place.
pub fn key(name: Str) -> Text {
  var seen = ""
  for char in name.chars {
    if not is_unseen(char) { seen.push_char(as_on_keyboard(char)) }
  }

  unicode.name_key(single_spaced(bare(seen)))
}

// Pasted text can have tabs and no-break spaces, which look just like spaces.
pub fn single_spaced(text: Str) -> Text { unicode.words(text).join(" ") }

fn is_separator(char: Char) -> Bool {
  char.is_space() or as_on_keyboard(char) is ',' | ';' | ':' | '=' | '-' | '>' | '|' | '*' | '•'
}

// Those past U+FFFF include the tags that tell England's flag from Scotland's.
fn is_unseen(char: Char) -> Bool { unicode.is_default_ignorable(char) and char <= '\u{ffff}' }

fn as_on_keyboard(char: Char) -> Char {
  match char {
    '‘' | '’' | 'ʼ' => '\''
    '“' | '”' => '"'
    '‐'..='—' | '−' => '-'
    else => char
  }
}
