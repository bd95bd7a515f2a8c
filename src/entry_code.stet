// The code that lets someone enter a contest.
import unicode

// It's read off a board and typed on a phone, so it leaves out letters and digits that look alike.
const alphabet = "ABCDEFGHJKMNPQRSTUVWXYZ23456789"
const length = 8

pub fn random() -> Text {
  var code = ""
  for _ in 0..length { code.push(alphabet[Random.below(alphabet.size)]) }
  code
}

// These are dashes or look like them, though Unicode files them as symbols or other punctuation.
const other_dashes = "\u{2d7}\u{2043}\u{2053}\u{207b}\u{208b}\u{2212}"

// A code that's copied from a mail may have any kind of space or dash, and characters that can't be
// seen.
fn is_ignored(char: Char) -> Bool {
  char.is_space()
    or unicode.is_default_ignorable(char)
    or unicode.category(char) is :dash_punctuation | :control | :format
    or other_dashes.contains("{char}")
}

// Returns what was typed, in the form that a code is saved in.
pub fn from_typed(typed: Str) -> Text {
  var code = ""
  for char in typed.chars {
    if not is_ignored(char) { code.push_char(char.upper_ascii()) }
  }

  code
}

pub fn with_hyphen(code: Str) -> Text { "{code[..length / 2]}-{code[length / 2..]}" }

expect from_typed(" k7qm-2x9d ") == "K7QM2X9D"
expect from_typed("K7QM 2X9D") == "K7QM2X9D"
expect with_hyphen("K7QM2X9D") == "K7QM-2X9D"
