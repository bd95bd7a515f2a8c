// The code that lets someone enter a contest. It's read off a board and typed on a phone, so it
// leaves out the letters and digits that look alike.
const alphabet = "ABCDEFGHJKMNPQRSTUVWXYZ23456789"
const length = 8

pub fn random() -> Text {
  var code = ""
  for _ in 0..length { code.push(alphabet[Random.below(alphabet.size)]) }
  code
}

// Returns what was typed, in the form that a code is saved in.
pub fn from_typed(typed: Str) -> Text {
  typed.trim().upper_ascii().replace("-", "").replace(" ", "")
}

pub fn with_hyphen(code: Str) -> Text { "{code[..length / 2]}-{code[length / 2..]}" }

expect from_typed(" k7qm-2x9d ") == "K7QM2X9D"
expect from_typed("K7QM 2X9D") == "K7QM2X9D"
expect with_hyphen("K7QM2X9D") == "K7QM-2X9D"
