// Teammates each type their club's name on their own phone, so this says which names are one club.
import unicode
import ../share/alphabetical

// Names have the same key if they differ only in case, in the kind or number of spaces between
// words, in the kind of apostrophe, or in characters that can't be seen. It's empty for no club.
pub fn key(name: Str) -> Text {
  var plain = ""
  for char in alphabetical.tidy(name).chars {
    plain.push_char(if char is '‘' | '’' | '\u{2bc}' { '\'' } else { char })
  }

  unicode.name_key(plain)
}

// A club has the same position in a list, whichever member's spelling is shown.
pub fn sort_key(name: Str) -> (Text, Text) { (alphabetical.key(key(name)), key(name)) }
