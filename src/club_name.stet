// Teammates each type their club's name on their own phone, so this says which names are one club.
import unicode

// Names have the same key if they differ only in case, in the kind or number of spaces between
// words, in the kind of apostrophe, or in characters that can't be seen. It's empty for no club.
pub fn key(name: Str) -> Text {
  var plain = ""
  for char in name.chars {
    if unicode.is_default_ignorable(char) { continue }
    plain.push_char(if char is '‘' | '’' | '\u{2bc}' { '\'' } else { char })
  }

  unicode.name_key(unicode.words(plain).join(" "))
}
