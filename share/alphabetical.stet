// The alphabetical order in which people speak, and in which people and clubs who tie are listed.
import unicode
import extra/text_order

// A table on the page sorts by itself, and ignores case and accents, but not extra spaces.
pub fn single_spaced(name: Str) -> Text { unicode.words(name).join(" ") }

// The name as it reads, without extra spaces or characters that can't be seen.
pub fn tidy(name: Str) -> Text {
  var seen = ""
  for char in name.chars {
    if not unicode.is_default_ignorable(char) { seen.push_char(char) }
  }

  single_spaced(seen)
}

// Sort by this. It also ignores case and accents, and has Kid 9 before Kid 10.
pub fn key(name: Str) -> Text { text_order.sort_key(tidy(name)) }

// Namesakes go by their accounts' ids, so that they're in the same order in every list.
pub fn person_key(name: Str, id: Str) -> (Text, Text) { (key(name), id) }
