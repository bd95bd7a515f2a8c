import unicode

fn chars_with(property: Str) -> List<Char> {
  ranges = unicode.property_ranges(property) else panic("Unicode has that property")
  var chars = List<Char>()
  for at in 0..ranges.size by 2 {
    for code in ranges[at]..=ranges[at + 1] {
      chars.push(Char.of(u32(code)) else panic("it's a character"))
    }
  }

  chars
}

test "no space, dash or unseen character matters, anywhere in a code" {
  property = each("White_Space", "Dash", "Default_Ignorable_Code_Point", "Control", "Format")
  for char in chars_with(property) {
    expect from_typed("{char}K7{char}QM{char}{char}2X9D{char}") == "K7QM2X9D"
  }
}

test "anything else that's typed does matter" {
  for code in '!'..='~' {
    char = Char(code)
    expect (from_typed("K7QM{char}2X9D") == "K7QM2X9D") == (char == '-')
  }

  expect from_typed("K7QM-2X9DÉ") != "K7QM2X9D"
}
