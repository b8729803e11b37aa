import unicode

test "a direction mark is replaced, or else left out as it is in the list" {
  expect safe("A\u{200E}\u{1B}ö ") == "A\u{FFFD}\u{FFFD}ö "
  expect safe_as_listed("A\u{200E}\u{1B}ö ") == "A\u{FFFD}ö "
}

fn is_shown_as_in_a_table(text: Text) -> Bool {
  safe_as_listed(text) + "\n" == unicode.format_table([[text]], [])
}

test "any text is shown just as the list's table shows it" (text: Text) {
  expect is_shown_as_in_a_table(text)
}

// Every control character and direction mark is below U+2100.
test "each character that could be unsafe is shown just as the list's table shows it" {
  for code in 0..0x2100 {
    expect Char.of(u32(code)) is some(char) and is_shown_as_in_a_table("A{char}")
  }
}

test "blank text is shown as a dash" {
  expect or_dash(each("", " ", "\t", "\u{A0}")) == "-"
  expect or_dash(" a ") == " a "
}
