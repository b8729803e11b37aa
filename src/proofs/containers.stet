// What `replace` does to a code's spaces.
part of containers

proof fn spaces_are_dropped(text: [u8]) {
  decreases text.size
  claim text.replace(" ", "") == text.filter(byte => byte != ' ')

  prove every at in 0..text.size { appears_at(text, " ", at) == (text[at] == ' ') }

  if text.find_bytes(" ") is some(at) {
    spaces_are_dropped(text[at + 1..])
    prove text == text[..at] + [' '] + text[at + 1..]
    prove text[..at].filter(byte => byte != ' ') == text[..at]
  }
}
