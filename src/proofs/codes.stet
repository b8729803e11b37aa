// What `replace` does to a code's spaces.
part of codes

proof fn spaces_are_dropped(text: [u8]) {
  decreases text.size
  claim text.replace(" ", "") == text.filter(byte => byte != ' ')

  if text.find_bytes(" ") is some(at) {
    spaces_are_dropped(text[at + 1..])
    prove text[..at].filter(byte => byte != ' ') == text[..at]
  }
}
