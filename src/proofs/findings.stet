// Why a finding's line still has the printable parts of its message.
part of findings

import unicode { utf8_of_chars, utf8_round_trips_text }

// `safe` has the same characters as `text`, wherever those are printable ASCII.
spec fn keeps_printable(text: [u8], safe: [u8]) -> Bool {
  utf8_chars(safe).size == utf8_chars(text).size and every at, char in utf8_chars(text) {
    if ' ' <= char <= '~' { utf8_chars(safe)[at] == char }
  }
}

proof fn printable_pieces_survive(text: Text, safe: Text) {
  require safe.chars.remaining().size == text.chars.remaining().size
  require every at, char in text.chars.remaining() {
    char.is_unsafe_to_print() or safe.chars.remaining()[at] == char
  }

  claim every piece: Text {
    if is_printable(piece) and text.contains(piece) { safe.contains(piece) }
  } by {
    piece_survives(text, safe, piece)
  }

  // The claims behind display.safe speak of Chars, and the lemmas on UTF-8 of code points.
  chars_are_code_points(text)
  chars_are_code_points(safe)
}

proof fn chars_are_code_points(text: Str) {
  decreases text.size
  claim text.chars.remaining().map(char => Int(char)) == utf8_chars(text)

  if text.size > 0 { chars_are_code_points(text[utf8_width(text[0])..]) }
}

proof fn piece_survives(text: [u8], safe: [u8], piece: [u8]) {
  require is_utf8(text), is_utf8(safe), keeps_printable(text, safe)
  require is_printable(piece), text.contains(piece)
  claim safe.contains(piece)

  // An ASCII piece starts and ends between characters, so it's a run of the text's characters.
  found = range_list(0, text.size + 1).first_where(at => appears_at(text, piece, at))
  if piece.size > 0 and found is some(at) {
    (before, after) = (text[..at], text[at + piece.size..])
    prove text == before + (piece + after)
    printable_chars(piece)

    chars = utf8_chars(safe)
    start = utf8_chars(before).size
    end = start + utf8_chars(piece).size

    // `safe` has the same run in the same place, and encoding that gives the piece back.
    prove chars[start..end] == utf8_chars(piece)
    encoding_joins(chars[..start] + utf8_chars(piece), chars[end..])
    utf8_round_trips_text(safe)
  }
}

proof fn printable_chars(text: [u8]) {
  require is_printable(text)
  claim every char in utf8_chars(text) { ' ' <= char <= '~' }
}

proof fn encoding_joins(left: [Int], right: [Int]) {
  claim utf8_of_chars(left + right) == utf8_of_chars(left) + utf8_of_chars(right)
}
