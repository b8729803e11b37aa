// How text from a message is shown. It may hold anything, so none reaches a terminal as it is.
import printf { replace_control_chars }

// Replaces each control character and each mark of text direction with U+FFFD.
pub fn safe(text: Str) -> Text { replace_control_chars(text) }

// The list is a table, which differs from `safe` in one way: it leaves out three invisible marks
// of text direction. A restow or a stack finding names a unit in that way too.
pub fn safe_as_listed(text: Str) -> Text {
  var kept = ""
  for char in text.chars {
    if char is not '\u{200E}' | '\u{200F}' | '\u{61C}' { kept.push_char(char) }
  }

  safe(kept)
}

pub fn or_dash(text: Str) -> Text {
  if text.is_blank() { "-" } else { text }
}
