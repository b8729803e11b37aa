// How kinds, size-types, numbers and ports are read, so that two spellings of one compare equal.
import unicode

part proofs/codes

// The two kinds that have rules of their own. Any other, such as CH for a chassis, is only shown.
pub const container_kind = "CN"
pub const breakbulk_kind = "BB"

// Reads a kind, a size-type or a number. It drops plain spaces, and makes capitals of just a to z,
// so ö stays as it is. A port is read by `as_port_code`.
pub fn as_code(written: Str) -> Text {
  claim result.bytes == code_for(written)

  proof spaces_are_dropped(written)
  written.replace(" ", "").upper_ascii()
}

// Reads a port. Like `as_code` it drops plain spaces, but it makes a capital of every letter, so ö
// becomes Ö and ß becomes SS.
pub fn as_port_code(written: Str) -> Text { unicode.upper(written.replace(" ", "")) }

// Equipment with a blank kind is a container.
pub fn as_kind(written: Str) -> Text {
  claim result.bytes == kind_for(written)

  if written.is_blank() { container_kind } else { as_code(written) }
}

// These two are what the claims hold the code to, so they use none of it.
pub spec fn code_for(written: [u8]) -> [u8] {
  written.filter(byte => byte != ' ').map(byte => byte.upper_ascii())
}

pub spec fn kind_for(written: Str) -> [u8] {
  if written.is_blank() { "CN".bytes } else { code_for(written) }
}
