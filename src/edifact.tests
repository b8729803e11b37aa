// Shows each segment with | between its elements and / between their components, then the findings.
fn shown(input: [u8]) -> List<Text> {
  var findings = Findings {}
  segments = split(input, edit findings)
  segments.map(segment => segment.elements.map(parts => parts.join("/")).join("|"))
    + findings.lines()
}

test "delimiters split segments, elements and components" {
  expect shown("LOC+147+0010182::5'MEA+WT++KGM:9'") == ["LOC|147|0010182//5", "MEA|WT||KGM/9"]
  expect shown("").is_empty()
}

test "the release character makes the next one ordinary" {
  expect shown("FTX+A?+B?:C?'D?E'") == ["FTX|A+B:C'DE"]
  expect shown("FTX+WHY??'EQD+CN'") == ["FTX|WHY?", "EQD|CN"]
  expect shown("FTX+WHY???'EQD+CN'") == ["FTX|WHY?'EQD|CN"]
  expect shown("FTX+L?'UNA ROSSA 1'") == ["FTX|L'UNA ROSSA 1"]
}

test "line breaks, padding and a byte-order mark aren't data" {
  expect shown("\u{FEFF}EQD+C\r\nN'  \n\tFTX+A?\n+ B'\n") == ["EQD|CN", "FTX|A+ B"]
}

test "UNA chooses the delimiters for what follows it" {
  expect shown("UNA>*.! ~FTX*A+?'>B!*C~UNA:+.? 'FTX+*'") == ["FTX|A+?'/B*C", "FTX|*"]
  expect shown("UNA:+.  'FTX+A B?'") == ["FTX|A B?"]
  expect shown("UNA:+.? \nFTX+A\r\nFTX+B\n") == ["FTX|A", "FTX|B"]
}

test "a line break anywhere in UNA is ignored" {
  advice = "UNA>*.! ~"
  at = each(0..=advice.size)
  expect shown("FTX'{advice[..at]}{each("\n", "\r\n", "\n\n")}{advice[at..]}FTX*A>B!~~")
    == ["FTX", "FTX|A/B~"]
}

test "a line break that UNA needs as a delimiter is one" {
  expect shown("UNA:+.? {each("\n", "\r\n", "\n  ")}FTX+A\r\nFTX+B\r\n") == ["FTX|A", "FTX|B"]
  expect shown("UN\nA:+.? \nFTX+A?\nB\n") == ["FTX|A\nB"]
  expect shown("UNA\n+.? 'FTX+A\nB'") == ["FTX|A/B"]
  expect shown("UNA:+.? \nUN\nA:+\n") == ["UN", "A/|"]
}

test "a bad UNA is reported" {
  error = "error: UNA doesn't give four different delimiters, and is ignored"
  expect shown("UNA++.? 'FTX+A:B'") == ["FTX|A/B", error]
  expect shown("UNA:+") == [error]
}

test "a segment that's cut short is reported and kept" {
  expect shown("EQD+CN+AB")
    == ["EQD|CN|AB", "error: segment 1: the input ends without a terminator"]
  expect shown("EQD+CN?") == ["EQD|CN", "error: segment 1: the input ends on a release character"]
}

test "a UNA with nothing after it is reported" {
  expect shown("UNZ'UNA:+.? '{each("", "\n ")}") == ["UNZ", "error: the input ends just after UNA"]
}

test "text is UTF-8 or else Latin-1" {
  expect shown("TDT+MÆRSK'") == ["TDT|MÆRSK"]
  expect shown(['M', 0xC6, 'R', '\'']) == ["MÆR"]
}

table Symbol | plain: Str | escaped: Str {
  letter     | "A"        | "A"
  colon      | ":"        | "?:"
  plus       | "+"        | "?+"
  apostrophe | "'"        | "?'"
  question   | "?"        | "??"
}

type Element = List<List<Symbol>> where 1 <= it.size <= 4
type Elements = List<Element> where 1 <= it.size <= 4

test "escaped fields read back as they were" (written: List<Elements>) {
  var input = "", findings = Findings {}
  for elements in written {
    texts =
      elements.map(fields => fields.map(field => field.map(s => s.escaped).join("")).join(":"))
    input += texts.join("+") + "'"
  }

  expect split(input, edit findings).map(segment => segment.elements) == written.map(
    elements => elements.map(fields => fields.map(field => field.map(s => s.plain).join("")))
  )
  expect findings.all.is_empty()
}
