// Shows each segment with | between its elements and / between their components, then the findings.
fn shown(input: [u8]) -> List<Text> {
  var findings = Findings {}
  segments = split(input, edit findings)
  segments.map(segment => segment.elements.map(parts => parts.join("/")).join("|"))
    + findings.lines()
}

test "delimiters split segments, elements and components" {
  expect shown("LOC+147+0010182::5'MEA+WT++KGM:9'") == ["LOC|147|0010182//5", "MEA|WT||KGM/9"]
  expect shown("").is_empty()
}

test "the release character makes the next one ordinary" {
  expect shown("FTX+A?+B?:C?'D?E'") == ["FTX|A+B:C'DE"]
  expect shown("FTX+WHY??'EQD+CN'") == ["FTX|WHY?", "EQD|CN"]
  expect shown("FTX+WHY???'EQD+CN'") == ["FTX|WHY?'EQD|CN"]
  expect shown("FTX+L?'UNA ROSSA 1'") == ["FTX|L'UNA ROSSA 1"]
}

test "line breaks, padding and a byte-order mark aren't data" {
  expect shown("\u{FEFF}EQD+C\r\nN'  \n\tFTX+A?\n+ B'\n") == ["EQD|CN", "FTX|A+ B"]
}

test "a blank that's the release character isn't padding" {
  expect shown("UNA:+.\t ' \t'A'") == ["'A"]
}

test "UNA chooses the delimiters for what follows it" {
  expect shown("UNA>*.! ~FTX*A+?'>B!*C~UNA:+.? 'FTX+*'") == ["FTX|A+?'/B*C", "FTX|*"]
  expect shown("UNA:+.  'FTX+A B?'") == ["FTX|A B?"]
  expect shown("UNA:+.? \nFTX+A\r\nFTX+B\n") == ["FTX|A", "FTX|B"]
}

test "a line break anywhere in UNA is ignored" {
  advice = "UNA>*.! ~"
  at = each(0..=advice.size)
  expect shown("FTX'{advice[..at]}{each("\n", "\r\n", "\n\n")}{advice[at..]}FTX*A>B!~~")
    == ["FTX", "FTX|A/B~"]
}

test "a line break that UNA needs as a delimiter is one" {
  expect shown("UNA:+.? {each("\n", "\r\n", "\n  ")}FTX+A\r\nFTX+B\r\n") == ["FTX|A", "FTX|B"]
  expect shown("UN\nA:+.? \nFTX+A?\nB\n") == ["FTX|A\nB"]
  expect shown("UNA\n+.? 'FTX+A\nB'") == ["FTX|A/B"]
  expect shown("UNA:+.? \nUN\nA:+\n") == ["UN", "A/|"]
}

test "a bad UNA is reported, and read as an ordinary segment" {
  error = "error: segment 1: UNA doesn't give four usable delimiters"
  expect shown("UNA++.? 'FTX+A:B'") == ["UNA||. ", "FTX|A/B", error]
  expect shown("UNA:+.?'UNB'FTX+A:B'") == ["UNA/|.'UNB", "FTX|A/B", error]
  expect shown("UNA 12,56'FTX+A:B'") == ["UNA 12,56", "FTX|A/B", error]
  expect shown("UNA:+") == ["UNA/|", error, "error: segment 1: the input ends without a terminator"]
}

test "a segment that's cut short is reported and kept" {
  expect shown("EQD+CN+AB")
    == ["EQD|CN|AB", "error: segment 1: the input ends without a terminator"]
  expect shown("EQD+CN?") == ["EQD|CN", "error: segment 1: the input ends on a release character"]
}

test "a UNA with nothing after it is reported" {
  expect shown("UNZ'UNA:+.? '{each("", "\n ")}") == ["UNZ", "error: the input ends just after UNA"]
}

test "text is UTF-8 or else Latin-1" {
  expect shown("TDT+MÆRSK'") == ["TDT|MÆRSK"]
  expect shown(['M', 0xC6, 'R', '\'']) == ["MÆR"]
}

table Symbol | plain: Str | escaped: Str {
  letter     | "A"        | "A"
  colon      | ":"        | "?:"
  plus       | "+"        | "?+"
  apostrophe | "'"        | "?'"
  question   | "?"        | "??"
}

type Element = List<List<Symbol>> where 1 <= it.size <= 4
type Elements = List<Element> where 1 <= it.size <= 4

test "escaped fields read back as they were" (written: List<Elements>) {
  var input = "", findings = Findings {}
  for elements in written {
    texts =
      elements.map(fields => fields.map(field => field.map(s => s.escaped).join("")).join(":"))
    input += texts.join("+") + "'"
  }

  expect split(input, edit findings).map(segment => segment.elements) == written.map(
    elements => elements.map(fields => fields.map(field => field.map(s => s.plain).join("")))
  )
  expect findings.all.is_empty()
}

// The six characters of a UNA. The last two make a delimiter of a blank or a line break.
table Advice | characters: Str {
  usual      | ":+.? '"
  rotated    | "+?.' :"
  other      | ">*,! ~"
  control    | "\u{1F}\u{1D}.\\ \u{1C}"
  tab        | ":+.\t '"
  newline    | ":+.? \n"
}

// Pieces of a field: each UNA's delimiters, and text that could be taken for padding or a UNA.
const pieces: List<Text> = [
  ":",
  "+",
  "?",
  "'",
  ">",
  "*",
  "!",
  "~",
  "\u{1F}",
  "\u{1D}",
  "\u{1C}",
  "\\",
  "\t",
  "\n",
  " ",
  "A",
  "Æ",
  "UNA",
  "UNA:+.? '",
]

type Piece = Int where 0 <= it < pieces.size
type Field = List<Piece> where it.size <= 5
type Fields = List<Field> where 1 <= it.size <= 3
type SentElements = List<Fields> where it.size <= 3
data Sent { new_advice: Advice?, is_indented: Bool, is_trailer: Bool, elements: SentElements }

// A line break can only be data if it's a delimiter, since otherwise it's a wrap.
fn Advice.plain(self, field: [Piece]) -> Text {
  text = field.map(piece => pieces[piece]).join("")
  if self == :newline { text } else { text.replace("\n", "") }
}

fn Advice.escape(self, text: Str) -> List<u8> {
  (release, special) = (@characters[3], [0, 1, 3, 5].map(at => @characters[at]))
  var escaped = List<u8>()
  for byte in text.bytes {
    if special.has(byte) { escaped.push(release) }
    escaped.push(byte)
  }

  escaped
}

test "escaped fields read back with any UNAs, padding and line wraps" (
  segments: List<Sent>,
  wraps: List<u8>,
) {
  var input = List<u8>(), expected = List<List<List<Text>>>(), advice = Advice.usual
  for sent in segments {
    can_wrap = advice != :newline and sent.new_advice != :newline
    tag = if sent.is_trailer { "UNZ" } else { "UNH" }
    var bytes = List<u8>(), elements: List<List<Text>> = [[tag]]
    if sent.new_advice is some(next) {
      advice = next
      bytes.extend("UNA{advice.characters}")
    }

    bytes.extend(if sent.is_indented { "  {tag}" } else { tag })
    for fields in sent.elements {
      texts = fields.map(field => advice.plain(field))
      for at, text in texts {
        bytes.push(advice.characters[if at == 0 { 1 } else { 0 }])
        bytes.append(advice.escape(text))
      }

      elements.push(texts)
    }

    bytes.push(advice.characters[5])
    if can_wrap {
      for wrap in wraps {
        bytes.insert(Int(wrap) % bytes.size, if wrap % 3 == 0 { '\r' } else { '\n' })
      }
    }

    input.append(bytes)
    expected.push(elements)
    if sent.is_trailer { advice = :usual }
  }

  var findings = Findings {}
  expect split(input, edit findings).map(segment => segment.elements) == expected
  expect findings.all.is_empty()
}
