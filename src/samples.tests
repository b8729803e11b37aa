// Messages for the tests, and ways to pick out parts of their reports.
import random
import ./report { Extras }
import ./rotation { Rotation }

// What a message says about one position.
pub data Stowed { position: Text, discharge_port: Text, equipment: Text, weight: Text }

// A `discharge_port` of "" means no LOC+11. `equipment` is an EQD's fields, and `weight` is in KGM.
// Any of them may end its segment and begin another, as in "CN+RACK+22P1'EQA+CN+FLAT".
pub fn stow(position: Str, discharge_port: Str, equipment: Str, weight: Str = "12000") -> Stowed {
  Stowed { position, discharge_port, equipment, weight }
}

// A sound message around these positions. The first EQD is segment 11, and a position with a
// discharge port has five segments.
pub fn message(positions: [Stowed]) -> Text {
  var body = "UNH+1+BAPLIE:D:95B:UN:SMDG22'BGM++1+9'"
  body += "TDT+20+7E+++EXL:172:20+++PXYZ:103:ZZZ:ORION'LOC+5+NLRTM'LOC+61+GBFXT'"
  for stowed in positions {
    body += "LOC+147+{stowed.position}::5'MEA+WT++KGM:{stowed.weight}'LOC+9+NLRTM'"
    if stowed.discharge_port != "" { body += "LOC+11+{stowed.discharge_port}'" }
    body += "EQD+{stowed.equipment}'"
  }

  terminators = body.replace("??", "").replace("?'", "").count("'")
  "UNB+UNOA:2+A+B+270106:0800+9'{body}UNT+{terminators + 1}+1'UNZ+1+9'".replace("'", "'\n")
}

// Reads each mark's position off the diagrams' own labels.
pub fn drawn_marks(text: Str) -> Map<Text, Text> {
  var marks = Map<Text, Text>()
  for drawing in text.split_text("\n\n") {
    if not drawing.starts_with("Bay ") { continue }
    lines = drawing.lines()
    for line in lines[2..] {
      for at in 5..line.size by 5 {
        mark = line[at..].first_bytes(4).trim()
        if mark is not "." | "====" {
          marks["{lines[0][4..]}{lines[1][at + 1..at + 3]}{line[2..4]}"] = mark
        }
      }
    }
  }

  marks
}

// The paragraph that a rotation adds to each plan.
pub fn printed_calls(input: Str, ports: Str) -> List<Text> {
  rotation = Rotation.parse(ports) else panic("no port is empty")
  text = report.build(input, Extras { rotation }).text
  text.split_text("\n\n").filter(part => part.contains("Staying aboard")).map(part => copy part)
}

pub table Piece | kind: Str | size_type: Str | feet: Int? {
  twenty        | "CN"      | "22G1"         | 20
  forty         | "CN"      | "42G1"         | 40
  breakbulk     | "BB"      | ""             | none
  short_rack    | "CN"      | "22P1"         | 20
  long_rack     | "CN"      | "42P3"         | 40
  thirty        | "TE"      | "32G1"         | 30
  sized_cargo   | "BB"      | "22P1"         | 20
  unsized_box   | "CN"      | ""             | none
}

pub table Port | written: Str | code: Str {
  felixstowe   | "GBFXT"      | "GBFXT"
  singapore    | "SGSIN"      | "SGSIN"
  untidy       | "s gsin"     | "SGSIN"
  shanghai     | "CNSHA"      | "CNSHA"
}

// `cell` is a bay, a row and a tier. `segment` is its EQD's.
pub data Unit {
  name: Text,
  segment: Int,
  piece: Piece,
  cell: (Int, Int, Int)?,
  to: Port?,
  has_attachment: Bool,
}

// Up to 14 units, in a ship so small that they often meet. Its tiers may cross the deck.
pub fn random_load(seed: Int) -> List<Unit> {
  var rng = random.new(seed), load = List<Unit>(), segment = 6
  (bays, rows, tiers) = (1 + rng.below(6), 1 + rng.below(2), 1 + rng.below(9))
  floor = 64 + rng.below(8)
  for index in 0..rng.below(15) {
    cell = (1 + rng.below(bays), rng.below(rows), floor + rng.below(tiers))
    to: Port? = Port.all.get(rng.below(Port.all.size + 1))
    segment += if to is none { 4 } else { 5 }
    unit = Unit {
      name: "U{index}",
      segment,
      piece: Piece.all[rng.below(Piece.all.size)],
      cell: if rng.below(10) == 0 { none } else { cell },
      to,
      has_attachment: rng.below(8) == 0,
    }

    if unit.has_attachment { segment += 1 }
    load.push(unit)
  }

  load
}

pub fn Unit.position(self) -> Text {
  (bay, row, tier) = @cell else return "AFT"
  "00{bay}0{row}{tier}"
}

pub fn Unit.is_long(self) -> Bool { @piece.feet is some(feet) and feet >= 30 }

pub fn Unit.spaces(self) -> List<(Int, Int, Int)> {
  (bay, row, tier) = @cell else return []
  reach = if @is_long() { 2 } else { 1 }
  [1, 3, 5, 7].filter(odd => (odd - bay).abs() <= reach).map(odd => (odd, row, tier))
}

pub fn message_for(load: [Unit]) -> Text {
  message(load.map(unit => {
    attachment = if unit.has_attachment { "'EQA+CN+ON{unit.name}+42P3" } else { "" }
    equipment = "{unit.piece.kind}+{unit.name}+{unit.piece.size_type}{attachment}"
    stow(unit.position(), unit.to?.written else "", equipment)
  }))
}
