// Messages for the tests, and ways to pick out parts of their reports.
import ./report { Extras }
import ./rotation { Rotation }

// What a message says about one position.
pub data Stowed { position: Text, discharge_port: Text, equipment: Text, weight: Text }

// A `discharge_port` of "" means no LOC+11. `equipment` is an EQD's fields, and `weight` is in KGM.
// Any of them may end its segment and begin another, as in "CN+RACK+22P1'EQA+CN+FLAT".
pub fn stow(position: Str, discharge_port: Str, equipment: Str, weight: Str = "12000") -> Stowed {
  Stowed { position, discharge_port, equipment, weight }
}

// A sound message around these positions. The first EQD is segment 11, and a position with a
// discharge port has five segments.
pub fn message(positions: [Stowed]) -> Text {
  var body = "UNH+1+BAPLIE:D:95B:UN:SMDG22'BGM++1+9'"
  body += "TDT+20+7E+++EXL:172:20+++PXYZ:103:ZZZ:ORION'LOC+5+NLRTM'LOC+61+GBFXT'"
  for stowed in positions {
    body += "LOC+147+{stowed.position}::5'MEA+WT++KGM:{stowed.weight}'LOC+9+NLRTM'"
    if stowed.discharge_port != "" { body += "LOC+11+{stowed.discharge_port}'" }
    body += "EQD+{stowed.equipment}'"
  }

  terminators = body.replace("??", "").replace("?'", "").count("'")
  "UNB+UNOA:2+A+B+270106:0800+9'{body}UNT+{terminators + 1}+1'UNZ+1+9'".replace("'", "'\n")
}

// Reads each mark's position off the diagrams' own labels.
pub fn drawn_marks(text: Str) -> Map<Text, Text> {
  var marks = Map<Text, Text>()
  for drawing in text.split_text("\n\n") {
    if not drawing.starts_with("Bay ") { continue }
    lines = drawing.lines()
    for line in lines[2..] {
      for at in 5..line.size by 5 {
        mark = line[at..].first_bytes(4).trim()
        if mark is not "." | "====" {
          marks["{lines[0][4..]}{lines[1][at + 1..at + 3]}{line[2..4]}"] = mark
        }
      }
    }
  }

  marks
}

// The paragraph that a rotation adds to each plan.
pub fn printed_calls(input: Str, ports: Str) -> List<Text> {
  rotation = Rotation.parse(ports) else panic("no port is empty")
  text = report.build(input, Extras { rotation }).text
  text.split_text("\n\n").filter(part => part.contains("Staying aboard")).map(part => copy part)
}
