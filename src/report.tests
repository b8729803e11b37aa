// These tests judge the printed text alone, from a message's bytes.
const valid: Str = embed "../examples/valid.edi"

// A ship this small makes containers meet often. Odd bays get twenty-footers, and even ones
// forties.
type SmallBay = Int where 1 <= it <= 7
type SmallRow = Int where 0 <= it <= 2
data Placed { bay: SmallBay, row: SmallRow, is_on_deck: Bool }
type Load = List<Placed> where it.size <= 12

fn Placed.tier(self) -> Str {
  if @is_on_deck { "82" } else { "02" }
}

fn Placed.position(self) -> Text { "00{@bay}0{@row}{@tier()}" }

fn Placed.spaces(self) -> List<Text> {
  bays: List<Int> = if @bay % 2 == 0 { [@bay - 1, @bay + 1] } else { [@bay] }
  bays.map(bay => "00{bay}0{@row}{@tier()}")
}

// Each container's number has every delimiter in it.
fn name(index: Int) -> Text { "BOX+{index}:'?" }

fn message(load: [Placed]) -> Text {
  var text = "UNB+UNOA:2+A+B+270106:0800+1'UNH+1+BAPLIE:D:95B:UN:SMDG22'"
  for index, placed in load {
    size_type = if placed.bay % 2 == 0 { "42G1" } else { "22G1" }
    text += "LOC+147+{placed.position()}::5'MEA+WT++KGM:{10 + index}000'"
    text += "EQD+CN+BOX?+{index}?:?'??+{size_type}'"
  }

  text + "UNT+{load.size * 3 + 2}+1'UNZ+1+1'"
}

// Reads each mark's position off the diagrams' own labels.
fn drawn_marks(text: Str) -> Map<Text, Text> {
  var marks = Map<Text, Text>()
  for drawing in text.split_text("\n\n") {
    if not drawing.starts_with("Bay ") { continue }
    lines = drawing.lines()
    for line in lines[2..] {
      for at in 5..line.size by 5 {
        mark = line[at..].first_bytes(4).trim()
        if mark is not "." | "====" {
          marks["{lines[0][4..]}{lines[1][at + 1..at + 3]}{line[2..4]}"] = mark
        }
      }
    }
  }

  marks
}

test "the list, the diagrams and the clashes match a plain model" (load: Load) {
  report = build(message(load))
  lines = report.text.lines()
  clashes = lines.filter(line => line.contains(": clash in "))
  var marks = Map<Text, Text>()
  for index, placed in load {
    expect lines.count(line => line.starts_with("{placed.position()}   {name(index)}")) == 1

    own_mark = if placed.bay % 2 == 0 { "<{10 + index}>" } else { "[{10 + index}]" }
    for space in placed.spaces() {
      marks[space] = if marks.has(space) { "XXXX" } else { own_mark }
    }

    for earlier, other in load[..index] {
      expect clashes.any(line => line.contains(name(index)) and line.contains(name(earlier)))
        == placed.spaces().any(space => other.spaces().has(space))
    }
  }

  expect drawn_marks(report.text) == marks
  expect report.is_valid == not marks.values().has("XXXX")
}

test "no slip of one character loses a container from a plan that still passes" {
  at = each(0..valid.size)
  report = build(concat([valid[..at], each("", "?", "'", "+", ":"), valid[at + 1..]]))
  expect not report.is_valid or report.text.contains("\n6 units listed, 0 not placed.")
}

test "a line break anywhere in two interchanges changes nothing" {
  whole = "{valid}UNA:+.? '{valid}"
  at = each(0..=whole.size)
  report = build("{whole[..at]}\r\n{whole[at..]}")
  expect report.is_valid and report == build(whole)
}

test "a message that's cut short is invalid, and lists the containers that arrived" {
  received = valid[..each(0..valid.trim_end().size)]
  report = build(received)
  expect not report.is_valid
  expect report.text.count("   EXLU") == received.count("+EXLU")
}

test "a second interchange that's cut short is invalid, even just after its UNA" {
  second = "UNA:+.? '\n{valid.trim_end()}"
  expect not build(valid + second[..each(1..second.size)]).is_valid
}

test "any bytes can be spliced in, and no control character is printed" (
  place: u16,
  noise: List<u8>,
) {
  at = Int(place) % valid.size
  report = build(concat([valid[..at], noise, "\u{1B}", valid[at..]]))
  for char in report.text.chars { expect char == '\n' or not char.is_unsafe_to_print() }
}

test "equipment that can't be drawn is still listed" {
  report = build("LOC+147+AFT'EQD+BB+CRANE'LOC+147+0010182'EQD+CN++22P1'EQA+CN+FLAT'")
  expect report.text.contains("""
    0010182   (unnumbered, segment 4)  22P1   20 ft   -  -     -
    0010182   FLAT                     -       ? ft   -  -     -   attached
    AFT       CRANE                    -       ? ft   -  -     -   kind BB, NOT PLACED

    3 units listed, 1 not placed.
    """)
}

test "the largest weights add up" {
  report = build("LOC+147+0010182'MEA+WT++KGM:999999999999999999'EQD'".repeat(10))
  expect report.text.contains("total 9,999,999,999,999,999,990 kg")
}
