// Messages that are cut short, wrapped or damaged. None may lose a container and still pass.
import ./report { build }
import ./samples { message, stow }

const valid: Str = embed "../examples/valid.edi"

test "no slip of one character loses a container from a plan that still passes" {
  at = each(0..valid.size)
  report = build(concat([valid[..at], each("", "?", "'", "+", ":"), valid[at + 1..]]))
  expect not report.is_valid or report.text.contains("\n6 units listed, 0 not placed.")
}

table Line   | text: Str                      | is_unit: Bool {
  container  | "EQD+CN+BOX+42P3+++4"          | true
  attached   | "EQA+CN+BOX"                   | true
  position   | "LOC+147+0020182::5"           | false
  weight     | "MEA+WT++KGM:9000"             | false
  blank_port | "LOC+11+"                      | false
  free_text  | "FTX+AAA+++SEE EQA?+CN?+BELOW" | false
  header     | "UNH+1+BAPLIE:D:95B:UN:SMDG22" | false
  trailer    | "UNT+2+1"                      | false
  foreign    | "XYZ+1"                        | false
}

test "whichever terminators are lost, each container is listed or has an error of its own" (
  lines: List<(Line, Bool)>,
) {
  var input = "", segment = 1, begins_segment = true, listed = 0, errors = List<Text>()
  for (line, is_terminated) in lines {
    if line.is_unit and begins_segment {
      listed += 1
    } else if line.is_unit {
      tag = line.text[..3]
      errors.push("error: segment {segment}: a terminator seems to be missing before {tag}")
    }

    input += "{line.text}{if is_terminated { "'" } else { "" }}\n"
    if is_terminated { segment += 1 }
    begins_segment = is_terminated
  }

  printed = build(input).text.lines().map(line => copy line)
  expect printed.count(line => line.contains("  BOX")) == listed
  expect printed.filter(line => line.contains("seems to be missing")) == errors
}

test "a line break anywhere in two interchanges changes nothing" {
  whole = "{valid}UNA:+.? '{valid}"
  at = each(0..=whole.size)
  report = build("{whole[..at]}\r\n{whole[at..]}")
  expect report.is_valid and report == build(whole)
}

test "an interchange with no UNA has the usual release character, whatever came before it" {
  first = "UNA:+.{each(" ", "\\")} '{message([])}"
  report = build(first + message([stow("0020182", "", "CN+BOX?+0?:?'??+42G1")]))
  expect report.text.contains("\n0020182   BOX+0:'?   42G1   40 ft")
}

test "free text that looks like a UNA doesn't hide the clash after it" {
  input = message([
    stow("0020182", "", "CN+BOX?+0?:?'??+42G1"),
    stow("0030182", "", "CN+BOX?+1?:?'??+22G1"),
  ])
  report = build(input.replace("\n", "").replace("SMDG22'", "SMDG22'FTX+AAA+++D'UNA ROSSA'"))
  expect report.text.contains("clash in 0030182: BOX+0:'? (40 ft at 0020182) and BOX+1:'? (20 ft")
}

// Each of these begins with a letter or a space.
const words: List<Text> = [" ", " 12", " ,5", "R", "O", "SS", "ble", "x-"]
type Word = Int where 0 <= it < words.size

test "a stray segment of words loses no container, even if it begins with UNA" (
  drawn: List<Word>,
  place: u8,
  has_own_line: Bool,
) {
  stray = "UNA{drawn.map(word => words[word]).join("")}'{if has_own_line { "\n" } else { "" }}"
  var lines = valid.lines().map(line => "{line}\n")
  lines.insert(Int(place) % lines.size, stray)
  report = build(lines.join(""))
  expect not report.is_valid and report.text.contains("\n6 units listed, 0 not placed.")
}

test "a message that's cut short is invalid, and lists the containers that arrived" {
  received = valid[..each(0..valid.trim_end().size)]
  report = build(received)
  expect not report.is_valid
  expect report.text.count("   EXLU") == received.count("+EXLU")
}

test "a second interchange that's cut short is invalid, even just after its UNA" {
  second = "UNA:+.? '\n{valid.trim_end()}"
  expect not build(valid + second[..each(1..second.size)]).is_valid
}

test "an interchange that's cut short anywhere isn't hidden by a whole one after it" {
  whole = "UNA:+.? '\n{valid.trim_end()}"
  next = if each(false, true) { whole } else { valid }
  received = whole[..each(1..whole.size)]

  // A UNA that's followed by an interchange with none is that interchange's own.
  is_whole = received.trim_end() == "UNA:+.? '" and next == valid
  expect build(received + next).is_valid == is_whole
}

test "a UNA is only valid just before UNB" {
  var lines = valid.repeat(2).lines()
  at = each(0..=lines.size)
  is_before_header = lines.get(at) is some(next) and next.starts_with("UNB")
  lines.insert(at, "UNA:+.? '")
  expect build(lines.join("\n")).is_valid == is_before_header
}

test "a UNA that begins no interchange is an error" {
  expect not build("UNA:+.? 'UNA:+.? '{valid}").is_valid
  expect not build(valid.replace("BGM", "UNA:+.? 'BGM")).is_valid
}

test "any bytes can be spliced in, and no control character is printed" (
  place: u16,
  noise: List<u8>,
) {
  at = Int(place) % valid.size
  report = build(concat([valid[..at], noise, "\u{1B}", valid[at..]]))
  for char in report.text.chars { expect char == '\n' or not char.is_unsafe_to_print() }
}

test "junk anywhere in a message is printed a few times at most, and not for each container" {
  others = "LOC+147+0050182'MEA+WT++KGM:1'EQD+BB+CRANE'".repeat(40)
  (start, _) = valid.cut_text("LOC+147+0010202")
  at = each(0..start.size)
  (little, much) = ("X", "X".repeat(1001))
  growth = build(start[..at] + much + start[at..] + others).text.size
    - build(start[..at] + little + start[at..] + others).text.size
  expect growth <= 4 * 1000
}
