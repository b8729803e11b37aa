import ./report { Extras }
import ./samples { message, printed_calls, stow }

test "each message counts its own units, even if they're attached or unplaced, or it has none" {
  first =
    message([stow("0010182", "A", "CN+RACK+22P1'EQA+CN+FLAT"), stow("AFT", "B", "CN+LOST+22G1")])
  second = message([stow("0010184", "", "CN+X+22G1"), stow("0010186", "C", "CN+Y+22G1")])
  expect printed_calls(first + second + message([]), "A,B") == [
    "A: 2 units off, 0 restows\nB: 1 unit off, 0 restows\nStaying aboard: 0 units",
    "A: 0 units off, 0 restows\nB: 0 units off, 0 restows\nStaying aboard: 2 units"
      + "\n  1 unit for -\n  1 unit for C",
    "A: 0 units off, 0 restows\nB: 0 units off, 0 restows\nStaying aboard: 0 units",
  ]
}

test "breakbulk isn't above a rack in a clash, even after the third unit has come off" {
  input = message([
    stow("0010182", "A", "CN+BOX+22G1"),
    stow("0010182", "B", "CN+RACK+22P1"),
    stow("0010182", "", "BB+CRANE"),
  ])
  expect printed_calls(input, "A,B") == [
    "A: 1 unit off, 0 restows\nB: 1 unit off, 0 restows\nStaying aboard: 1 unit\n  1 unit for -",
  ]
}

test "breakbulk on two racks is lifted with either, and lifts what's over both" {
  input = message([
    stow("0030184", "", "CN+TOP+22G1"),
    stow("0020182", "B", "BB+CRANE"),
    stow("0030182", "B", "CN+AFT+22P1"),
    stow("0010182", "A", "CN+FORE+22P1"),
  ])
  expect printed_calls(input, "A") == [
    """
      A: 1 unit off, 2 restows
        0020182 CRANE for B
        0030184 TOP for -
      Staying aboard: 3 units
        1 unit for -
        2 units for B
      """,
  ]
}

test "each part comes off at its own port, and lifts only the parts that are still aboard" {
  input = message([
    stow("0010182", "A", "BB+YACHT"),
    stow("0010184", "C", "CN+TOP+22G1"),
    stow("0010282", "B", "BB+YACHT"),
    stow("0010382", "C", "BB+YACHT"),
  ])
  expect printed_calls(input, "A,B,C") == [
    """
      A: 1 unit off, 3 restows
        0010184 TOP for C
        0010282 YACHT for B
        0010382 YACHT for C
      B: 1 unit off, 1 restow
        0010382 YACHT for C
      C: 2 units off, 0 restows
      Staying aboard: 0 units
      """,
  ]
}

test "only placed breakbulk with a number is part of a piece" {
  (position, first, second) = each(
    ("AFT", "BB+YACHT", "BB+YACHT"),
    ("0010182", "CN+RACK+22P1'EQA+BB+YACHT", "BB+YACHT"),
    ("0010182", "BB+YACHT+22P1", "BB+YACHT"),
    ("0010182", "TE+YACHT", "BB+YACHT"),
    ("0010182", "BB+ ", "BB+ "),
  )
  input = message([stow(position, "A", first), stow("0010282", "B", second)])
  expect printed_calls(input, each("A,B", "B,A"))[0].count(" off, 0 restows\n") == 2
}

test "the ports of those that stay are grouped as they're compared, in the order that they're sent" {
  ports = ["malmö", "\t", "MAL MÖ", "", " ", "-"]
  positions = ["AFT", "0090182", "0070182", "0050182", "0030182", "0010182"]
  input = message(List.filled_by(6, at => stow(positions[at], ports[at], "CN+X+22G1")))
  expect printed_calls(input, "A")
    == ["A: 0 units off, 0 restows\nStaying aboard: 6 units\n  2 units for MALMÖ\n  4 units for -"]
}

test "untidy names and ports are shown as in the list, with no control character" {
  input = message([
    stow("0010182", "A\u{1B}", "CN+X+22G1"),
    stow("010186", "b\u{7} ", "CN+Y\u{200E}\u{1B}+22G1"),
  ])
  expect printed_calls(input, "a\u{1B}") == [
    "A\u{FFFD}: 1 unit off, 1 restow\n  0010186 Y\u{FFFD} for b\u{FFFD}\nStaying aboard: 1 unit"
      + "\n  1 unit for B\u{FFFD}",
  ]
  text = report.build(input, Extras { stacks: true }).text
  expect text.contains("\n0010186   Y\u{FFFD} ") and text.contains("NLRTM  b\u{FFFD}\n")
  expect text.contains(": Y\u{FFFD} at 0010186 has nothing under it")
}
