import ./report { Extras }
import ./samples { message }

// The paragraph that a rotation adds to each plan.
fn printed(input: Str, ports: Str) -> List<Text> {
  rotation = Rotation.parse(ports) else panic("no port is empty")
  text = report.build(input, Extras { rotation }).text
  text.split_text("\n\n").filter(part => part.contains("Staying aboard")).map(part => copy part)
}

test "each message counts its own units, even if they're attached or unplaced, or it has none" {
  first = message([("0010182", "A", "CN+RACK+22P1'EQA+CN+FLAT"), ("AFT", "B", "CN+LOST+22G1")])
  second = message([("0010184", "", "CN+X+22G1"), ("0010186", "C", "CN+Y+22G1")])
  expect printed(first + second + message([]), "A,B") == [
    "A: 2 units off, 0 restows\nB: 1 unit off, 0 restows\nStaying aboard: 0 units",
    "A: 0 units off, 0 restows\nB: 0 units off, 0 restows\nStaying aboard: 2 units",
    "A: 0 units off, 0 restows\nB: 0 units off, 0 restows\nStaying aboard: 0 units",
  ]
}
