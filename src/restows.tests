import random
import ./report { Extras }
import ./samples { Port, message, stow }

// The paragraph that a rotation adds to each plan.
fn printed(input: Str, ports: Str) -> List<Text> {
  rotation = Rotation.parse(ports) else panic("no port is empty")
  text = report.build(input, Extras { rotation }).text
  text.split_text("\n\n").filter(part => part.contains("Staying aboard")).map(part => copy part)
}

test "each message counts its own units, even if they're attached or unplaced, or it has none" {
  first =
    message([stow("0010182", "A", "CN+RACK+22P1'EQA+CN+FLAT"), stow("AFT", "B", "CN+LOST+22G1")])
  second = message([stow("0010184", "", "CN+X+22G1"), stow("0010186", "C", "CN+Y+22G1")])
  expect printed(first + second + message([]), "A,B") == [
    "A: 2 units off, 0 restows\nB: 1 unit off, 0 restows\nStaying aboard: 0 units",
    "A: 0 units off, 0 restows\nB: 0 units off, 0 restows\nStaying aboard: 2 units"
      + "\n  1 unit for -\n  1 unit for C",
    "A: 0 units off, 0 restows\nB: 0 units off, 0 restows\nStaying aboard: 0 units",
  ]
}

test "breakbulk isn't above a rack in a clash, even after the third unit has come off" {
  input = message([
    stow("0010182", "A", "CN+BOX+22G1"),
    stow("0010182", "B", "CN+RACK+22P1"),
    stow("0010182", "", "BB+CRANE"),
  ])
  expect printed(input, "A,B") == [
    "A: 1 unit off, 0 restows\nB: 1 unit off, 0 restows\nStaying aboard: 1 unit\n  1 unit for -",
  ]
}

test "breakbulk on two racks is lifted with either, and lifts what's over both" {
  input = message([
    stow("0030184", "", "CN+TOP+22G1"),
    stow("0020182", "B", "BB+CRANE"),
    stow("0030182", "B", "CN+AFT+22P1"),
    stow("0010182", "A", "CN+FORE+22P1"),
  ])
  expect printed(input, "A") == [
    """
      A: 1 unit off, 2 restows
        0020182 CRANE for B
        0030184 TOP for -
      Staying aboard: 3 units
        1 unit for -
        2 units for B
      """,
  ]
}

test "each part comes off at its own port, and lifts only the parts that are still aboard" {
  input = message([
    stow("0010182", "A", "BB+YACHT"),
    stow("0010184", "C", "CN+TOP+22G1"),
    stow("0010282", "B", "BB+YACHT"),
    stow("0010382", "C", "BB+YACHT"),
  ])
  expect printed(input, "A,B,C") == [
    """
      A: 1 unit off, 3 restows
        0010184 TOP for C
        0010282 YACHT for B
        0010382 YACHT for C
      B: 1 unit off, 1 restow
        0010382 YACHT for C
      C: 2 units off, 0 restows
      Staying aboard: 0 units
      """,
  ]
}

test "only placed breakbulk with a number is part of a piece" {
  (position, first, second) = each(
    ("AFT", "BB+YACHT", "BB+YACHT"),
    ("0010182", "CN+RACK+22P1'EQA+BB+YACHT", "BB+YACHT"),
    ("0010182", "BB+YACHT+22P1", "BB+YACHT"),
    ("0010182", "TE+YACHT", "BB+YACHT"),
    ("0010182", "BB+ ", "BB+ "),
  )
  input = message([stow(position, "A", first), stow("0010282", "B", second)])
  expect printed(input, each("A,B", "B,A"))[0].count(" off, 0 restows\n") == 2
}

test "the ports of those that stay are grouped as they're compared, in the order that they're sent" {
  ports = ["malmö", "\t", "MAL MÖ", "", " ", "-"]
  positions = ["AFT", "0090182", "0070182", "0050182", "0030182", "0010182"]
  input = message(List.filled_by(6, at => stow(positions[at], ports[at], "CN+X+22G1")))
  expect printed(input, "A")
    == ["A: 0 units off, 0 restows\nStaying aboard: 6 units\n  2 units for MALMÖ\n  4 units for -"]
}

test "untidy names and ports are shown as in the list, with no control character" {
  input = message([
    stow("0010182", "A\u{1B}", "CN+X+22G1"),
    stow("010186", "b\u{7} ", "CN+Y\u{200E}\u{1B}+22G1"),
  ])
  expect printed(input, "a\u{1B}") == [
    "A\u{FFFD}: 1 unit off, 1 restow\n  0010186 Y\u{FFFD} for b\u{FFFD}\nStaying aboard: 1 unit"
      + "\n  1 unit for B\u{FFFD}",
  ]
  text = report.build(input, Extras { stacks: true }).text
  expect text.contains("\n0010186   Y\u{FFFD} ") and text.contains("NLRTM  b\u{FFFD}\n")
  expect text.contains(": Y\u{FFFD} at 0010186 has nothing under it")
}

// The rest of this file is a model, in the ticket's words.
fn is_modeled_above(load: [samples.Unit], upper: samples.Unit, lower: samples.Unit) -> Bool {
  upper.spaces().any(space => {
    others = load.filter(unit => unit.spaces().has(space) and unit.piece != :breakbulk)
    is_on_rack =
      upper.piece == :breakbulk and lower.piece is :short_rack | :long_rack and others == [lower]
    is_on_rack
      or lower.spaces()
        .any(((bay, row, tier)) => (bay, row) == (space.0, space.1) and tier < space.2)
  })
}

table Number | written: Str | piece: Int? {
  yacht      | "YACHT1"     | 1
  untidy     | " yacht 1"   | 1
  mast       | "MAST"       | 2
  crane      | "CRANE"      | 3
  missing    | ""           | none
  blank      | "\t"         | none
}

fn modeled_piece(unit: samples.Unit) -> Int? {
  if unit.piece != :breakbulk or unit.cell is none { return none }
  Number.all.first_where(number => number.written == unit.name)?.piece
}

fn is_lifted_with(load: [samples.Unit], unit: samples.Unit, other: samples.Unit) -> Bool {
  is_modeled_above(load, unit, other)
    or modeled_piece(unit) is some(piece) and modeled_piece(other) == piece
}

fn modeled_paragraph(load: [samples.Unit], ports: [Port]) -> Text {
  var aboard = load.sorted_by(unit => unit.position()), text = ""
  for call in ports {
    off = aboard.filter(unit => unit.to?.code == call.code)
    var lifted = copy off
    while aboard.first_where(
      unit => not lifted.has(unit) and lifted.any(other => is_lifted_with(load, unit, other))
    ) is some(next) {
      lifted.push(next)
    }

    aboard.retain(unit => not off.has(unit))
    moved = aboard.filter(unit => lifted.has(unit))
    text += "{call.code}: {counted(off)} off, {moved.size.with_noun("restow")}\n"
    for unit in moved {
      name = if unit.name.is_blank() { "(unnumbered, segment {unit.segment})" } else { unit.name }
      text += "  {unit.position()} {name} for {unit.to?.written else "-"}\n"
    }
  }

  text += "Staying aboard: {counted(aboard)}"
  for code in Set.of(
    load.filter(unit => aboard.has(unit)).map(unit => copy (unit.to?.code else "-"))
  ) {
    text += "\n  {counted(aboard.filter(unit => (unit.to?.code else "-") == code))} for {code}"
  }

  text
}

fn counted(units: [samples.Unit]) -> Text {
  (units.size + units.count(unit => unit.has_attachment)).with_noun("unit")
}

type Ports = List<Port> where 1 <= it.size <= 4

test "a rotation adds just the model's paragraph to what --stacks prints" (
  seed: u32,
  ports: Ports,
) {
  rotation = Rotation.parse(ports.map(call => call.written).join(","))
  for round in 0..10 {
    load = samples.random_load(Int(seed) * 10 + round)
    input = samples.message_for(load)
    checked = report.build(input, Extras { stacks: true })
    totals_end = "Segments not read: BGM (1)\n\n"
    text = checked.text.replace(totals_end, "{totals_end}{modeled_paragraph(load, ports)}\n\n")
    expect report.build(input, Extras { rotation }) == report.Report { ..checked, text }
  }
}

// Those loads have no number twice. These have only a few numbers, and more breakbulk.
test "pieces of breakbulk are lifted as the model says" (seed: u32, ports: Ports) {
  var rng = random.new(seed)
  for round in 0..10 {
    var load = samples.random_load(Int(seed) * 10 + round)
    for edit unit in load {
      unit.name = Number.all[rng.below(Number.all.size)].written
      if rng.below(2) == 0 { unit.piece = :breakbulk }
    }

    expect printed(samples.message_for(load), ports.map(call => call.written).join(","))
      == [modeled_paragraph(load, ports)]
  }
}
