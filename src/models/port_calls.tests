// A model of what --rotation prints, written from the rules in README.md and NOTES.md. It shares no
// code with the program.
import random
import ../report { Extras }
import ../rotation { Rotation }
import ../samples { printed_calls }
import ./loads { Port, Unit }

fn is_modeled_above(load: [Unit], upper: Unit, lower: Unit) -> Bool {
  upper.spaces().any(space => {
    others = load.filter(unit => unit.spaces().has(space) and unit.sort != :breakbulk)
    is_on_rack =
      upper.sort == :breakbulk and lower.sort is :short_rack | :long_rack and others == [lower]
    is_on_rack
      or lower.spaces()
        .any(((bay, row, tier)) => (bay, row) == (space.0, space.1) and tier < space.2)
  })
}

// Breakbulk is one piece if its numbers have the same `piece` here.
table Number | written: Str | piece: Int? {
  yacht      | "YACHT1"     | 1
  untidy     | " yacht 1"   | 1
  mast       | "MAST"       | 2
  crane      | "CRANE"      | 3
  missing    | ""           | none
  blank      | "\t"         | none
}

fn modeled_piece(unit: Unit) -> Int? {
  if unit.sort != :breakbulk or unit.cell is none { return none }
  Number.all.first_where(number => number.written == unit.name)?.piece
}

fn is_lifted_with(load: [Unit], unit: Unit, other: Unit) -> Bool {
  is_modeled_above(load, unit, other)
    or modeled_piece(unit) is some(piece) and modeled_piece(other) == piece
}

fn modeled_paragraph(load: [Unit], ports: [Port]) -> Text {
  var aboard = load.sorted_by(unit => unit.position()), text = ""
  for call in ports {
    off = aboard.filter(unit => unit.to?.code == call.code)
    var lifted = copy off
    while aboard.first_where(
      unit => not lifted.has(unit) and lifted.any(other => is_lifted_with(load, unit, other))
    ) is some(next) {
      lifted.push(next)
    }

    aboard.retain(unit => not off.has(unit))
    moved = aboard.filter(unit => lifted.has(unit))
    text += "{call.code}: {counted(off)} off, {moved.size.with_noun("restow")}\n"
    for unit in moved {
      name = if unit.name.is_blank() { "(unnumbered, segment {unit.segment})" } else { unit.name }
      text += "  {unit.position()} {name} for {unit.to?.written else "-"}\n"
    }
  }

  text += "Staying aboard: {counted(aboard)}"
  for code in Set.of(
    load.filter(unit => aboard.has(unit)).map(unit => copy (unit.to?.code else "-"))
  ) {
    text += "\n  {counted(aboard.filter(unit => (unit.to?.code else "-") == code))} for {code}"
  }

  text
}

fn counted(units: [Unit]) -> Text {
  (units.size + units.count(unit => unit.has_attachment)).with_noun("unit")
}

type Ports = List<Port> where 1 <= it.size <= 4

test "a rotation adds just the model's paragraph to what --stacks prints" (
  seed: u32,
  ports: Ports,
) {
  rotation = Rotation.parse(ports.map(call => call.written).join(","))
  for round in 0..10 {
    load = loads.random_load(Int(seed) * 10 + round)
    input = loads.message_for(load)
    checked = report.build(input, Extras { stacks: true })
    totals_end = "Segments not read: BGM (1)\n\n"
    text = checked.text.replace(totals_end, "{totals_end}{modeled_paragraph(load, ports)}\n\n")
    expect report.build(input, Extras { rotation }) == report.Report { ..checked, text }
  }
}

// Those loads have no number twice. These have only a few numbers, and more breakbulk.
test "pieces of breakbulk are lifted as the model says" (seed: u32, ports: Ports) {
  var rng = random.new(seed)
  for round in 0..10 {
    var load = loads.random_load(Int(seed) * 10 + round)
    for edit unit in load {
      unit.name = Number.all[rng.below(Number.all.size)].written
      if rng.below(2) == 0 { unit.sort = :breakbulk }
    }

    expect printed_calls(loads.message_for(load), ports.map(call => call.written).join(","))
      == [modeled_paragraph(load, ports)]
  }
}
