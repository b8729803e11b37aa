// A model of --stacks, written from the rules in README.md and NOTES.md. It shares no code with the
// program.
import ../report { Extras }
import ./loads { Unit }

fn is_lower(other: Unit, space: (Int, Int, Int), by_at_most: Int = 99) -> Bool {
  other.spaces().any(((bay, row, tier)) => {
    (bay, row, tier >= 70) == (space.0, space.1, space.2 >= 70)
      and 1 <= space.2 - tier <= by_at_most
  })
}

fn modeled_findings(load: [Unit], unit: Unit) -> List<Text> {
  var lines = List<Text>()
  start = "segment {unit.segment}: {unit.name} at {unit.position()}"
  for space in unit.spaces() {
    if unit.sort == :breakbulk { continue }
    if load.any(other => is_lower(other, space, by_at_most: 2)) { continue }
    if load.any(other => is_lower(other, space)) {
      lines.push("error: {start} has nothing under it in bay 00{space.0}")
    } else if load.any(other => unit.spaces().any(end => is_lower(other, end))) {
      lines.push("warning: {start} has nothing under it in bay 00{space.0}")
    }
  }

  base = load.first_where(other => {
    other.is_long() and unit.spaces().any(space => is_lower(other, space, by_at_most: 2))
  })

  if unit.sort.feet == 20 and base is some(other) {
    lines.push("error: {start} is 20 ft and stands on {other.name} at {other.position()}")
  }

  lines
}

test "--stacks adds just the model's findings, and changes nothing above them" (seed: u32) {
  for round in 0..10 {
    load = loads.random_load(Int(seed) * 10 + round)
    input = loads.message_for(load)
    (plain, checked) = (report.build(input), report.build(input, Extras { stacks: true }))
    var paragraphs = plain.text.split_text("\n\n").map(paragraph => copy paragraph)
    closing = paragraphs.pop() else panic("there's always a verdict")

    var lines = closing.lines().map(line => copy line)
    _ = lines.pop()
    lines.append(load.flat_map(unit => modeled_findings(load, unit)))
    lines.sort_by(
      line => line.split(':').get(1)?.trim_prefix(" segment ").to_int()
        else panic("each has a segment")
    )
    errors = lines.count(line => line.starts_with("error: "))
    counts = "{errors.with_noun("error")}, {(lines.size - errors).with_noun("warning")}"
    lines.push("{if errors == 0 { "VALID" } else { "INVALID" }}: {counts}\n")
    paragraphs.push(lines.join("\n"))
    expect checked.text == paragraphs.join("\n\n")
    expect checked.is_valid == (errors == 0)
  }
}
