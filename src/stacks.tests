import ./report { Extras }
import ./samples { Unit, message, stow }

// The findings that are printed for these groups, apart from the warnings about their numbers.
fn found(groups: [(Str, Str)]) -> List<Text> {
  input = message(groups.map(group => stow(group.0, "GBFXT", group.1)))
  text = report.build(input, Extras { stacks: true }).text
  text.lines()
    .filter(line => line.contains(": segment ") and not line.ends_with("seven digits"))
    .map(line => copy line)
}

test "just under is one or two tiers lower, in the hold or on deck" {
  (low, high, is_floating) = each(
    ("00", "01", false),
    ("00", "02", false),
    ("00", "03", true),
    ("02", "69", true),
    ("02", "70", false),
    ("69", "74", false),
    ("70", "72", false),
    ("70", "73", true),
    ("70", "99", true),
  )
  gap = "error: segment 11: A at 00101{high} has nothing under it in bay 001"
  expect found([("00101{high}", "CN+A+22G1"), ("00101{low}", "CN+B+22G1")]).join("\n")
    == if is_floating { gap } else { "" }
}

test "a gap is reported after the unit's other findings, by rising bay, as the list names it" {
  expect found([("0050182", "CN+A+22G1"), ("030186", "CN++42G1")])[1..] == [
    "error: segment 16: (unnumbered, segment 16) is 40 ft and needs an even bay, but is at 0030186",
    "warning: segment 16: the container has no number",
    "warning: segment 16: (unnumbered, segment 16) at 0030186 has nothing under it in bay 001",
    "warning: segment 16: (unnumbered, segment 16) at 0030186 has nothing under it in bay 003",
    "error: segment 16: (unnumbered, segment 16) at 0030186 has nothing under it in bay 005",
  ]
}

test "breakbulk needs nothing under it, and holds up what's on it" {
  expect found([("0010182", "CN+A+22G1"), ("0010186", "BB+B"), ("0010188", "CN+C+22G1")]).is_empty()
}

test "a twenty-footer on several long units gets one error, which names the first sent" {
  (first, second) = each(("0020182", "0040183"), ("0040183", "0020182"))
  lines = found([("0030184", "CN+T+22G1"), (first, "CN+A+32G1"), (second, "CN+B+42G1")])
  expect lines.filter(line => line.starts_with("error: "))
    == ["error: segment 11: T at 0030184 is 20 ft and stands on A at {first}"]
}

test "a twenty-footer in an even bay is checked in both stacks, with its gap first" {
  expect found([("0020182", "CN+F+42G1"), ("0040184", "CN+T+22G1")]) == [
    "error: segment 16: T is 20 ft and needs an odd bay, but is at 0040184",
    "warning: segment 16: T at 0040184 has nothing under it in bay 005",
    "error: segment 16: T at 0040184 is 20 ft and stands on F at 0020182",
  ]
}

test "each message is judged alone" {
  floating = message([stow("0010182", "", "CN+A+22G1"), stow("0010186", "", "CN+B+22G1")])
  between = message([stow("0020184", "", "CN+C+42G1")])
  text = report.build(each(floating + between, between + floating), Extras { stacks: true }).text
  expect text.contains("B at 0010186 has nothing under it in bay 001\n")
  expect text.contains("\nINVALID: 1 error,")
}

// The rest of this file is a model, in the ticket's words.
fn is_lower(other: Unit, space: (Int, Int, Int), by_at_most: Int = 99) -> Bool {
  other.spaces().any(((bay, row, tier)) => {
    (bay, row, tier >= 70) == (space.0, space.1, space.2 >= 70)
      and 1 <= space.2 - tier <= by_at_most
  })
}

fn modeled_findings(load: [Unit], unit: Unit) -> List<Text> {
  var lines = List<Text>()
  start = "segment {unit.segment}: {unit.name} at {unit.position()}"
  for space in unit.spaces() {
    if unit.piece == :breakbulk { continue }
    if load.any(other => is_lower(other, space, by_at_most: 2)) { continue }
    if load.any(other => is_lower(other, space)) {
      lines.push("error: {start} has nothing under it in bay 00{space.0}")
    } else if load.any(other => unit.spaces().any(end => is_lower(other, end))) {
      lines.push("warning: {start} has nothing under it in bay 00{space.0}")
    }
  }

  base = load.first_where(other => {
    other.is_long() and unit.spaces().any(space => is_lower(other, space, by_at_most: 2))
  })

  if unit.piece.feet == 20 and base is some(other) {
    lines.push("error: {start} is 20 ft and stands on {other.name} at {other.position()}")
  }

  lines
}

test "--stacks adds just the model's findings, and changes nothing above them" (seed: u32) {
  for round in 0..10 {
    load = samples.random_load(Int(seed) * 10 + round)
    input = samples.message_for(load)
    (plain, checked) = (report.build(input), report.build(input, Extras { stacks: true }))
    var paragraphs = plain.text.split_text("\n\n").map(paragraph => copy paragraph)
    closing = paragraphs.pop() else panic("there's always a verdict")

    var lines = closing.lines().map(line => copy line)
    _ = lines.pop()
    lines.append(load.flat_map(unit => modeled_findings(load, unit)))
    lines.sort_by(
      line => line.split(':').get(1)?.trim_prefix(" segment ").to_int()
        else panic("each has a segment")
    )
    errors = lines.count(line => line.starts_with("error: "))
    counts = "{errors.with_noun("error")}, {(lines.size - errors).with_noun("warning")}"
    lines.push("{if errors == 0 { "VALID" } else { "INVALID" }}: {counts}\n")
    paragraphs.push(lines.join("\n"))
    expect checked.text == paragraphs.join("\n\n")
    expect checked.is_valid == (errors == 0)
  }
}
