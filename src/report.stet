// Puts together what the planner reads: each plan's paragraphs, and then the findings.
import unicode
import ./baplie { Heading, Plan }
import ./containers { Container, code_for, name_for }
import ./diagrams
import ./display { or_dash }
import ./findings { Finding, Findings, is_printable, shows }
import ./restows
import ./rotation { Rotation }
import ./validation { Validated, validate, validate_with }

part specs/report, proofs/report

const max_aligned_size = 60  // In bytes. No listed field of a sound message comes near it.

// What's only done if it's asked for. That includes the stacks, since a plan of one carrier's cargo
// has gaps.
pub data Extras { stacks: Bool = false, rotation: Rotation? = none, max_findings: Size? = none }

fn Extras.checks_stacks(self) -> Bool { @stacks or @rotation is not none }

pub data Report { text: Text, is_valid: Bool }

spec fn prints(text: Text, finding: Finding) -> Bool {
  any line: Text { text.contains(line) and shows(line, finding) }
}

pub fn build(input: [u8], extras: Extras = Extras {}) -> Report {
  spec found = validate_with(input, extras.checks_stacks()).findings
  claim result.is_valid == not found.has_error()
  claim if result.is_valid { baplie.has_whole_positions(validate(input).segments) }
  claim every finding in found.all {
    if extras.max_findings is none or finding.is_clash { prints(result.text, finding) }
  }

  claim result.text.ends_with(verdict(found) + "\n")
  claim result.text.ends_with(closing(found, extras.max_findings) + "\n")
  claim every plan in validate(input).plans {
    plan.containers.is_empty() or result.text.contains(listing(plan.containers))
  }

  // Whatever the extras, it has every diagram and clash that it has without them. Only a limit can
  // keep another finding from being printed.
  claim every finding in validate(input).findings.all {
    if extras.max_findings is none or finding.is_clash { prints(result.text, finding) }
  }

  claim if validate(input).findings.has_error() { not result.is_valid }
  claim every plan in validate(input).plans, drawing in diagrams.draw(plan.containers) {
    result.text.contains(drawing)
  }

  validated = validate_with(input, extras.checks_stacks())
  var paragraphs = List<Text>()
  for at, plan in validated.plans {
    invariant every done in validated.plans[..at] {
      done.containers.is_empty() or paragraphs.has(listing(done.containers))
    }

    invariant every done in validated.plans[..at], drawing in diagrams.draw(done.containers) {
      paragraphs.has(drawing)
    }

    paragraphs.push(title(plan.heading))
    paragraphs.append(diagrams.draw(plan.containers))
    if not plan.containers.is_empty() { paragraphs.push(listing(plan.containers)) }
    paragraphs.push(summary(plan))
    if extras.rotation is some(rotation) { paragraphs.push(port_calls(plan.containers, rotation)) }
  }

  // The findings come last, so that they're still on the screen after a long plan.
  paragraphs.push(closing(validated.findings, extras.max_findings))
  proof joined_contains_each(paragraphs, "\n\n")
  Report { text: paragraphs.join("\n\n") + "\n", is_valid: validated.findings.count(:error) == 0 }
}

fn closing(findings: Findings, max_findings: Size?) -> Text {
  claim every finding in findings.all {
    if max_findings is none or finding.is_clash { prints(result, finding) }
  }

  claim result.ends_with(verdict(findings))
  claim if max_findings is some(limit) {
    result == (shortened(findings, limit) + [verdict(findings)]).join("\n")
  }

  var lines = if max_findings is some(limit) {
    shortened(findings, limit)
  } else {
    findings.lines()
  }

  lines.push(verdict(findings))
  proof joined_contains_each(lines, "\n")
  lines.join("\n")
}

fn shortened(findings: Findings, limit: Size) -> List<Text> {
  // There's a line for each finding that's shown, and then one that counts any others.
  spec shown = findings.choose(limit).shown
  spec hidden = findings.choose(limit).hidden
  claim result
    == shown.lines() + if hidden.all.is_empty() { [] } else { ["Not shown: " + tally(hidden)] }

  choice = findings.choose(limit)
  var lines = choice.shown.lines()
  if not choice.hidden.all.is_empty() { lines.push("Not shown: {tally(choice.hidden)}") }
  lines
}

fn verdict(findings: Findings) -> Text {
  claim result.starts_with(if findings.has_error() { "INVALID: " } else { "VALID: " })

  word = if findings.count(:error) == 0 { "VALID" } else { "INVALID" }
  "{word}: {tally(findings)}"
}

fn tally(findings: Findings) -> Text {
  "{findings.count(:error).with_noun("error")}, {findings.count(:warning).with_noun("warning")}"
}

fn title(heading: Heading) -> Text {
  ship = "{or_dash(heading.vessel)}, voyage {or_dash(heading.voyage)}"
  leg = "{or_dash(heading.departure_port)} to {or_dash(heading.next_port)}"
  display.safe("Message {or_dash(heading.reference else "")}: vessel {ship}, from {leg}")
}

fn listing(listed: [Container]) -> Text {
  var rows: List<List<Text>> = [
    ["Position", "Container", "Type", "Length", "kg", "From", "To", "Note"],
  ]
  rows.append(rows_for(listed))
  lay_out(rows)
}

// A row with an overlong field isn't lined up, since all the others would be padded to its width.
fn lay_out(rows: [List<Text>]) -> Text {
  aligned = as_table(rows.filter(columns => can_align(columns)))
  var aligned_lines = aligned.split('\n'), lines = List<Text>()
  for columns in rows {
    if can_align(columns) {
      lines.push(aligned_lines.next() else panic("a table has a line for each row"))
    } else {
      lines.push(as_table([columns]))
    }
  }

  lines.join("\n")
}

fn can_align(columns: [Text]) -> Bool { columns.all(text => text.size <= max_aligned_size) }

// format_table makes each cell safe to show, just as display.safe_as_listed does.
fn as_table(rows: [List<Text>]) -> Text {
  unicode.format_table(rows, [:left, :left, :left, :right, :right]).trim_end()
}

fn rows_for(listed: [Container]) -> List<List<Text>> {
  // Each container has exactly one row, which names it.
  claim is_permutation(
    result.map(columns => (columns.get(1) else "").bytes),
    listed.map(container => name_for(container.number, container.segment)),
  )

  ordered = listed.sorted_by(container => list_order(container))
  ordered.map(container => row(container))
}

// Containers with no readable position come last.
fn list_order(container: Container) -> (Bool, Text) {
  (container.cell is none, container.cell?.code() else "")
}

fn row(container: Container) -> List<Text> {
  var notes = List<Text>()
  if container.kind != "CN" { notes.push("kind {container.kind}") }
  if container.is_attached { notes.push("attached") }
  if container.cell is none { notes.push("NOT PLACED") }

  [
    container.cell?.code() else or_dash(container.position),
    container.name(),
    or_dash(container.size_type),
    container.length().label,
    container.kilograms?.with_commas() else "-",
    or_dash(container.load_port),
    or_dash(container.discharge_port),
    notes.join(", "),
  ]
}

fn summary(plan: Plan) -> Text {
  var total: i128 = 0
  for kilograms in plan.containers.filter_map(container => container.kilograms) {
    total += kilograms
  }

  unplaced = plan.containers.count(container => container.cell is none)
  var text =
    "{plan.containers.size.with_noun("unit")} listed, {unplaced.with_commas()} not placed. "
  text += "Known weights total {total.text().with_commas()} kg."
  if not plan.unread.is_empty() {
    counts = plan.unread.map((label, count) => "{label} ({count.with_commas()})").join(", ")
    text += "\nSegments not read: {display.safe(counts)}"
  }

  text
}

fn port_calls(listed: [Container], rotation: Rotation) -> Text {
  ordered = listed.sorted_by(container => list_order(container))
  voyage = restows.follow(ordered, rotation)
  var lines = List<Text>()
  for call in voyage.calls {
    counts = "{call.units_off.with_noun("unit")} off, {call.restows.size.with_noun("restow")}"
    lines.push("{display.safe(call.port_code)}: {counts}")
    for index in call.restows { lines.push(restow_line(ordered[index])) }
  }

  lines.push("Staying aboard: {voyage.units_staying.with_noun("unit")}")
  for label, count in rotation.staying_by_port(listed) {
    lines.push("  {count.with_noun("unit")} for {display.safe(label)}")
  }

  lines.join("\n")
}

fn restow_line(container: Container) -> Text {
  cell = container.cell else panic("a restow has a position")
  line = "  {cell.code()} {container.name()} for {or_dash(container.discharge_port)}"
  display.safe_as_listed(line).trim_end()
}
