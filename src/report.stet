// Runs every check on an interchange, and lays out what the planner reads.
import printf { replace_control_chars }
import unicode
import ./baplie { Heading, Plan }
import ./containers { Container }
import ./diagrams
import ./edifact
import ./envelope
import ./findings { Findings }
import ./occupancy

pub data Report { text: Text, is_valid: Bool }

pub fn build(input: [u8]) -> Report {
  var findings = Findings {}, paragraphs = List<Text>()
  segments = edifact.split(input, edit findings)
  envelope.check(segments, edit findings)
  plans = baplie.read_plans(segments, edit findings)
  for plan in plans {
    containers.check(plan.containers, edit findings)
    occupancy.report_clashes(plan.containers, edit findings)

    paragraphs.push(title(plan.heading))
    paragraphs.append(diagrams.draw(plan.containers))
    if not plan.containers.is_empty() { paragraphs.push(listing(plan.containers)) }
    paragraphs.push(summary(plan))
  }

  // The findings come last, so that they're still on the screen after a long plan.
  var closing = findings.lines().map(line => replace_control_chars(line))
  (errors, warnings) = (findings.count(:error), findings.count(:warning))
  is_valid = errors == 0
  verdict = if is_valid { "VALID" } else { "INVALID" }
  closing.push("{verdict}: {errors.with_noun("error")}, {warnings.with_noun("warning")}")
  paragraphs.push(closing.join("\n"))
  Report { text: paragraphs.join("\n\n") + "\n", is_valid }
}

fn title(heading: Heading) -> Text {
  ship = "{or_dash(heading.vessel)}, voyage {or_dash(heading.voyage)}"
  leg = "{or_dash(heading.departure_port)} to {or_dash(heading.next_port)}"
  replace_control_chars("Message {or_dash(heading.reference else "")}: vessel {ship}, from {leg}")
}

// Containers with no readable position come last. format_table replaces control characters.
fn listing(listed: [Container]) -> Text {
  var rows: List<List<Text>> = [
    ["Position", "Container", "Type", "Length", "kg", "From", "To", "Note"],
  ]
  ordered = listed.sorted_by(container => (container.cell is none, container.cell?.code() else ""))
  rows.append(ordered.map(container => row(container)))
  unicode.format_table(rows, [:left, :left, :left, :right, :right]).trim_end()
}

fn row(container: Container) -> List<Text> {
  var notes = List<Text>()
  if container.kind != "CN" { notes.push("kind {or_dash(container.kind)}") }
  if container.is_attached { notes.push("attached") }
  if container.cell is none { notes.push("NOT PLACED") }

  [
    container.cell?.code() else or_dash(container.position),
    container.name(),
    or_dash(container.size_type),
    container.length().label,
    container.kilograms?.with_commas() else "-",
    or_dash(container.load_port),
    or_dash(container.discharge_port),
    notes.join(", "),
  ]
}

fn summary(plan: Plan) -> Text {
  var total: i128 = 0
  for kilograms in plan.containers.filter_map(container => container.kilograms) {
    total += kilograms
  }

  unplaced = plan.containers.count(container => container.cell is none)
  var text =
    "{plan.containers.size.with_noun("unit")} listed, {unplaced.with_commas()} not placed. "
  text += "Known weights total {total.text().with_commas()} kg."
  if not plan.unread.is_empty() {
    counts = plan.unread.map((label, count) => "{label} ({count.with_commas()})").join(", ")
    text += "\nSegments not read: {replace_control_chars(counts)}"
  }

  text
}

fn or_dash(text: Str) -> Text {
  if text.is_blank() { "-" } else { text }
}
