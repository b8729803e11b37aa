// Lays out a plan's list of units, and the totals under it.
import unicode
import ./baplie { Plan }
import ./containers { Container, name_for }
import ./display { or_dash }

const max_aligned_size = 60  // In bytes. No listed field of a sound message comes near it.

pub fn list(listed: [Container]) -> Text {
  var rows: List<List<Text>> = [
    ["Position", "Container", "Type", "Length", "kg", "From", "To", "Note"],
  ]
  rows.append(rows_for(listed))
  lay_out(rows)
}

// A row with an overlong field isn't lined up, since all the others would be padded to its width.
fn lay_out(rows: [List<Text>]) -> Text {
  aligned = as_table(rows.filter(columns => can_align(columns)))
  var aligned_lines = aligned.split('\n'), lines = List<Text>()
  for columns in rows {
    if can_align(columns) {
      lines.push(aligned_lines.next() else panic("a table has a line for each row"))
    } else {
      lines.push(as_table([columns]))
    }
  }

  lines.join("\n")
}

fn can_align(columns: [Text]) -> Bool { columns.all(text => text.size <= max_aligned_size) }

// format_table makes each cell safe to show, just as display.safe_as_listed does.
fn as_table(rows: [List<Text>]) -> Text {
  unicode.format_table(rows, [:left, :left, :left, :right, :right]).trim_end()
}

fn rows_for(listed: [Container]) -> List<List<Text>> {
  // Each container has exactly one row, which names it.
  claim is_permutation(
    result.map(columns => (columns.get(1) else "").bytes),
    listed.map(container => name_for(container.number, container.segment)),
  )

  ordered = listed.sorted_by(container => list_order(container))
  ordered.map(container => row(container))
}

// The list and the restows go by position. Containers with no readable position come last.
pub fn list_order(container: Container) -> Int {
  cell = container.cell else return Int.max_value()
  cell.bay * 10_000 + cell.row * 100 + cell.tier
}

fn row(container: Container) -> List<Text> {
  var notes = List<Text>()
  if not container.is_container() { notes.push("kind {container.kind}") }
  if container.is_attached { notes.push("attached") }
  if container.cell is none { notes.push("NOT PLACED") }

  [
    container.cell?.code() else or_dash(container.position),
    container.name(),
    or_dash(container.size_type),
    container.length().label,
    container.kilograms?.with_commas() else "-",
    or_dash(container.load_port),
    or_dash(container.discharge_port),
    notes.join(", "),
  ]
}

pub fn totals(plan: Plan) -> Text {
  var total: i128 = 0
  for kilograms in plan.containers.filter_map(container => container.kilograms) {
    total += kilograms
  }

  unplaced = plan.containers.count(container => container.cell is none)
  var text =
    "{plan.containers.size.with_noun("unit")} listed, {unplaced.with_commas()} not placed. "
  text += "Known weights total {total.text().with_commas()} kg."
  if not plan.unread.is_empty() {
    counts = plan.unread.map((label, count) => "{label} ({count.with_commas()})").join(", ")
    text += "\nSegments not read: {display.safe(counts)}"
  }

  text
}
