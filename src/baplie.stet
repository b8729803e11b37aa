// Reads BAPLIE 2.2 segments into stowage plans. A broken envelope doesn't stop it.
import ./cells { Cell }
import ./codes { as_code, as_kind }
import ./containers { Container }
import ./edifact { Segment }
import ./findings { Findings }
import ./weights

part specs/baplie

// One message. `unread` counts the segments that are left out, by tag.
pub data Plan {
  heading: Heading = Heading {},
  containers: List<Container> = [],
  unread: Map<Text, Int> = Map(),
}

pub data Heading {
  reference: Text? = none,
  vessel: Text = "",
  voyage: Text = "",
  departure_port: Text = "",
  next_port: Text = "",
}

// What a LOC+147 and the segments after it say about the equipment that's stowed there.
data Stowage { position: Text, cell: Cell?, kilograms: Int?, load_port: Text, discharge_port: Text }

type Role =
  | message_header
  | envelope
  | transport
  | departure_port
  | next_port
  | position
  | weight
  | load_port
  | discharge_port
  | equipment
  | unread
  | foreign

table role_of(tag: Str, qualifier: Str) -> Role {
  "UNH"                                     | _             => :message_header
  "UNB" or "UNT" or "UNZ"                   | _             => :envelope
  "TDT"                                     | _             => :transport
  "LOC"                                     | "5"           => :departure_port
  "LOC"                                     | "61"          => :next_port
  "LOC"                                     | "147"         => :position
  "LOC"                                     | "9"           => :load_port
  "LOC"                                     | "11"          => :discharge_port
  "MEA"                                     | "WT" or "VGM" => :weight
  "EQD" or "EQA"                            | _             => :equipment
  "BGM" or "DTM" or "RFF" or "FTX" or "NAD" | _             => :unread
  "GID" or "GDS" or "DIM" or "TMP" or "RNG" | _             => :unread
  "DGS" or "LOC" or "MEA"                   | _             => :unread
  _                                         | _             => :foreign
}

fn role(segment: Segment) -> Role { role_of(segment.tag(), segment.field(1)) }

// Segments outside a message join the one before them, or else the first one.
pub fn read_plans(segments: [Segment], edit findings: Findings) -> List<Plan> {
  // Each EQD or EQA becomes exactly one container, and nothing else does. It's in its own message's
  // plan, in order, and as the message describes it.
  claim every message: Size {
    entries_in(result, message) == entries_sent(segments, segments.size, message)
  }

  claim has_whole_positions(segments) or findings.has_error()
  claim findings.extends(old findings)

  var plans = List<Plan>(), plan = Plan {}, stowage: Stowage? = none
  for at, segment in segments {
    invariant plans.size == message_at(segments, at)
    invariant has_whole_positions(segments[..at]) or findings.has_error()
    invariant (plan.heading.reference is none) == (headers_before(segments, at) == 0)
    invariant entries(plan.containers) == entries_sent(segments, at, plans.size)
    invariant every message: Size {
      message == plans.size or entries_in(plans, message) == entries_sent(segments, at, message)
    }

    invariant match stowage {
      some(place) =>
        position_at(segments, at) == place.position and place.cell == cell_at(place.position)
      none => position_at(segments, at) is none
    }

    match role(segment) {
      :message_header => {
        if plan.heading.reference is not none { plans.push(replace(edit plan, Plan {})) }
        plan.heading.reference = segment.field(1)
        stowage = none
      }
      :envelope => stowage = none
      :transport => plan.heading.read_transport(segment)
      :departure_port => plan.heading.departure_port = segment.field(2)
      :next_port => plan.heading.next_port = segment.field(2)
      :position => stowage = read_stowage(segment, segments[at + 1..], edit findings)
      :weight | :load_port | :discharge_port => if stowage is none {
        findings.error(segment.number, "{excerpt(segment)} has no position (LOC+147) before it")
      }
      :equipment => {
        container = read_equipment(segment, edit stowage, edit findings)
        prove entries([container]) == [entry_at(segments, at)]
        plan.containers.push(container)
      }
      :unread => plan.unread.increment(unread_label(segment))
      :foreign => findings.error(segment.number, "{excerpt(segment)} isn't a BAPLIE 2.2 segment")
    }
  }

  if plan.heading.reference is not none or not plan.containers.is_empty() { plans.push(plan) }
  plans
}

fn Heading.read_transport(edit self, segment: Segment) {
  (call_sign, name) = (segment.field(8), segment.field(8, 3))
  @vessel = if name.is_empty() { call_sign } else { name }
  @voyage = segment.field(2)
}

fn read_stowage(location: Segment, following: [Segment], edit findings: Findings) -> Stowage {
  claim result.position == location.field(2) and result.cell == cell_at(result.position)

  end = following.find_where(segment => role(segment) is :position | :message_header | :envelope)
  group = following[..end else following.size]
  position = location.field(2)
  cell = read_cell(location, edit findings)
  if not group.any(segment => segment.tag() == "EQD") {
    findings.error(location.number, "position \"{position}\" has no equipment (EQD)")
  }

  measurements = group.filter(segment => role(segment) == :weight)
  if measurements.is_empty() {
    findings.error(location.number, "position \"{position}\" has no weight (MEA+WT or MEA+VGM)")
  }

  Stowage {
    position,
    cell,
    kilograms: weights.read_kilograms(measurements, edit findings),
    load_port: port_in(group, :load_port),
    discharge_port: port_in(group, :discharge_port),
  }
}

// Six digits may lack the bay's first zero, as some senders write it, or any other digit. So that's
// an error, but placing the container lets more of its clashes be found.
fn read_cell(location: Segment, edit findings: Findings) -> Cell? {
  claim result == cell_at(location.field(2))
  claim is_seven_digits(location.field(2)) or findings.has_error()

  (position, format) = (location.field(2), location.field(2, 2))
  cell = (Cell.parse(position) else Cell.parse("0{position}")) else {
    findings.error(location.number, "position \"{position}\" isn't a bay, row and tier (BBBRRTT)")
    return none
  }

  if position.size == 6 {
    findings.error(
      location.number,
      "position \"{position}\" has only six digits, and is read as {cell.code()}",
    )
  } else if format is not "" | "5" {
    findings.warning(location.number, "{excerpt(location)} is read as ISO position {cell.code()}")
  }

  cell
}

fn port_in(group: [Segment], wanted: Role) -> Text {
  location = group.first_where(segment => role(segment) == wanted) else return ""
  location.field(2)
}

fn read_equipment(segment: Segment, edit stowage: Stowage?, edit findings: Findings) -> Container {
  var container = Container {
    segment: segment.number,
    number: segment.field(2),
    kind: as_kind(segment.field(1)),
    is_attached: segment.tag() == "EQA",
    size_type: as_code(segment.field(3)),
  }

  if edit stowage is some(place) {
    container.position = place.position
    container.cell = place.cell
    container.load_port = place.load_port
    container.discharge_port = place.discharge_port

    // The weight is for the whole position, so only its first EQD gets it.
    if not container.is_attached { container.kilograms = place.kilograms.take() }
  } else {
    findings.error(segment.number, "{container.name()} has no position (LOC+147) before it")
  }

  container
}

fn unread_label(segment: Segment) -> Text {
  if segment.tag() is "LOC" | "MEA" { "{segment.tag()}+{segment.field(1)}" } else { segment.tag() }
}

// A file that isn't EDIFACT may be one huge segment, so this quotes only a line's worth.
fn excerpt(segment: Segment) -> Text {
  whole = segment.display()
  start = whole.first_bytes(60)
  if start.size < whole.size { "\"{start}...\"" } else { "\"{whole}\"" }
}
