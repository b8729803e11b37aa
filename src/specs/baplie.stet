// What the claims on `read_plans` mean, in terms of the segments that were sent.
part of baplie

import ../codes { code_for, kind_for }

// Every LOC+147 gives seven digits, whether or not anything is stowed there.
pub spec fn has_whole_positions(segments: [Segment]) -> Bool {
  every segment in segments {
    if segment.tag() == "LOC" and segment.field(1) == "147" { is_seven_digits(segment.field(2)) }
  }
}

spec fn is_seven_digits(position: [u8]) -> Bool {
  position.size == 7 and position.all(byte => byte is '0'..='9')
}

// All that decides whether a container clashes, and what it's called if it does.
pub spec data Entry {
  segment: Int,
  number: Text,
  kind: [u8],
  size_type: [u8],
  is_attached: Bool,
  position: Text,
  cell: Cell?,
}

pub spec fn entries(listed: [Container]) -> [Entry] {
  listed.map(container => Entry {
    segment: container.segment,
    number: container.number,
    kind: container.kind.bytes,
    size_type: container.size_type.bytes,
    is_attached: container.is_attached,
    position: container.position,
    cell: container.cell,
  })
}

pub spec fn entries_in(plans: [Plan], message: Int) -> [Entry] {
  if 0 <= message < plans.size { entries(plans[message].containers) } else { [] }
}

// The equipment that the first `count` segments give for one message.
pub spec fn entries_sent(segments: [Segment], count: Int, message: Int) -> [Entry] {
  require 0 <= count <= segments.size

  range_list(0, count)
    .filter(at => segments[at].tag() is "EQD" | "EQA" and message_at(segments, at) == message)
    .map(at => entry_at(segments, at))
}

pub spec fn entry_at(segments: [Segment], at: Int) -> Entry {
  require 0 <= at < segments.size

  position = position_at(segments, at) else ""
  Entry {
    segment: segments[at].number,
    number: segments[at].field(2),
    kind: kind_for(segments[at].field(1)),
    size_type: code_for(segments[at].field(3)),
    is_attached: segments[at].tag() == "EQA",
    position,
    cell: cell_at(position),
  }
}

// Messages count from 0.
pub spec fn message_at(segments: [Segment], at: Int) -> Int {
  require 0 <= at <= segments.size

  max(headers_before(segments, at) - 1, 0)
}

spec fn headers_before(segments: [Segment], at: Int) -> Int {
  require 0 <= at <= segments.size

  segments[..at].count(segment => segment.tag() == "UNH")
}

// What the latest LOC+147 says, unless an envelope has opened or closed since.
pub spec fn position_at(segments: [Segment], at: Int) -> Text? {
  require 0 <= at <= segments.size

  if at == 0 { return none }
  previous = segments[at - 1]
  if previous.tag() == "LOC" and previous.field(1) == "147" { return previous.field(2) }
  if previous.tag() is "UNB" | "UNH" | "UNT" | "UNZ" { none } else { position_at(segments, at - 1) }
}

pub spec fn cell_at(position: [u8]) -> Cell? {
  cells.spelled_by(if position.size == 6 { ['0'] + position } else { position })
}
