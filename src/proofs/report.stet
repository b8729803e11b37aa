// The steps that carry a clash from its segments to the printed text.
part of report

proof fn joined_contains_each(lines: [[u8]], separator: [u8]) {
  claim every line in lines { lines.join(separator).contains(line) }
}

// Returns where an EQD segment's container is in its plan.
spec fn index_in_plan(validated: Validated, at: Size) -> Int {
  require at < validated.segments.size

  baplie.entries_sent(validated.segments, at, baplie.message_at(validated.segments, at)).size
}

proof fn equipment_is_listed(segments: [Segment], at: Int, count: Int) {
  require 0 <= at < count <= segments.size, segments[at].tag() == "EQD"

  spec message = baplie.message_at(segments, at)
  claim baplie.entries_sent(segments, count, message)
      .get(baplie.entries_sent(segments, at, message).size)
    == baplie.entry_at(segments, at)
}

proof fn clash_is_an_error(
  validated: Validated,
  forty: Size,
  twenty: Size,
  forty_at: Cell,
  twenty_at: Cell,
) {
  spec segments = validated.segments

  require holds_what_was_sent(validated) and reports_every_clash(validated)
  require are_side_by_side(segments, forty, twenty, forty_at, twenty_at)

  claim any finding in validated.findings.all {
    finding.severity == :error
      and quotes(finding.message, segments[forty].field(2))
      and quotes(finding.message, segments[twenty].field(2))
  }

  equipment_is_listed(segments, forty, segments.size)
  equipment_is_listed(segments, twenty, segments.size)
  message = baplie.message_at(segments, forty)
  prove baplie.entries_in(validated.plans, message)
    == baplie.entries_sent(segments, segments.size, message)
  listed = validated.plans[message].containers
  (long, short) = (index_in_plan(validated, forty), index_in_plan(validated, twenty))
  prove baplie.entries(listed)[long] == baplie.entry_at(segments, forty)
  prove baplie.entries(listed)[short] == baplie.entry_at(segments, twenty)
  shared_space = if twenty_at.bay % 2 == 1 { twenty_at } else { forty_at }
  prove occupancy.occupies(listed[long], shared_space)
    and occupancy.occupies(listed[short], shared_space)
  prove occupancy.are_reported(listed, validated.findings)
  prove any finding in validated.findings.all {
    occupancy.is_clash_error(finding, listed[long], listed[short])
  }
}
