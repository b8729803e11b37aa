// The steps that carry a clash from its segments to the printed text.
part of report

import ../occupancy
import ../validation { Validated }

// Returns where an EQD segment's container is in its plan.
spec fn index_in_plan(validated: Validated, at: Size) -> Int {
  require at < validated.segments.size

  baplie.entries_sent(validated.segments, at, baplie.message_at(validated.segments, at)).size
}

proof fn equipment_is_listed(segments: [Segment], at: Int, count: Int) {
  require 0 <= at < count <= segments.size, segments[at].tag() == "EQD"

  spec message = baplie.message_at(segments, at)
  claim baplie.entries_sent(segments, count, message)
      .get(baplie.entries_sent(segments, at, message).size)
    == baplie.entry_at(segments, at)
}

proof fn clash_is_an_error(
  validated: Validated,
  long: Size,
  twenty: Size,
  long_at: Cell,
  twenty_at: Cell,
) {
  spec segments = validated.segments

  require validation.holds_what_was_sent(validated) and validation.reports_every_clash(validated)
  require are_side_by_side(segments, long, twenty, long_at, twenty_at)

  claim any finding in validated.findings.all {
    finding.severity == :error
      and finding.is_clash
      and quotes(finding.message, segments[long].field(2))
      and quotes(finding.message, segments[twenty].field(2))
  }

  equipment_is_listed(segments, long, segments.size)
  equipment_is_listed(segments, twenty, segments.size)
  message = baplie.message_at(segments, long)
  prove baplie.entries_in(validated.plans, message)
    == baplie.entries_sent(segments, segments.size, message)
  listed = validated.plans[message].containers
  (long_index, twenty_index) = (index_in_plan(validated, long), index_in_plan(validated, twenty))
  prove baplie.entries(listed)[long_index] == baplie.entry_at(segments, long)
  prove baplie.entries(listed)[twenty_index] == baplie.entry_at(segments, twenty)
  shared_space = if twenty_at.bay % 2 == 1 { twenty_at } else { long_at }
  prove occupancy.occupies(listed[long_index], shared_space)
    and occupancy.occupies(listed[twenty_index], shared_space)
  prove not listed[long_index].size_type.is_blank()
    and not listed[twenty_index].size_type.is_blank()
  prove occupancy.collide(listed, long_index, twenty_index, shared_space)
  prove occupancy.are_reported(listed, validated.findings)
  prove any finding in validated.findings.all {
    occupancy.is_clash_error(finding, listed[long_index], listed[twenty_index])
  }
}
