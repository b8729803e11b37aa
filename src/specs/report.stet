// The rules about a whole report that no one function's claims state.
part of report

import ../cells { Cell }
import ../codes { code_for }
import ../edifact { Segment }
import ../findings { is_printable }

// The rule in SPEC.md, from the segments that were sent to the text that's printed.
pub proof fn long_beside_twenty_is_printed(
  input: [u8],
  extras: Extras,
  long: Size,
  twenty: Size,
  long_at: Cell,
  twenty_at: Cell,
) {
  spec segments = validate(input).segments

  require are_side_by_side(segments, long, twenty, long_at, twenty_at)

  claim if build(input, extras) returns report {
    not report.is_valid and any line: Text {
      report.text.contains(line)
        and not line.has('\n')
        and line.contains("error: ")
        and quotes(line, segments[long].field(2))
        and quotes(line, segments[twenty].field(2))
    }
  }

  clash_is_an_error(validate(input), long, twenty, long_at, twenty_at)
}

spec fn are_side_by_side(
  segments: [Segment],
  long: Size,
  twenty: Size,
  long_at: Cell,
  twenty_at: Cell,
) -> Bool {
  long < segments.size
    and twenty < segments.size
    and stows(segments, long, long_at)
    and stows(segments, twenty, twenty_at)
    and cells.is_long_type(code_for(segments[long].field(3)))
    and code_for(segments[twenty].field(3)).starts_with("2")
    and baplie.message_at(segments, long) == baplie.message_at(segments, twenty)
    and cells.adjoins(long_at, twenty_at)
}

// The segment at `at` is an EQD, under a LOC+147 for this cell.
spec fn stows(segments: [Segment], at: Size, cell: Cell) -> Bool {
  require at < segments.size

  segments[at].tag() == "EQD"
    and baplie.position_at(segments, at) is some(position)
    and baplie.cell_at(position) == cell
}

// A number is printed just as it was sent, unless it's blank or has other than printable ASCII.
spec fn quotes(line: Text, number: Str) -> Bool {
  number.is_blank() or not is_printable(number) or line.contains(number)
}

pub proof fn limit_keeps_the_verdict(input: [u8], extras: Extras, limit: Size) {
  spec unlimited = Extras { ..extras, max_findings: none }
  spec limited = Extras { ..extras, max_findings: limit }

  claim if build(input, unlimited) returns whole {
    if build(input, limited) returns short {
      last_line = closing.verdict(validate_with(input, extras.checks_stacks()).findings) + "\n"
      short.is_valid == whole.is_valid
        and short.text.ends_with(last_line)
        and whole.text.ends_with(last_line)
    }
  }
}
