// Reads an interchange, and runs every check on it.
import ./baplie { Plan }
import ./containers
import ./edifact { Segment }
import ./envelope
import ./findings { Findings }
import ./occupancy
import ./stacks
import ./terminators

// The input as it was read, and all that's wrong with it. Only claims need the segments, and
// keeping them while the report is laid out would take half as much memory again.
pub data Validated { segments: ProofOnly<List<Segment>>, plans: List<Plan>, findings: Findings }

pub spec fn holds_what_was_sent(validated: Validated) -> Bool {
  segments = validated.segments
  every message: Size {
    baplie.entries_in(validated.plans, message)
      == baplie.entries_sent(segments, segments.size, message)
  }
}

pub spec fn reports_every_clash(validated: Validated) -> Bool {
  every plan in validated.plans { occupancy.are_reported(plan.containers, validated.findings) }
}

pub fn validate(input: [u8]) -> Validated {
  claim every parts: List<edifact.Part> {
    if edifact.is_sent(input, parts) {
      result.segments.map(segment => segment.elements) == edifact.segments_in(parts)
    }
  }

  claim holds_what_was_sent(result) and reports_every_clash(result)
  claim envelope.is_complete(result.segments) or result.findings.has_error()
  claim baplie.has_whole_positions(result.segments) or result.findings.has_error()

  var findings = Findings {}
  segments = edifact.split(input, edit findings)
  terminators.check(segments, edit findings)
  envelope.check(segments, edit findings)
  plans = baplie.read_plans(segments, edit findings)
  for at, plan in plans {
    invariant every done in plans[..at] { occupancy.are_reported(done.containers, findings) }

    containers.check(plan.containers, edit findings)
    occupancy.report_clashes(plan.containers, edit findings)
  }

  Validated { segments: proof_only(segments), plans, findings }
}

pub fn validate_with(input: [u8], checks_stacks: Bool) -> Validated {
  // Checking the stacks only adds findings, and without that, nothing changes.
  claim identical(result.plans, validate(input).plans)
  claim result.findings.extends(validate(input).findings)
  claim checks_stacks or result.findings == validate(input).findings

  claim result.findings.has_error()
    == (validate(input).findings.has_error()
      or checks_stacks and any plan in result.plans { stacks.has_fault(plan.containers) })

  var validated = validate(input)
  if checks_stacks {
    for plan in validated.plans { stacks.check(plan.containers, edit validated.findings) }
  }

  validated
}
