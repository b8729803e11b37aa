// Puts together what the planner reads: each plan's paragraphs, and then the findings.
import ./baplie { Heading }
import ./closing { prints }
import ./diagrams
import ./display { or_dash }
import ./listing
import ./port_calls
import ./proofs/joining { joined_contains_each }
import ./rotation { Rotation }
import ./validation { validate, validate_with }

part specs/report, proofs/report

// What's only done if it's asked for. That includes the stacks, since a plan of one carrier's cargo
// has gaps.
pub data Extras { stacks: Bool = false, rotation: Rotation? = none, max_findings: Size? = none }

fn Extras.checks_stacks(self) -> Bool { @stacks or @rotation is not none }

pub data Report { text: Text, is_valid: Bool }

pub fn build(input: [u8], extras: Extras = Extras {}) -> Report {
  spec found = validate_with(input, extras.checks_stacks()).findings
  claim result.is_valid == not found.has_error()
  claim if result.is_valid { baplie.has_whole_positions(validate(input).segments) }
  claim every finding in found.all {
    if extras.max_findings is none or finding.is_clash { prints(result.text, finding) }
  }

  claim result.text.ends_with(closing.verdict(found) + "\n")
  claim result.text.ends_with(closing.lay_out(found, extras.max_findings) + "\n")
  claim every plan in validate(input).plans {
    plan.containers.is_empty() or result.text.contains(listing.list(plan.containers))
  }

  // Whatever the extras, it has every diagram and clash that it has without them. Only a limit can
  // keep another finding from being printed.
  claim every finding in validate(input).findings.all {
    if extras.max_findings is none or finding.is_clash { prints(result.text, finding) }
  }

  claim if validate(input).findings.has_error() { not result.is_valid }
  claim every plan in validate(input).plans, drawing in diagrams.draw(plan.containers) {
    result.text.contains(drawing)
  }

  validated = validate_with(input, extras.checks_stacks())
  var paragraphs = List<Text>()
  for at, plan in validated.plans {
    invariant every done in validated.plans[..at] {
      done.containers.is_empty() or paragraphs.has(listing.list(done.containers))
    }

    invariant every done in validated.plans[..at], drawing in diagrams.draw(done.containers) {
      paragraphs.has(drawing)
    }

    paragraphs.push(title(plan.heading))
    paragraphs.append(diagrams.draw(plan.containers))
    if not plan.containers.is_empty() { paragraphs.push(listing.list(plan.containers)) }
    paragraphs.push(listing.totals(plan))
    if extras.rotation is some(rotation) {
      paragraphs.push(port_calls.lay_out(plan.containers, rotation))
    }
  }

  // The findings come last, so that they're still on the screen after a long plan.
  paragraphs.push(closing.lay_out(validated.findings, extras.max_findings))
  proof joined_contains_each(paragraphs, "\n\n")
  Report { text: paragraphs.join("\n\n") + "\n", is_valid: validated.findings.count(:error) == 0 }
}

fn title(heading: Heading) -> Text {
  ship = "{or_dash(heading.vessel)}, voyage {or_dash(heading.voyage)}"
  leg = "{or_dash(heading.departure_port)} to {or_dash(heading.next_port)}"
  display.safe("Message {or_dash(heading.reference else "")}: vessel {ship}, from {leg}")
}
