// Checks the envelopes: UNB to UNZ around an interchange, and UNH to UNT around each message.
import ./edifact { Segment }
import ./findings { Findings }

// `count` is what the trailer has to state: an interchange's messages, or a message's segments.
data Envelope { opened_at: Int, reference: Text, count: Int }

type Checker { interchange: Envelope? = none, message: Envelope? = none }

// Nothing is missing from the end, or from inside a message: the last segment is UNZ, and each UNH
// has a UNT that counts the segments from one to the other.
pub spec fn is_complete(segments: [Segment]) -> Bool {
  segments.size > 0
    and segments[segments.size - 1].tag() == "UNZ"
    and every header in 0..segments.size { is_closed(segments, header, segments.size) }
}

spec fn is_closed(segments: [Segment], header: Int, end: Int) -> Bool {
  require 0 <= header < end <= segments.size

  segments[header].tag() != "UNH" or any trailer in header..end {
    segments[trailer].tag() == "UNT"
      and segments[trailer].field(1).parse_digits(10) == trailer - header + 1
  }
}

pub fn check(segments: [Segment], edit findings: Findings) {
  claim findings.extends(old findings)
  claim is_complete(segments) or findings.has_error()

  var checker = Checker {}, was_outside = false
  for at, segment in segments {
    invariant findings.has_error() or not was_outside
    invariant findings.has_error() or checker.message is none or checker.interchange is not none
    invariant findings.has_error()
      or at == 0
      or checker.interchange is not none
      or segments[at - 1].tag() == "UNZ"
    invariant findings.has_error() or every header in 0..at {
      is_closed(segments, header, at) or checker.message is some(open) and open.count == at - header
    }

    if edit checker.message is some(message) { message.count += 1 }

    if segment.follows_advice and segment.tag() != "UNB" {
      findings.error(segment.number, "there's a UNA before this segment, which isn't UNB")
    }

    var is_outside = false
    match segment.tag() {
      "UNB" => checker.open_interchange(segment, edit findings)
      "UNH" => checker.open_message(segment, edit findings)
      "UNT" => check_trailer(segment, checker.message.take(), "UNH", "segment", edit findings)
      "UNZ" => {
        checker.abandon_message(edit findings)
        check_trailer(segment, checker.interchange.take(), "UNB", "message", edit findings)
      }
      else => is_outside = checker.message is none
    }

    if is_outside and not was_outside {
      findings.error(segment.number, "data begins here outside any message (UNH to UNT)")
    }

    was_outside = is_outside
  }

  checker.abandon_interchange(edit findings)
  if not segments.any(segment => segment.tag() == "UNH") {
    findings.error(none, "the input has no message (UNH)")
  }
}

fn Checker.open_interchange(edit self, header: Segment, edit findings: Findings) {
  @abandon_interchange(edit findings)
  required = ["syntax identifier", "sender", "recipient", "date", "reference"]
  for index, name in required {
    if header.field(index + 1).is_empty() { findings.error(header.number, "UNB has no {name}") }
  }

  @interchange = Envelope { opened_at: header.number, reference: header.field(5), count: 0 }
}

fn Checker.open_message(edit self, header: Segment, edit findings: Findings) {
  @abandon_message(edit findings)
  if edit @interchange is some(interchange) {
    interchange.count += 1
  } else {
    findings.error(header.number, "UNH has no UNB before it")
  }

  if header.field(1).is_empty() { findings.error(header.number, "UNH has no reference") }
  check_message_type(header, edit findings)
  @message = Envelope { opened_at: header.number, reference: header.field(1), count: 1 }
}

// BAPLIE 2.0 and 2.1 use the same directory as 2.2, so they only earn a warning.
fn check_message_type(header: Segment, edit findings: Findings) {
  message_type = List.filled_by(4, component => header.field(2, component)).join(":")
  version = header.field(2, 4)
  if message_type != "BAPLIE:D:95B:UN" {
    findings.error(header.number, "the message type is \"{message_type}\", not BAPLIE:D:95B:UN")
  } else if version != "SMDG22" {
    findings.warning(header.number, "version \"{version}\" is read as if it were SMDG22")
  }
}

fn Checker.abandon_message(edit self, edit findings: Findings) {
  if @message.take() is some(open) { findings.error(open.opened_at, "UNH is never closed by UNT") }
}

fn Checker.abandon_interchange(edit self, edit findings: Findings) {
  @abandon_message(edit findings)
  if @interchange.take() is some(open) {
    findings.error(open.opened_at, "UNB is never closed by UNZ")
  }
}

fn check_trailer(
  trailer: Segment,
  open: Envelope?,
  header_tag: Str,
  counted: Str,
  edit findings: Findings,
) {
  tag = trailer.tag()
  envelope = open else {
    findings.error(trailer.number, "{tag} has no {header_tag} before it")
    return
  }

  (count, reference) = (trailer.field(1), trailer.field(2))
  if count.parse_digits(10) != envelope.count {
    findings.error(
      trailer.number,
      "{tag}'s {counted} count is \"{count}\", but should be {envelope.count}",
    )
  }

  if reference != envelope.reference {
    findings.error(
      trailer.number,
      "{tag}'s reference is \"{reference}\", but {header_tag}'s is \"{envelope.reference}\"",
    )
  }
}
