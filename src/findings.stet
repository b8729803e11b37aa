// What validation has to say about the input. Every stage adds to one list, and carries on.
import ./display

part proofs/findings

pub type Severity = error | warning

// `segment` counts from 1. It's none for a finding about the input as a whole.
pub data Finding { severity: Severity, segment: Int?, message: Text, is_clash: Bool = false }

pub data Findings { all: List<Finding> = [] }

pub fn Findings.error(edit self, segment: Int?, take message: Text) {
  @all.push(Finding { severity: :error, segment, message })
}

pub fn Findings.warning(edit self, segment: Int?, take message: Text) {
  @all.push(Finding { severity: :warning, segment, message })
}

pub spec fn Findings.has_error(self) -> Bool {
  any finding in @all { finding.severity == :error }
}

// No stage may drop or change what an earlier one found.
pub spec fn Findings.extends(self, earlier: Findings) -> Bool { earlier.all.is_prefix_of(@all) }

// Returns a line for each finding, in the order of the input.
pub fn Findings.lines(self) -> List<Text> {
  claim result.size == @all.size and every finding in @all {
    any line in result { shows(line, finding) }
  }

  @in_order().map(finding => finding.line())
}

fn Findings.in_order(self) -> List<Finding> {
  @all.sorted_by(finding => finding.segment else Int.max_value())
}

pub data Choice { shown: Findings = Findings {}, hidden: Findings = Findings {} }

// Shows the first `limit` errors, and makes up that number with the first warnings. A clash is
// shown even beyond the limit, since it always has to name its containers.
pub fn Findings.choose(self, limit: Size) -> Choice {
  // Each finding is shown once or hidden, and never both.
  claim is_permutation(result.shown.all + result.hidden.all, @all)
  claim every finding in @all {
    if finding.is_clash { result.shown.all.has(finding) }
  }

  // Only clashes go beyond the limit, and no warning takes an error's place.
  claim result.shown.all.size >= min(limit, @all.size)
  claim result.shown.all.count(finding => not finding.is_clash) <= limit
  claim if result.hidden.has_error() {
    every finding in result.shown.all { finding.severity == :error or finding.is_clash }
  }

  ordered = @in_order()
  var choice = Choice {}, error_room: Int = limit, warning_room = limit - @count(:error)
  for at, finding in ordered {
    spec errors = ordered[..at].count(done => done.severity == :error)
    spec chosen = min(errors, limit) + min(at - errors, max(limit - @count(:error), 0))

    invariant error_room == limit - errors
      and warning_room == limit - @count(:error) - (at - errors)
    invariant every one: Finding {
      choice.shown.all.count_of(one) + choice.hidden.all.count_of(one)
        == ordered[..at].count_of(one)
    }

    invariant choice.shown.all.count(one => not one.is_clash) <= chosen <= choice.shown.all.size
    invariant if choice.hidden.has_error() { errors > limit }
    invariant every one in choice.shown.all {
      one.severity == :error or one.is_clash or @count(:error) < limit
    }

    edit room = if finding.severity == :error { error_room } else { warning_room }
    if room > 0 or finding.is_clash {
      choice.shown.all.push(finding)
    } else {
      choice.hidden.all.push(finding)
    }

    room -= 1
  }

  choice
}

pub spec fn is_printable(text: [u8]) -> Bool {
  every byte in text { ' ' <= byte <= '~' }
}

// It's one line, with the finding's severity and all that's printable of its message.
pub spec fn shows(line: Text, finding: Finding) -> Bool {
  not line.has('\n')
    and line.contains(if finding.severity == :error { "error: " } else { "warning: " })
    and every piece: Text {
      if is_printable(piece) and finding.message.contains(piece) { line.contains(piece) }
    }
}

// A message may quote the input, so this replaces what isn't safe to send to a terminal.
fn Finding.line(self) -> Text {
  claim shows(result, self)

  place = if @segment is some(number) { "segment {number}: " } else { "" }
  text = "{@severity.name}: {place}{@message}"
  safe = display.safe(text)
  proof printable_pieces_survive(text, safe)
  prove appears_at(text, if @severity == :error { "error: " } else { "warning: " }, 0)
  safe
}

pub fn Findings.count(self, severity: Severity) -> Int {
  @all.count(finding => finding.severity == severity)
}
