// What validation has to say about the input. Every stage adds to one list, and carries on.

pub type Severity = error | warning

// `segment` counts from 1. It's none for a finding about the input as a whole.
pub data Finding { severity: Severity, segment: Int?, message: Text }

pub data Findings { all: List<Finding> = [] }

pub fn Findings.error(edit self, segment: Int?, take message: Text) {
  @all.push(Finding { severity: :error, segment, message })
}

pub fn Findings.warning(edit self, segment: Int?, take message: Text) {
  @all.push(Finding { severity: :warning, segment, message })
}

pub spec fn Findings.has_error(self) -> Bool {
  any finding in @all { finding.severity == :error }
}

// No stage may drop or change what an earlier one found.
pub spec fn Findings.extends(self, earlier: Findings) -> Bool { earlier.all.is_prefix_of(@all) }

// Returns a line for each finding, in the order of the input.
pub fn Findings.lines(self) -> List<Text> {
  @all.sorted_by(finding => finding.segment else Int.max_value()).map(finding => finding.line())
}

fn Finding.line(self) -> Text {
  place = if @segment is some(number) { "segment {number}: " } else { "" }
  "{@severity.name}: {place}{@message}"
}

pub fn Findings.count(self, severity: Severity) -> Int {
  @all.count(finding => finding.severity == severity)
}
