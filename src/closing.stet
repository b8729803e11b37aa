// Lays out the end of a report: the findings, a count of any that aren't shown, and the verdict.
import ./findings { Finding, Findings, shows }
import ./proofs/joining { joined_contains_each }

pub spec fn prints(text: Text, finding: Finding) -> Bool {
  any line: Text { text.contains(line) and shows(line, finding) }
}

pub fn lay_out(findings: Findings, max_findings: Size?) -> Text {
  claim every finding in findings.all {
    if max_findings is none or finding.is_clash { prints(result, finding) }
  }

  claim result.ends_with(verdict(findings))
  claim if max_findings is some(limit) {
    result == (shortened(findings, limit) + [verdict(findings)]).join("\n")
  }

  var lines = if max_findings is some(limit) {
    shortened(findings, limit)
  } else {
    findings.lines()
  }

  lines.push(verdict(findings))
  proof joined_contains_each(lines, "\n")
  lines.join("\n")
}

fn shortened(findings: Findings, limit: Size) -> List<Text> {
  // There's a line for each finding that's shown, and then one that counts any others.
  spec shown = findings.choose(limit).shown
  spec hidden = findings.choose(limit).hidden
  claim result
    == shown.lines() + if hidden.all.is_empty() { [] } else { ["Not shown: " + tally(hidden)] }

  choice = findings.choose(limit)
  var lines = choice.shown.lines()
  if not choice.hidden.all.is_empty() { lines.push("Not shown: {tally(choice.hidden)}") }
  lines
}

pub fn verdict(findings: Findings) -> Text {
  claim result.starts_with(if findings.has_error() { "INVALID: " } else { "VALID: " })

  word = if findings.count(:error) == 0 { "VALID" } else { "INVALID" }
  "{word}: {tally(findings)}"
}

fn tally(findings: Findings) -> Text {
  "{findings.count(:error).with_noun("error")}, {findings.count(:warning).with_noun("warning")}"
}
