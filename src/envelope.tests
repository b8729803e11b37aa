import ./edifact

const unb = "UNB+UNOA:2+FROM+TO+270106:0800+I1'"
const unh = "UNH+M1+BAPLIE:D:95B:UN:SMDG22'"
const message = "{unh}BGM++1+9'UNT+3+M1'"

fn problems(input: Str) -> List<Text> {
  var findings = Findings {}
  segments = edifact.split(input, edit findings)
  check(segments, edit findings)
  findings.lines()
}

test "whole envelopes pass" {
  expect problems("{unb}{message}UNZ+1+I1'").is_empty()
  expect problems("UNA:+.? '{unb}{message}{message}UNZ+2+I1'{unb}{message}UNZ+1+I1'").is_empty()
}

test "an interchange that's cut short anywhere has an error" {
  whole = "{unb}{message}UNZ+1+I1'"
  expect problems(whole[..each(0..whole.size)]).any(line => line.starts_with("error"))
}

test "trailers have to agree with what they close" {
  expect problems("{unb}{unh}UNT+3+M2'UNZ+x+I2'") == [
    `error: segment 3: UNT's segment count is "3", but should be 2`,
    `error: segment 3: UNT's reference is "M2", but UNH's is "M1"`,
    `error: segment 4: UNZ's message count is "x", but should be 1`,
    `error: segment 4: UNZ's reference is "I2", but UNB's is "I1"`,
  ]
}

test "headers and trailers come in pairs" {
  expect problems(message) == ["error: segment 1: UNH has no UNB before it"]
  expect problems("{unb}{message}") == ["error: segment 1: UNB is never closed by UNZ"]
  expect problems("{unb}{unh}{message}UNZ+2+I1'")
    == ["error: segment 2: UNH is never closed by UNT"]
  expect problems("{unb}{unh}UNZ+1+I1'UNT+2+M1'") == [
    "error: segment 2: UNH is never closed by UNT",
    "error: segment 4: UNT has no UNH before it",
  ]
}

test "a run of segments outside a message is one error" {
  expect problems("{unb}{message}LOC+147'EQD+CN'UNZ+1+I1'")
    == ["error: segment 5: data begins here outside any message (UNH to UNT)"]
}

test "headers are checked" {
  whole = "{unb}{message}UNZ+1+I1'"
  expect problems(whole.replace("FROM", "")) == ["error: segment 1: UNB has no sender"]
  expect problems(whole.replace("M1", "")) == ["error: segment 2: UNH has no reference"]
  expect problems(whole.replace("95B", "13B"))
    == [`error: segment 2: the message type is "BAPLIE:D:13B:UN", not BAPLIE:D:95B:UN`]
  expect problems(whole.replace("SMDG22", "SMDG20"))
    == [`warning: segment 2: version "SMDG20" is read as if it were SMDG22`]
}

test "an interchange that's cut short isn't hidden by the next one" {
  expect problems("{unb}{message}{unb}{message}UNZ+1+I1'")
    == ["error: segment 1: UNB is never closed by UNZ"]
}

test "each of UNB's fields is required" {
  (field, name) = each(
    ("UNOA:2", "syntax identifier"),
    ("TO", "recipient"),
    ("270106:0800", "date"),
    ("I1", "reference"),
  )
  expect problems("{unb}{message}UNZ+1+I1'".replace(field, ""))
    == ["error: segment 1: UNB has no {name}"]
}

test "no segment of two interchanges can be lost or repeated without an error" {
  var segments = "{unb}{message}{message}UNZ+2+I1'".repeat(2).split('\'').map(text => "{text}'")
  _ = segments.pop()
  at = each(0..segments.size)
  if each(false, true) { segments.insert(at, segments[at]) } else { _ = segments.remove(at) }
  expect problems(segments.join("")).any(line => line.starts_with("error"))
}
