fn missing_terminators(input: Str) -> List<Text> {
  var findings = Findings {}
  segments = edifact.split(input, edit findings)
  check(segments, edit findings)
  findings.lines()
}

test "a terminator seems to be missing just where a whole element ends in the tag, before CN" {
  expect missing_terminators(each("A+EQD+CN'", "A+1:éEQD+CN+'", "UNA:|.? 'A|1EQD|CN'"))
    == ["error: segment 1: a terminator seems to be missing before EQD"]
  expect missing_terminators(each("'", "AEQD+CN'", "A+EQD'", "A+EQD:1+CN'", "A+eqd+CN'")).is_empty()
  expect missing_terminators("A+EQD{each("?+CN", ":CN", "++CN", "+CN:", "+CN ", "+cn", "+BB")}'")
    .is_empty()
}
