import ./edifact

fn weighed(input: Str) -> (Int?, Text) {
  var findings = Findings {}
  segments = edifact.split(input, edit findings)
  kilograms = read_kilograms(segments, edit findings)
  (kilograms, findings.lines().join("\n"))
}

test "weights are rounded to kilograms" {
  expect to_kilograms("24000", "KGM") == 24_000
  expect to_kilograms(each("2200.5", "2201,49"), "KGM") == 2201
  expect to_kilograms("67200", "LBR") == 30_481
  expect to_kilograms("999999999999999999", "KGM") == 999_999_999_999_999_999
  expect to_kilograms(".999999999999999999", "KGM") == 1
}

test "what isn't a weight is refused" {
  expect to_kilograms(each("", ".", "-5", "1e3", "1,000.5", "1000000000000000000"), "KGM") is none
  expect to_kilograms("24", each("", "TNE")) is none
}

test "the verified mass wins, in either order" {
  expect weighed("MEA+WT++KGM:1'MEA+VGM++KGM:2'") == (2, "")
  expect weighed("MEA+VGM++KGM:2'MEA+WT++KGM:1'") == (2, "")
  expect weighed("") == (none, "")
}

test "a weight that isn't used for a fault is reported" {
  expect weighed("MEA+WT++KGM:1'MEA+VGM++KGM:x'")
    == (1, `error: segment 2: weight "KGM:x" isn't a number of KGM or LBR`)
  expect weighed("MEA+WT++KGM:1'MEA+WT++KGM:2'")
    == (1, "error: segment 2: a second MEA+WT for one position is ignored")
}
