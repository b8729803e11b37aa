const sound = Container {
  segment: 7,
  number: "CSQU3054383",
  size_type: "22G1",
  cell: Cell { bay: 1, row: 1, tier: 82 },
}

fn problems(containers: [Container]) -> Text {
  var findings = Findings {}
  check(containers, edit findings)
  findings.lines().join("\n")
}

test "numbers are checked against ISO 6346" {
  expect problems([Container { ..sound, number: each("CSQU3054383", "CSQU 305438 3") }]) == ""
  expect problems([Container { ..sound, number: "CSQU3054384" }])
    == "warning: segment 7: CSQU3054384 should have the check digit 3"
  expect problems([Container { ..sound, number: "CSQ_3054383" }])
    == "warning: segment 7: CSQ_3054383 isn't four letters and seven digits"
}

// The letters add up to 150, and the 8 adds 8 * 512. That's 4,246, or 386 * 11. With a 6, it's
// 3,222.
test "a remainder of 0 or 10 gives the check digit 0" {
  expect number_fault(each("AAAA0000080", "AAAA0000060")) is none
}

test "a container can't be aboard twice" {
  expect problems([sound, Container { ..sound, segment: 9, number: "csqu 3054383" }])
    == "error: segment 9: csqu 3054383 is already in the plan, at segment 7"
}

test "unnumbered containers and breakbulk aren't duplicates" {
  unnumbered = Container { ..sound, number: each("", "  ", "\t") }
  warning = "warning: segment 7: the container has no number"
  expect problems([unnumbered, unnumbered]) == "{warning}\n{warning}"

  crane = Container { ..sound, kind: "BB", number: "DEHAM00001", size_type: "" }
  expect problems([crane, crane]) == ""
}

test "the length has to be known, and to suit the bay" {
  expect problems([Container { ..sound, size_type: "42G1" }])
    == "error: segment 7: CSQU3054383 is 40 ft and needs an even bay, but is at 0010182"
  expect problems([Container { ..sound, cell: Cell.parse("0020182") }])
    == "error: segment 7: CSQU3054383 is 20 ft and needs an odd bay, but is at 0020182"
  expect problems([Container { ..sound, size_type: "" }])
    == `warning: segment 7: CSQU3054383 has size-type "", whose length isn't known`
}

test "a container that's also attached to another is aboard twice" {
  expect problems([sound, Container { ..sound, segment: 9, is_attached: true }])
    == "error: segment 9: CSQU3054383 is already in the plan, at segment 7"
}

test "other equipment's length has to suit the bay too" {
  expect problems([Container { ..sound, kind: "CH", size_type: "L5G1" }])
    == "error: segment 7: CSQU3054383 is 45 ft and needs an even bay, but is at 0010182"
}

test "a flat rack is a container with P or 6 as its size-type's third character" {
  expect Container { ..sound, size_type: each("22P1", "4263", "L5P", "2éP1") }.is_flat_rack()
  expect not Container {
    ..sound,
    size_type: each("", "P2G1", "26G1", "22GP", "22p1", "é6G1"),
  }.is_flat_rack()

  expect not Container { ..sound, kind: each("BB", "TE"), size_type: "22P1" }.is_flat_rack()
}

test "breakbulk has kind BB and a blank size-type" {
  expect Container { ..sound, kind: "BB", size_type: each("", " ", "\t") }.is_breakbulk()
  expect not Container { ..sound, kind: "BB", size_type: each("22P1", "X") }.is_breakbulk()
  expect not Container { ..sound, kind: each("CN", "TE"), size_type: "" }.is_breakbulk()
}
