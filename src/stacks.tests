import ./report { Extras }
import ./samples { message, stow }

// The findings that are printed for these groups, apart from the warnings about their numbers.
fn found(groups: [(Str, Str)]) -> List<Text> {
  input = message(groups.map(group => stow(group.0, "GBFXT", group.1)))
  text = report.build(input, Extras { stacks: true }).text
  text.lines()
    .filter(line => line.contains(": segment ") and not line.ends_with("seven digits"))
    .map(line => copy line)
}

test "just under is one or two tiers lower, in the hold or on deck" {
  (low, high, is_floating) = each(
    ("00", "01", false),
    ("00", "02", false),
    ("00", "03", true),
    ("02", "69", true),
    ("02", "70", false),
    ("69", "74", false),
    ("70", "72", false),
    ("70", "73", true),
    ("70", "99", true),
  )
  gap = "error: segment 11: A at 00101{high} has nothing under it in bay 001"
  expect found([("00101{high}", "CN+A+22G1"), ("00101{low}", "CN+B+22G1")]).join("\n")
    == if is_floating { gap } else { "" }
}

test "a gap is reported after the unit's other findings, by rising bay, as the list names it" {
  expect found([("0050182", "CN+A+22G1"), ("030186", "CN++42G1")])[1..] == [
    "error: segment 16: (unnumbered, segment 16) is 40 ft and needs an even bay, but is at 0030186",
    "warning: segment 16: the container has no number",
    "warning: segment 16: (unnumbered, segment 16) at 0030186 has nothing under it in bay 001",
    "warning: segment 16: (unnumbered, segment 16) at 0030186 has nothing under it in bay 003",
    "error: segment 16: (unnumbered, segment 16) at 0030186 has nothing under it in bay 005",
  ]
}

test "breakbulk needs nothing under it, and holds up what's on it" {
  expect found([("0010182", "CN+A+22G1"), ("0010186", "BB+B"), ("0010188", "CN+C+22G1")]).is_empty()
}

test "a twenty-footer on several long units gets one error, which names the first sent" {
  (first, second) = each(("0020182", "0040183"), ("0040183", "0020182"))
  lines = found([("0030184", "CN+T+22G1"), (first, "CN+A+32G1"), (second, "CN+B+42G1")])
  expect lines.filter(line => line.starts_with("error: "))
    == ["error: segment 11: T at 0030184 is 20 ft and stands on A at {first}"]
}

test "a twenty-footer in an even bay is checked in both stacks, with its gap first" {
  expect found([("0020182", "CN+F+42G1"), ("0040184", "CN+T+22G1")]) == [
    "error: segment 16: T is 20 ft and needs an odd bay, but is at 0040184",
    "warning: segment 16: T at 0040184 has nothing under it in bay 005",
    "error: segment 16: T at 0040184 is 20 ft and stands on F at 0020182",
  ]
}

test "each message is judged alone" {
  floating = message([stow("0010182", "", "CN+A+22G1"), stow("0010186", "", "CN+B+22G1")])
  between = message([stow("0020184", "", "CN+C+42G1")])
  text = report.build(each(floating + between, between + floating), Extras { stacks: true }).text
  expect text.contains("B at 0010186 has nothing under it in bay 001\n")
  expect text.contains("\nINVALID: 1 error,")
}
