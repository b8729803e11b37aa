fn stowed(number: Str, size_type: Str, position: Str) -> Container {
  Container { segment: 1, number, size_type, position, cell: Cell.parse(position) }
}

fn reported(containers: [Container]) -> List<Text> {
  var findings = Findings {}
  report_clashes(containers, edit findings)
  findings.all.map(finding => finding.message)
}

const forty = stowed("F", "42G1", "0020182")

test "a forty-footer clashes with a twenty-footer in either adjoining bay, in either order" {
  position = each("0010182", "0030182")
  twenty = stowed("T", "22G1", position)
  expect reported([forty, twenty])
    == ["clash in {position}: F (40 ft at 0020182) and T (20 ft at {position})"]
  expect reported([twenty, forty])
    == ["clash in {position}: T (20 ft at {position}) and F (40 ft at 0020182)"]
}

test "another bay, row or tier is no clash" {
  expect reported([forty, stowed("T", "22G1", each("0050182", "0030282", "0030184", ""))])
    .is_empty()
  expect reported([forty, stowed("G", "42G1", "0060182")]).is_empty()
  expect reported([stowed("S", "22G1", "0010182"), stowed("T", "22G1", "0030182")]).is_empty()
}

test "a clash names everything in the space" {
  expect reported([forty, stowed("G", "L5G1", "0040182"), stowed("U", "", "0030182")])
    == ["clash in 0030182: F (40 ft at 0020182) and G (45 ft at 0040182) and U (? ft at 0030182)"]
}

test "attached equipment doesn't clash with its carrier" {
  expect reported([forty, Container { ..forty, is_attached: true }]).is_empty()
}

test "an attached flat rack neither carries breakbulk nor counts as a second rack" {
  rack = stowed("R", "42P3", "0020182")
  (attached, cargo) = (
    Container { ..rack, is_attached: true },
    Container { ..stowed("B", "", "0010182"), kind: "BB" },
  )
  expect reported([rack, attached, cargo]).is_empty()
  expect reported([forty, attached, cargo])
    == ["clash in 0010182: F (40 ft at 0020182) and B (? ft at 0010182)"]
}
