fn stowed(size_type: Str, position: Str, kilograms: Int?) -> Container {
  Container { segment: 1, number: "A", size_type, position, cell: Cell.parse(position), kilograms }
}

test "bays share a grid, and a forty-footer is in both of its bays" {
  drawings = draw([
    stowed("22G1", "0030082", 1000),
    stowed("42G1", "0020082", 28_500),
    stowed("22G1", "0010202", 2499),
    stowed("22G1", "0010306", 21_000),
  ])
  expect drawings[1..].join("\n") == """
    Bay 001
          04   02   00   01   03
      82   .    .  <29>   .    .
    deck ========================
      06   .    .    .    .  [21]
      04   .    .    .    .    .
      02   .  [ 2]   .    .    .
    Bay 003
          04   02   00   01   03
      82   .    .  XXXX   .    .
    deck ========================
      06   .    .    .    .    .
      04   .    .    .    .    .
      02   .    .    .    .    .
    """
}

test "a mark shows what's in doubt" {
  expect mark(stowed("22G1", "0010182", none), []) == "[--]"
  expect mark(stowed("L5G1", "0020182", 99_500), [99_500]) == "<++>"
  expect mark(stowed(each("", "42G1"), "0010182", 99_499), [99_499]) == "?99?"
}

test "a flat rack is drawn with the known weights in its space, however large" {
  (rack_weight, cargo_weight, expected): (Int?, Int?, Str) = each(
    (none, none, "[--]"),
    (none, 0, "[ 0]"),
    (2500, none, "[ 3]"),
    (2400, 10, "[ 3]"),
    (1, 999_999_999_999_999_999, "[++]"),
  )
  cargo = Container { ..stowed("", "0010182", cargo_weight), kind: "BB" }
  drawings = draw(List.filled(10, cargo) + [stowed("22P1", "0010182", rack_weight)])
  expect drawings[1].contains("\n  82   .  {expected}\n")
}

test "with nothing placed, nothing is drawn" { expect draw([stowed("22G1", "", 1)]).is_empty() }

test "the grid has room for every space" (first: Cell, others: List<Cell>) {
  spaces = others + [first]
  grid = Grid.around(spaces)
  for space in spaces {
    expect grid.rows.count(row => row == space.row) == 1
    expect (grid.deck_tiers + grid.hold_tiers).count(tier => tier == space.tier) == 1
  }
}

test "the deck begins at tier 70" {
  grid = Grid.around([Cell { bay: 1, row: 1, tier: 68 }, Cell { bay: 1, row: 1, tier: 70 }])
  expect grid.hold_tiers == [68] and grid.deck_tiers == [70]
}
