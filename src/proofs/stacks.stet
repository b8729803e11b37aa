// Why the map of claimed spaces is enough to find a unit in mid-air.
part of stacks

spec fn is_claimed_under(space: Cell, claimed: Map<Cell, List<Size>>, reach: Int) -> Bool {
  any low: Cell { claimed.has(low) and is_under(low, space, reach) }
}

spec fn is_gap(space: Cell, claimed: Map<Cell, List<Size>>) -> Bool {
  is_claimed_under(space, claimed, 99) and not is_claimed_under(space, claimed, 2)
}

spec fn has_gap(container: Container, claimed: Map<Cell, List<Size>>) -> Bool {
  not container.is_breakbulk() and any space: Cell {
    occupancy.occupies(container, space) and is_gap(space, claimed)
  }
}
