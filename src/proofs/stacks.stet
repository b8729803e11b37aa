// Why the map of claimed spaces is enough to find a unit in mid-air.
part of stacks

spec fn are_claimed(claimed: Map<Cell, List<Size>>, containers: [Container]) -> Bool {
  every space: Cell {
    claimed.has(space) == any other in containers { occupancy.occupies(other, space) }
  }
}

spec fn is_claimed_under(space: Cell, claimed: Map<Cell, List<Size>>, reach: Int) -> Bool {
  any low: Cell { claimed.has(low) and is_under(low, space, reach) }
}

spec fn is_gap(space: Cell, claimed: Map<Cell, List<Size>>) -> Bool {
  is_claimed_under(space, claimed, 99) and not is_claimed_under(space, claimed, 2)
}

spec fn has_gap(container: Container, claimed: Map<Cell, List<Size>>) -> Bool {
  not container.is_breakbulk() and any space: Cell {
    occupancy.occupies(container, space) and is_gap(space, claimed)
  }
}

proof fn gap_is_mid_air(
  containers: [Container],
  claimed: Map<Cell, List<Size>>,
  container: Container,
) {
  require are_claimed(claimed, containers)
  claim has_gap(container, claimed) == is_in_mid_air(containers, container)

  prove every space: Cell {
    is_claimed_under(space, claimed, 2) == has_under(containers, space, 2)
  }

  prove every space: Cell {
    is_claimed_under(space, claimed, 99) == has_under(containers, space, 99)
  }
}
