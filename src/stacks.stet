// Checks what each unit stands on. A stack is one odd bay and row, in the hold or on deck.
import ./cells { Cell }
import ./containers { Container }
import ./display
import ./findings { Findings }
import ./occupancy

part proofs/stacks

// Tiers go up in twos, or by one for a half-height container.
const max_tier_step = 2

// `low` is in the same stack as `high`, and is lower by no more than `reach` tiers.
spec fn is_under(low: Cell, high: Cell, reach: Int) -> Bool {
  low.bay == high.bay
    and low.row == high.row
    and (low.tier >= 70) == (high.tier >= 70)
    and 1 <= high.tier - low.tier <= reach
}

spec fn has_under(containers: [Container], space: Cell, reach: Int) -> Bool {
  any other in containers, low: Cell {
    occupancy.occupies(other, low) and is_under(low, space, reach)
  }
}

spec fn is_in_mid_air(containers: [Container], container: Container) -> Bool {
  not container.is_breakbulk() and any space: Cell {
    occupancy.occupies(container, space)
      and has_under(containers, space, 99)
      and not has_under(containers, space, 2)
  }
}

spec fn stands_on(container: Container, low: Cell) -> Bool {
  any space: Cell {
    occupancy.occupies(container, space) and is_under(low, space, 2)
  }
}

spec fn holds_long(containers: [Container], space: Cell) -> Bool {
  any other in containers {
    cells.is_long_type(other.size_type) and occupancy.occupies(other, space)
  }
}

spec fn is_twenty_on_long(containers: [Container], container: Container) -> Bool {
  container.size_type.starts_with("2")
    and any low: Cell { stands_on(container, low) and holds_long(containers, low) }
}

pub spec fn has_fault(containers: [Container]) -> Bool {
  any container in containers {
    is_in_mid_air(containers, container) or is_twenty_on_long(containers, container)
  }
}

pub fn check(containers: [Container], edit findings: Findings) {
  claim findings.extends(old findings)
  claim findings.has_error() == ((old findings).has_error() or has_fault(containers))

  claimed = occupancy.by_space(containers)
  long_units = first_long_units(containers)
  for at, container in containers {
    invariant findings.has_error()
      == ((old findings).has_error() or any done in containers[..at] {
        is_in_mid_air(containers, done) or is_twenty_on_long(containers, done)
      })

    check_support(container, claimed, edit findings)
    if container.length() == :twenty and first_just_under(container, long_units) is some(index) {
      findings.error(
        container.segment,
        "{locate(container)} is 20 ft and stands on {locate(containers[index])}",
      )
    }
  }
}

fn check_support(container: Container, claimed: Map<Cell, List<Size>>, edit findings: Findings) {
  claim findings.extends(old findings)
  claim findings.has_error() == ((old findings).has_error() or has_gap(container, claimed))

  // Breakbulk may overhang.
  if container.is_breakbulk() { return }

  spaces = occupancy.spaces_of(container)
  is_on_floor = spaces.all(space => drop_from(space, claimed) is none)
  if is_on_floor { return }

  for at, space in spaces {
    invariant findings.has_error()
      == ((old findings).has_error() or any done in spaces[..at] { is_gap(done, claimed) })

    drop = drop_from(space, claimed)
    if drop is some(tiers) and tiers <= max_tier_step { continue }

    // With nothing at all under this end, it may be on a step in the hull.
    message = "{locate(container)} has nothing under it in bay {space.bay.zero_pad(3)}"
    if drop is none {
      findings.warning(container.segment, message)
    } else {
      findings.error(container.segment, message)
    }
  }
}

// Returns how many tiers down the next unit in a space's stack is, or none if nothing is lower.
fn drop_from(space: Cell, claimed: Map<Cell, List<Size>>) -> Int? {
  claim (result is not none) == is_claimed_under(space, claimed, 99)
  claim (result is some(tiers) and tiers <= 2) == is_claimed_under(space, claimed, 2)

  for tier in reverse space.lowest_tier()..space.tier {
    invariant every low: Cell {
      if is_under(low, space, space.tier - tier) { not claimed.has(low) }
    }

    if claimed.has(Cell { ..space, tier }) { return space.tier - tier }
  }

  none
}

// Returns the index of the first unit of 30 ft or more in each space that has one. A space may be
// claimed by any number, so it isn't searched again for each twenty-footer over it.
fn first_long_units(containers: [Container]) -> Map<Cell, Size> {
  claim every space: Cell { result.has(space) == holds_long(containers, space) }

  var firsts = Map<Cell, Size>()
  for index, container in containers {
    if not container.length().is_long { continue }
    spaces = occupancy.spaces_of(container)
    for at, space in spaces {
      invariant every cell: Cell {
        firsts.has(cell) == (holds_long(containers[..index], cell) or spaces[..at].has(cell))
      }

      if not firsts.has(space) { firsts[space] = index }
    }
  }

  firsts
}

// Of the `units` that are just under a container, returns the one that was sent first.
fn first_just_under(container: Container, units: Map<Cell, Size>) -> Size? {
  claim (result is not none) == any low: Cell { stands_on(container, low) and units.has(low) }

  spaces = occupancy.spaces_of(container)
  var under = List<Size>()
  for at, space in spaces {
    invariant under.is_empty() or any low: Cell { stands_on(container, low) and units.has(low) }

    for tier in max(space.tier - max_tier_step, space.lowest_tier())..space.tier {
      invariant under.is_empty() or any low: Cell { stands_on(container, low) and units.has(low) }
      invariant every done in spaces[..at], low: Cell {
        if is_under(low, done, 2) and units.has(low) { under.size > 0 }
      }

      invariant every low: Cell {
        if is_under(low, space, 2) and low.tier < tier and units.has(low) { under.size > 0 }
      }

      if units.get(Cell { ..space, tier }) is some(index) { under.push(index) }
    }
  }

  under.min()
}

fn locate(container: Container) -> Text {
  cell = container.cell else panic("a unit in a stack has a position")
  "{display.safe_as_listed(container.name())} at {cell.code()}"
}
