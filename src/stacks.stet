// Checks what each unit stands on. A stack is one odd bay and row, in the hold or on deck.
import unicode
import ./cells { Cell }
import ./containers { Container }
import ./findings { Findings }
import ./occupancy

// Tiers go up in twos, or by one for a half-height container.
const max_tier_step = 2

pub fn check(containers: [Container], edit findings: Findings) {
  claim findings.extends(old findings)

  claimed = occupancy.by_space(containers)
  long_units = first_long_units(containers)
  for container in containers {
    check_support(container, claimed, edit findings)
    if container.length() == :twenty and first_just_under(container, long_units) is some(index) {
      findings.error(
        container.segment,
        "{locate(container)} is 20 ft and stands on {locate(containers[index])}",
      )
    }
  }
}

fn check_support(container: Container, claimed: Map<Cell, List<Size>>, edit findings: Findings) {
  // Breakbulk may overhang.
  if container.is_breakbulk() { return }

  spaces = occupancy.spaces_of(container)
  is_on_floor = spaces.all(space => drop_from(space, claimed) is none)
  if is_on_floor { return }

  for space in spaces {
    drop = drop_from(space, claimed)
    if drop is some(tiers) and tiers <= max_tier_step { continue }

    // With nothing at all under this end, it may be on a step in the hull.
    message = "{locate(container)} has nothing under it in bay {space.bay.zero_pad(3)}"
    if drop is none {
      findings.warning(container.segment, message)
    } else {
      findings.error(container.segment, message)
    }
  }
}

// Returns how many tiers down the next unit in a space's stack is, or none if nothing is lower.
fn drop_from(space: Cell, claimed: Map<Cell, List<Size>>) -> Int? {
  for tier in reverse space.lowest_tier()..space.tier {
    if claimed.has(Cell { ..space, tier }) { return space.tier - tier }
  }

  none
}

// Returns the index of the first unit of 30 ft or more in each space that has one. A space may be
// claimed by any number, so it isn't searched again for each twenty-footer over it.
fn first_long_units(containers: [Container]) -> Map<Cell, Size> {
  var firsts = Map<Cell, Size>()
  for index, container in containers {
    if not container.length().is_long { continue }
    for space in occupancy.spaces_of(container) {
      if not firsts.has(space) { firsts[space] = index }
    }
  }

  firsts
}

// Of the `units` that are just under a container, returns the one that was sent first.
fn first_just_under(container: Container, units: Map<Cell, Size>) -> Size? {
  var under = List<Size>()
  for space in occupancy.spaces_of(container) {
    for tier in max(space.tier - max_tier_step, space.lowest_tier())..space.tier {
      if units.get(Cell { ..space, tier }) is some(index) { under.push(index) }
    }
  }

  under.min()
}

// As a table's cell, a name with unprintable characters is shown just as it is in the list.
fn locate(container: Container) -> Text {
  cell = container.cell else panic("a unit in a stack has a position")
  unicode.format_table([["{container.name()} at {cell.code()}"]], []).trim_end()
}
