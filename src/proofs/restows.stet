// Why a search from the units that come off finds just the restows.
part of restows

spec fn any_lifts(lifted: [Footing], others: [Footing]) -> Bool {
  any footing in lifted, other in others { footing.lifts(other) }
}

spec fn is_in_piece(footing: Footing, container: Container) -> Bool {
  is_part(container)
    and footing.group is :piece(number)
    and number.bytes == code_for(container.number)
}

spec fn are_footings(
  footings: [Footing],
  container: Container,
  clashes: Map<Cell, List<Size>>,
) -> Bool {
  (every space: Cell {
    if occupancy.occupies(container, space) { footings.has(footing_in(space, container, clashes)) }
  })
    and (not is_part(container) or any footing in footings { is_in_piece(footing, container) })
    and every footing in footings {
      is_in_piece(footing, container) or any space: Cell {
        occupancy.occupies(container, space) and footing == footing_in(space, container, clashes)
      }
    }
}

spec fn are_clashes(clashes: Map<Cell, List<Size>>, containers: [Container]) -> Bool {
  (every space, _ in clashes { not occupancy.is_loaded_rack(containers, space) })
    and every a in 0..containers.size, b in 0..containers.size, space: Cell {
      if occupancy.collide(containers, a, b, space) { clashes.has(space) }
    }
}

proof fn footings_say_what_goes(
  containers: [Container],
  clashes: Map<Cell, List<Size>>,
  lifted: Int,
  footings: [Footing],
  other: Int,
  others: [Footing],
) {
  require 0 <= lifted < containers.size,
    0 <= other < containers.size,
    are_clashes(clashes, containers)
  require are_footings(footings, containers[lifted], clashes),
    are_footings(others, containers[other], clashes)

  claim any_lifts(footings, others) == goes_with(containers, containers[other], containers[lifted])
}

spec fn is_member(members: Map<Group, List<Size>>, group: Group, index: Int) -> Bool {
  members.get(group) is some(indexes) and indexes.has(index)
}

spec fn has_members(members: Map<Group, List<Size>>, units: [Unit]) -> Bool {
  every index, unit in units, footing in unit.footings { is_member(members, footing.group, index) }
}

// Every unit that has to move when this footing is lifted is a restow.
spec fn is_cleared(units: [Unit], call: Size, restows: [Size], footing: Footing) -> Bool {
  every index, unit in units {
    if unit.must_move(call, footing) { restows.has(index) }
  }
}

spec fn is_closed(units: [Unit], call: Size, restows: [Size]) -> Bool {
  every index, unit in units, footing in unit.footings {
    if unit.off_at == call or restows.has(index) { is_cleared(units, call, restows, footing) }
  }
}

spec fn is_needed(units: [Unit], call: Size, index: Size) -> Bool {
  every restows: List<Size> {
    if is_closed(units, call, restows) { restows.has(index) }
  }
}

spec fn has_to_rise(units: [Unit], call: Size, footing: Footing) -> Bool {
  every restows: List<Size> {
    if is_closed(units, call, restows) { is_cleared(units, call, restows, footing) }
  }
}

spec fn are_restows(units: [Unit], call: Size, restows: [Size]) -> Bool {
  is_closed(units, call, restows) and every index in restows { is_needed(units, call, index) }
}

spec fn Search.is_sound(self, units: [Unit], call: Size) -> Bool {
  (every index: Size {
    if @restows.has(index) { is_needed(units, call, index) }
  })
    and (every footing in @lifted { has_to_rise(units, call, footing) })
    and every index, unit in units, footing in unit.footings {
      if unit.off_at == call or @restows.has(index) { @lifted.has(footing) }
    }
}

spec fn Search.has_cleared(self, units: [Unit], call: Size, footing: Footing) -> Bool {
  every index, unit in units {
    if unit.must_move(call, footing) { @restows.has(index) }
  }
}

spec fn Search.extends(self, earlier: Search) -> Bool {
  earlier.lifted.is_prefix_of(@lifted) and every index: Size {
    if earlier.restows.has(index) { @restows.has(index) }
  }
}

spec fn stand_for(units: [Unit], containers: [Container], off_at: [Size?]) -> Bool {
  units.size == containers.size
    and off_at == units.map(unit => unit.off_at)
    and every lifted in 0..units.size, other in 0..units.size {
      any_lifts(units[lifted].footings, units[other].footings)
        == goes_with(containers, containers[other], containers[lifted])
    }
}

proof fn units_stand_for_containers(
  containers: [Container],
  off_at: [Size?],
  units: [Unit],
  call: Size,
  restows: [Size],
) {
  require stand_for(units, containers, off_at), are_restows(units, call, restows)
  claim are_enough(containers, off_at, call, restows)
    and are_fewest(containers, off_at, call, restows)
}
