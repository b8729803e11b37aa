// Why one pass from the bottom up finds just the restows.
part of restows

spec fn is_higher(high: Footing, low: Footing) -> Bool {
  high.column == low.column and high.level > low.level
}

spec fn tops(footing: Footing, others: [Footing]) -> Bool {
  any other in others { is_higher(footing, other) }
}

spec fn covers(upper: [Footing], lower: [Footing]) -> Bool {
  any footing in upper { tops(footing, lower) }
}

spec fn are_footings(
  footings: [Footing],
  container: Container,
  clashes: Map<Cell, List<Size>>,
) -> Bool {
  (every space: Cell {
    if occupancy.occupies(container, space) { footings.has(footing_in(space, container, clashes)) }
  })
    and every footing in footings {
      any space: Cell {
        occupancy.occupies(container, space) and footing == footing_in(space, container, clashes)
      }
    }
}

spec fn are_clashes(clashes: Map<Cell, List<Size>>, containers: [Container]) -> Bool {
  (every space, _ in clashes { not occupancy.is_loaded_rack(containers, space) })
    and every a in 0..containers.size, b in 0..containers.size, space: Cell {
      if occupancy.collide(containers, a, b, space) { clashes.has(space) }
    }
}

proof fn covers_is_above(
  containers: [Container],
  clashes: Map<Cell, List<Size>>,
  upper: Int,
  highs: [Footing],
  lower: Int,
  lows: [Footing],
) {
  require 0 <= upper < containers.size,
    0 <= lower < containers.size,
    are_clashes(clashes, containers)
  require are_footings(highs, containers[upper], clashes),
    are_footings(lows, containers[lower], clashes)

  claim covers(highs, lows) == is_above(containers, containers[upper], containers[lower])
}

spec fn clears(footing: Footing, levels: Map<Column, Int>) -> Bool {
  levels.get(footing.column) is some(lower) and lower < footing.level
}

spec fn has_heights(units: [Unit]) -> Bool {
  every upper in 0..units.size, lower in 0..units.size {
    if covers(units[upper].footings, units[lower].footings) {
      units[upper].height > units[lower].height
    }
  }
}

spec fn is_bottom_up(units: [Unit], order: [Size]) -> Bool {
  (every index in order { index < units.size })
    and (every index in 0..units.size { order.has(index) })
    and every i in 0..order.size, j in 0..i {
      order[j] != order[i] and units[order[j]].height <= units[order[i]].height
    }
}

spec fn is_lifted(units: [Unit], call: Size, restows: [Size], index: Int) -> Bool {
  require 0 <= index < units.size

  units[index].off_at == call or restows.has(index)
}

spec fn must_move(units: [Unit], call: Size, restows: [Size], upper: Int) -> Bool {
  require 0 <= upper < units.size

  units[upper].stays_after(call) and any lower in 0..units.size {
    is_lifted(units, call, restows, lower) and covers(units[upper].footings, units[lower].footings)
  }
}

spec fn are_restows(units: [Unit], call: Size, restows: [Size]) -> Bool {
  every index in 0..units.size { restows.has(index) == must_move(units, call, restows, index) }
}
