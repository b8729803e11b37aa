// Follows a plan through a rotation, to find what has to be lifted out of the way at each call.
import ./cells { Bay, Cell, Row }
import ./containers { Container, code_for }
import ./occupancy
import ./rotation { Rotation }

part proofs/restows

// `restows` has indexes of containers, in rising order.
pub data Call { port_code: Text, units_off: Int, restows: List<Size> }
pub data Voyage { calls: List<Call>, units_staying: Int }

// An odd bay and row, through both the hold and the deck.
data Column { bay: Bay, row: Row }

// Where a unit is in one column. Each tier has two levels, so that breakbulk is above its rack.
data Footing { column: Column, level: Int }

// A unit's `height` is more than that of any unit which it's above.
data Unit { off_at: Size?, height: Int, footings: List<Footing> }

spec fn is_above(containers: [Container], upper: Container, lower: Container) -> Bool {
  any high: Cell, low: Cell {
    occupancy.occupies(upper, high)
      and occupancy.occupies(lower, low)
      and is_above_in(containers, upper, high, lower, low)
  }
}

// The two are in the spaces `high` and `low`.
spec fn is_above_in(
  containers: [Container],
  upper: Container,
  high: Cell,
  lower: Container,
  low: Cell,
) -> Bool {
  if high == low {
    upper.is_breakbulk() and lower.is_flat_rack() and occupancy.is_loaded_rack(containers, low)
  } else {
    high.bay == low.bay and high.row == low.row and high.tier > low.tier
  }
}

spec fn is_part(container: Container) -> Bool {
  container.is_breakbulk()
    and not container.is_attached
    and container.cell is not none
    and not container.number.is_blank()
}

spec fn are_one_piece(a: Container, b: Container) -> Bool {
  is_part(a) and is_part(b) and code_for(a.number) == code_for(b.number)
}

// With these restows, nothing that's left in place is above a lifted unit, or in one piece with it.
spec fn are_enough(containers: [Container], off_at: [Size?], call: Int, restows: [Size]) -> Bool {
  require off_at.size == containers.size

  every lifted in 0..containers.size, other in 0..containers.size {
    if (off_at[lifted] == call or restows.has(lifted))
        and (off_at[other] else call + 1) > call
        and (is_above(containers, containers[other], containers[lifted])
          or are_one_piece(containers[other], containers[lifted])) {
      restows.has(other)
    }
  }
}

spec fn is_rising(indexes: [Size]) -> Bool {
  every i in 0..indexes.size, j in 0..i { indexes[j] < indexes[i] }
}

pub fn follow(containers: [Container], rotation: Rotation) -> Voyage {
  spec off_at = containers.map(container => rotation.first_call_at(container.discharge_port))

  // Each unit is counted once: at its own call, or else as staying.
  claim result.calls.size == rotation.ports.size
  claim every at, call in result.calls {
    call.port_code == rotation.ports[at] and call.units_off == off_at.count(off => off == at)
  }

  claim result.units_staying == off_at.count(off => off is none)
  claim result.calls.sum(call => call.units_off) + result.units_staying == containers.size

  // The restows are enough, and any others that would be include them all. So none is needless, not
  // even the parts of a piece that would only account for each other.
  claim every at, call in result.calls { are_enough(containers, off_at, at, call.restows) }
  claim every at, call in result.calls, others: List<Size> {
    if are_enough(containers, off_at, at, others) {
      every index in call.restows { others.has(index) }
    }
  }

  // What's aboard of a piece is lifted whole or not at all.
  claim every at, call in result.calls, a in 0..containers.size, b in 0..containers.size {
    if are_one_piece(containers[a], containers[b])
        and (off_at[a] else at) >= at
        and (off_at[b] else at) >= at {
      (off_at[a] == at or call.restows.has(a)) == (off_at[b] == at or call.restows.has(b))
    }
  }

  claim every call in result.calls { is_rising(call.restows) }

  units = as_units(containers, rotation)
  order = bottom_up(units)
  var calls = List<Call>()
  for call, port_code in rotation.ports {
    invariant calls.size == call
    invariant calls.sum(done => done.units_off)
      == units.count(unit => not unit.stays_after(call - 1))

    units_off = units.count(unit => unit.off_at == call)
    calls.push(Call { port_code, units_off, restows: restows_at(units, order, call) })
  }

  Voyage { calls, units_staying: units.count(unit => unit.off_at is none) }
}

fn as_units(containers: [Container], rotation: Rotation) -> List<Unit> {
  claim result.size == containers.size
  claim result.map(unit => unit.off_at)
    == containers.map(container => rotation.first_call_at(container.discharge_port))
  claim every unit in result {
    if unit.off_at is some(call) { call < rotation.ports.size }
  }

  claim every upper in 0..result.size, lower in 0..result.size {
    covers(result[upper].footings, result[lower].footings)
      == is_above(containers, containers[upper], containers[lower])
  }

  claim has_heights(result)

  clashes = occupancy.clashes(containers)
  units = containers.map(container => Unit {
    off_at: rotation.first_call_at(container.discharge_port),
    height: if container.cell is some(cell) { level(cell, container.is_breakbulk()) } else { 0 },
    footings: footings_of(container, clashes),
  })

  prove every upper in 0..units.size, lower in 0..units.size {
    covers(units[upper].footings, units[lower].footings)
      == is_above(containers, containers[upper], containers[lower])
  } by {
    covers_is_above(containers, clashes, upper, units[upper].footings, lower, units[lower].footings)
  }

  units
}

fn footings_of(container: Container, clashes: Map<Cell, List<Size>>) -> List<Footing> {
  claim are_footings(result, container, clashes)

  occupancy.spaces_of(container).map(space => footing_in(space, container, clashes))
}

fn footing_in(space: Cell, container: Container, clashes: Map<Cell, List<Size>>) -> Footing {
  Footing {
    column: Column { bay: space.bay, row: space.row },
    level: level(space, container.is_breakbulk() and not clashes.has(space)),
  }
}

fn level(cell: Cell, is_on_top: Bool) -> Int {
  2 * cell.tier + if is_on_top { 1 } else { 0 }
}

fn bottom_up(units: [Unit]) -> List<Size> {
  claim is_bottom_up(units, result)

  List.filled_by(units.size, index => Size(index)).sorted_by(index => units[index].height)
}

// From the bottom up, all that's under a unit has been settled by its turn, so one pass will do.
fn restows_at(units: [Unit], order: [Size], call: Size) -> List<Size> {
  proved require has_heights(units) and is_bottom_up(units, order)
  claim are_restows(units, call, result)
  claim is_rising(result)

  var restows = List<Size>(), lowest_lifted = Map<Column, Int>()
  for at, index in order {
    invariant every done in restows { order[..at].has(done) }
    invariant every i in 0..restows.size, j in 0..i { restows[i] != restows[j] }
    invariant every i in 0..at {
      restows.has(order[i]) == must_move(units, call, restows, order[i])
    }

    invariant every footing: Footing {
      clears(footing, lowest_lifted) == any i in 0..at {
        is_lifted(units, call, restows, order[i]) and tops(footing, units[order[i]].footings)
      }
    }

    unit = units[index]
    is_restow = unit.stays_after(call) and unit.is_over(lowest_lifted)
    if is_restow { restows.push(index) }
    if is_restow or unit.off_at == call { unit.lift(edit lowest_lifted) }
  }

  restows.sorted()
}

fn Unit.stays_after(self, call: Int) -> Bool { not (@off_at is some(off) and off <= call) }

fn Unit.is_over(self, levels: Map<Column, Int>) -> Bool {
  claim result == any footing in @footings { clears(footing, levels) }

  @footings.any(footing => levels.get(footing.column) is some(lower) and lower < footing.level)
}

fn Unit.lift(self, edit lowest_lifted: Map<Column, Int>) {
  claim every other: Footing {
    clears(other, lowest_lifted) == (clears(other, old lowest_lifted) or tops(other, @footings))
  }

  for at, footing in @footings {
    invariant every other: Footing {
      clears(other, lowest_lifted)
        == (clears(other, old lowest_lifted) or tops(other, @footings[..at]))
    }

    edit lowest = lowest_lifted.get_or_insert(footing.column, footing.level)
    lowest = min(lowest, footing.level)
  }
}
