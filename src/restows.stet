// Follows a plan through a rotation, to find what has to be lifted out of the way at each call.
import ./cells { Bay, Cell, Row }
import ./containers { Container }
import ./occupancy
import ./rotation { Rotation }

// `restows` has indexes of containers, in rising order.
pub data Call { port_code: Text, units_off: Int, restows: List<Size> }
pub data Voyage { calls: List<Call>, units_staying: Int }

// An odd bay and row, through both the hold and the deck.
data Column { bay: Bay, row: Row }

// Where a unit is in one column. Each tier has two levels, so that breakbulk is above its rack.
data Footing { column: Column, level: Int }

// A unit's `height` is more than that of any unit which it's above.
data Unit { off_at: Size?, height: Int, footings: List<Footing> }

pub fn follow(containers: [Container], rotation: Rotation) -> Voyage {
  units = as_units(containers, rotation)
  order = bottom_up(units)
  var calls = List<Call>()
  for call, port_code in rotation.ports {
    units_off = units.count(unit => unit.off_at == call)
    calls.push(Call { port_code, units_off, restows: restows_at(units, order, call) })
  }

  Voyage { calls, units_staying: units.count(unit => unit.off_at is none) }
}

fn as_units(containers: [Container], rotation: Rotation) -> List<Unit> {
  clashes = occupancy.clashes(containers)
  containers.map(container => Unit {
    off_at: rotation.first_call_at(container.discharge_port),
    height: if container.cell is some(cell) { level(cell, container.is_breakbulk()) } else { 0 },
    footings: footings_of(container, clashes),
  })
}

fn footings_of(container: Container, clashes: Map<Cell, List<Size>>) -> List<Footing> {
  occupancy.spaces_of(container).map(space => Footing {
    column: Column { bay: space.bay, row: space.row },
    level: level(space, container.is_breakbulk() and not clashes.has(space)),
  })
}

fn level(cell: Cell, is_on_top: Bool) -> Int {
  2 * cell.tier + if is_on_top { 1 } else { 0 }
}

fn bottom_up(units: [Unit]) -> List<Size> {
  List.filled_by(units.size, index => Size(index)).sorted_by(index => units[index].height)
}

// From the bottom up, all that's under a unit has been settled by its turn, so one pass will do.
fn restows_at(units: [Unit], order: [Size], call: Size) -> List<Size> {
  var restows = List<Size>(), lowest_lifted = Map<Column, Int>()
  for index in order {
    unit = units[index]
    is_restow = unit.stays_after(call) and unit.is_over(lowest_lifted)
    if is_restow { restows.push(index) }
    if is_restow or unit.off_at == call { unit.lift(edit lowest_lifted) }
  }

  restows.sorted()
}

fn Unit.stays_after(self, call: Size) -> Bool { not (@off_at is some(off) and off <= call) }

fn Unit.is_over(self, levels: Map<Column, Int>) -> Bool {
  @footings.any(footing => levels.get(footing.column) is some(lower) and lower < footing.level)
}

fn Unit.lift(self, edit lowest_lifted: Map<Column, Int>) {
  for footing in @footings {
    edit lowest = lowest_lifted.get_or_insert(footing.column, footing.level)
    lowest = min(lowest, footing.level)
  }
}
