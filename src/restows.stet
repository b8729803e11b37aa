// Follows a plan through a rotation, to find what has to be lifted out of the way at each call.
import ./cells { Bay, Cell, Row }
import ./codes { as_code, code_for }
import ./containers { Container }
import ./occupancy
import ./rotation { Rotation }

part specs/restows, proofs/restows

// `restows` has indexes of containers, in rising order.
pub data Call { port_code: Text, units_off: Int, restows: List<Size> }

// `staying` counts the units that no call takes off, by their ports.
pub data Voyage { calls: List<Call>, staying: Map<Text, Int> }

pub fn follow(containers: [Container], rotation: Rotation) -> Voyage {
  spec off_at = containers.map(container => rotation.first_call_at(container.discharge_port))

  // Each unit is counted once: at its own call, or else as staying.
  claim result.calls.size == rotation.ports.size
  claim every at, call in result.calls {
    call.port_code == rotation.ports[at] and call.units_off == off_at.count(off => off == at)
  }

  claim result.staying == rotation.staying_by_port(containers)
  claim result.staying.values().sum() == off_at.count(off => off is none)
  claim result.calls.sum(call => call.units_off) + result.staying.values().sum() == containers.size

  claim every at, call in result.calls {
    are_enough(containers, off_at, at, call.restows)
      and are_fewest(containers, off_at, at, call.restows)
  }

  // What's aboard of a piece is lifted whole or not at all.
  claim every at, call in result.calls, a in 0..containers.size, b in 0..containers.size {
    if are_one_piece(containers[a], containers[b])
        and (off_at[a] else at) >= at
        and (off_at[b] else at) >= at {
      (off_at[a] == at or call.restows.has(a)) == (off_at[b] == at or call.restows.has(b))
    }
  }

  claim every call in result.calls { is_rising(call.restows) }

  ship = Ship.new(as_units(containers, rotation))
  units = ship.units
  var calls = List<Call>()
  for call, port_code in rotation.ports {
    invariant calls.size == call
    invariant calls.sum(done => done.units_off)
      == units.count(unit => not unit.stays_after(call - 1))

    invariant every at, done in calls { are_enough(containers, off_at, at, done.restows) }
    invariant every at, done in calls { are_fewest(containers, off_at, at, done.restows) }

    units_off = units.count(unit => unit.off_at == call)
    restows = restows_at(ship, call)
    proof units_stand_for_containers(containers, off_at, units, call, restows)
    calls.push(Call { port_code, units_off, restows })
  }

  Voyage { calls, staying: rotation.staying_by_port(containers) }
}

// One odd bay and row, through both the hold and the deck.
data Column { bay: Bay, row: Row }

// Where a unit is in one column. Each tier has two levels, so that breakbulk is above its rack.
data Footing { column: Column, level: Size }

// All that the search needs to know of a container. `piece` is the number of the piece of breakbulk
// that it's part of.
data Unit { off_at: Size?, footings: List<Footing>, piece: Text? }

fn Unit.stays_after(self, call: Int) -> Bool { not (@off_at is some(off) and off <= call) }

fn as_units(containers: [Container], rotation: Rotation) -> List<Unit> {
  claim result.size == containers.size
  claim result.map(unit => unit.off_at)
    == containers.map(container => rotation.first_call_at(container.discharge_port))
  claim every unit in result {
    if unit.off_at is some(call) { call < rotation.ports.size }
  }

  claim every lifted in 0..result.size, other in 0..result.size {
    result[lifted].lifts(result[other])
      == goes_with(containers, containers[other], containers[lifted])
  }

  clashes = occupancy.clashes(containers)
  units = containers.map(container => Unit {
    off_at: rotation.first_call_at(container.discharge_port),
    footings: footings_of(container, clashes),
    piece: piece_of(container),
  })

  prove every lifted in 0..units.size, other in 0..units.size {
    units[lifted].lifts(units[other])
      == goes_with(containers, containers[other], containers[lifted])
  } by {
    units_say_what_goes(containers, clashes, lifted, units[lifted], other, units[other])
  }

  units
}

fn footings_of(container: Container, clashes: Map<Cell, List<Size>>) -> List<Footing> {
  claim are_footings(result, container, clashes)

  occupancy.spaces_of(container).map(space => footing_in(space, container, clashes))
}

fn footing_in(space: Cell, container: Container, clashes: Map<Cell, List<Size>>) -> Footing {
  is_on_top = container.is_breakbulk() and not clashes.has(space)
  Footing {
    column: Column { bay: space.bay, row: space.row },
    level: 2 * space.tier + if is_on_top { 1 } else { 0 },
  }
}

fn piece_of(container: Container) -> Text? {
  claim is_piece_of(result, container)

  if is_part(container) { as_code(container.number) } else { none }
}

fn is_part(container: Container) -> Bool {
  container.is_breakbulk()
    and not container.is_attached
    and container.cell is not none
    and not container.number.is_blank()
}

// A unit, by its index, as one of those in a column.
data Occupant { index: Size, level: Size }

// The units, with what's in each column from the top down, and the indexes of each piece's parts.
type Ship { units: List<Unit>, columns: Map<Column, List<Occupant>>, pieces: Map<Text, List<Size>> }
  claim are_columns(@columns, @units) and are_pieces(@pieces, @units)
  claim every _, occupants in @columns { is_top_down(occupants) }

fn Ship.new(take units: List<Unit>) -> Ship {
  claim identical(result.units, units)

  var columns = by_column(units)
  for _, edit occupants in columns {
    invariant are_columns(columns, units)
    invariant every column, done in columns { _rest.has(column) or is_top_down(done) }

    sort_top_down(edit occupants)
  }

  pieces = by_piece(units)
  Ship { units, columns, pieces }
}

fn sort_top_down(edit occupants: List<Occupant>) {
  claim is_top_down(occupants) and is_permutation(occupants, old occupants)

  occupants.sort_by_int(occupant => -occupant.level)
}

fn by_column(units: [Unit]) -> Map<Column, List<Occupant>> {
  claim are_columns(result, units)

  var columns = Map<Column, List<Occupant>>()
  for index, unit in units {
    invariant are_columns(columns, units[..index])

    for at, footing in unit.footings {
      invariant every other: Int, place: Footing {
        is_in_column(columns, other, place)
          == (has_footing(units[..index], other, place)
            or other == index and unit.footings[..at].has(place))
      }

      columns.get_or_insert(footing.column, []).push(Occupant { index, level: footing.level })
    }
  }

  columns
}

fn by_piece(units: [Unit]) -> Map<Text, List<Size>> {
  claim are_pieces(result, units)

  var pieces = Map<Text, List<Size>>()
  for index, unit in units {
    invariant are_pieces(pieces, units[..index])

    if unit.piece is some(piece) { pieces.get_or_insert(piece, []).push(index) }
  }

  pieces
}

// The search at one call. It remembers where it has looked, so that a crowded column or a large
// piece isn't gone through again for each of its units.
data Search {
  call: Size,
  lifted: List<Size> = [],  // the units that come off, and then the restows as they're found
  restows: Set<Size> = Set(),
  depths: Map<Column, Size> = Map(),  // how many occupants, from the top, have been looked at
  lifted_pieces: Set<Text> = Set(),
}

// A lifted unit lifts all that's above it, and the rest of its piece. Another part may be lower
// than the first, so one pass from the bottom up wouldn't do. This takes each lifted unit in turn,
// starting with those that come off, until there are no more.
fn restows_at(ship: Ship, call: Size) -> List<Size> {
  claim clears_the_way(ship.units, call, result)
  claim every index in result { is_unavoidable(ship.units, call, index) }
  claim is_rising(result)

  var search = Search.new(ship, call), done = 0
  while done < search.lifted.size {
    invariant search.call == call and search.is_sound(ship)
    invariant every index in search.lifted[..done] { search.has_freed(ship, index) }

    search.free(ship, search.lifted[done])
    done += 1
  }

  search.restows.keys().sorted()
}

fn Search.new(ship: Ship, call: Size) -> Search {
  claim result.call == call and result.is_sound(ship)

  var lifted = List<Size>()
  for index, unit in ship.units {
    if unit.off_at == call { lifted.push(index) }
  }

  Search { call, lifted }
}

// Lifts all that has to move for the unit at `index` to be lifted.
fn Search.free(edit self, ship: Ship, index: Size) {
  proved require @is_sound(ship) and @lifted.has(index)
  claim @is_sound(ship) and @extends(old self) and @has_freed(ship, index)

  unit = ship.units[index]
  for at, footing in unit.footings {
    invariant @is_sound(ship) and @extends(old self)
    invariant every done in unit.footings[..at] { @has_lifted_above(ship, done) }

    @lift_above(ship, footing)
  }

  if unit.piece is some(piece) { @lift_piece(ship, piece) }
}

fn Search.lift_above(edit self, ship: Ship, footing: Footing) {
  proved require @is_sound(ship)
    and any index in @lifted { has_footing(ship.units, index, footing) }
  claim @is_sound(ship) and @extends(old self) and @has_lifted_above(ship, footing)

  occupants = ship.columns[footing.column]
  var depth = @depths.get(footing.column) else 0
  while depth < occupants.size and occupants[depth].level > footing.level {
    invariant @is_sound(ship) and @extends(old self)
    invariant every done in occupants[..depth] { @is_out_of_the_way(ship, done.index) }

    occupant = occupants[depth]

    // The occupant is a real unit with a footing in this column, so the lifted one lifts it.
    prove is_in_column(ship.columns, occupant.index, Footing { ..footing, level: occupant.level })
    prove has_footing(ship.units, occupant.index, Footing { ..footing, level: occupant.level })
    @lift(ship, occupant.index)
    depth += 1
  }

  @depths[footing.column] = depth
}

fn Search.lift_piece(edit self, ship: Ship, piece: Text) {
  proved require @is_sound(ship) and any index in @lifted { is_in_piece(ship.units, index, piece) }
  claim @is_sound(ship) and @extends(old self) and @has_lifted_piece(ship, piece)

  if @lifted_pieces.has(piece) { return }
  parts = ship.pieces[piece]
  for at, index in parts {
    invariant @is_sound(ship) and @extends(old self)
    invariant every done in parts[..at] { @is_out_of_the_way(ship, done) }

    @lift(ship, index)
  }

  @lifted_pieces.add(piece)
}

// Makes a unit a restow, unless it's one already, or comes off at this call or before.
fn Search.lift(edit self, ship: Ship, index: Size) {
  proved require @is_sound(ship) and index < ship.units.size
  proved require any cause in @lifted { ship.units[cause].lifts(ship.units[index]) }
  claim @is_sound(ship) and @extends(old self) and @is_out_of_the_way(ship, index)

  if ship.units[index].stays_after(@call) and not @restows.has(index) {
    @restows.add(index)
    @lifted.push(index)
  }
}
