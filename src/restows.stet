// Follows a plan through a rotation, to find what has to be lifted out of the way at each call.
import ./cells { Bay, Cell, Row }
import ./containers { Container, as_code, code_for }
import ./occupancy
import ./rotation { Rotation }

part specs/restows, proofs/restows

// `restows` has indexes of containers, in rising order.
pub data Call { port_code: Text, units_off: Int, restows: List<Size> }
pub data Voyage { calls: List<Call>, units_staying: Int }

// Units that may lift each other: those in one odd bay and row, through both the hold and the deck,
// or the parts of the piece of breakbulk that has this number.
type Group = column(Bay, Row) | piece(Text)

// Where a unit is in one group. In a column, each tier has two levels, so that breakbulk is above
// its rack. A piece has just one.
data Footing { group: Group, level: Int }

data Unit { off_at: Size?, footings: List<Footing> }

fn is_part(container: Container) -> Bool {
  container.is_breakbulk()
    and not container.is_attached
    and container.cell is not none
    and not container.number.is_blank()
}

pub fn follow(containers: [Container], rotation: Rotation) -> Voyage {
  spec off_at = containers.map(container => rotation.first_call_at(container.discharge_port))

  // Each unit is counted once: at its own call, or else as staying.
  claim result.calls.size == rotation.ports.size
  claim every at, call in result.calls {
    call.port_code == rotation.ports[at] and call.units_off == off_at.count(off => off == at)
  }

  claim result.units_staying == off_at.count(off => off is none)
  claim result.calls.sum(call => call.units_off) + result.units_staying == containers.size

  claim every at, call in result.calls {
    are_enough(containers, off_at, at, call.restows)
      and are_fewest(containers, off_at, at, call.restows)
  }

  // What's aboard of a piece is lifted whole or not at all.
  claim every at, call in result.calls, a in 0..containers.size, b in 0..containers.size {
    if are_one_piece(containers[a], containers[b])
        and (off_at[a] else at) >= at
        and (off_at[b] else at) >= at {
      (off_at[a] == at or call.restows.has(a)) == (off_at[b] == at or call.restows.has(b))
    }
  }

  claim every call in result.calls { is_rising(call.restows) }

  units = as_units(containers, rotation)
  members = by_group(units)
  var calls = List<Call>()
  for call, port_code in rotation.ports {
    invariant calls.size == call
    invariant calls.sum(done => done.units_off)
      == units.count(unit => not unit.stays_after(call - 1))

    invariant every at, done in calls { are_enough(containers, off_at, at, done.restows) }
    invariant every at, done in calls { are_fewest(containers, off_at, at, done.restows) }

    units_off = units.count(unit => unit.off_at == call)
    restows = restows_at(units, members, call)
    proof units_stand_for_containers(containers, off_at, units, call, restows)
    calls.push(Call { port_code, units_off, restows })
  }

  Voyage { calls, units_staying: units.count(unit => unit.off_at is none) }
}

// The report follows the units in the list's order, but counts their ports in the order sent.
pub proof fn staying_counts_add_up(sent: [Container], ordered: [Container], rotation: Rotation) {
  require is_permutation(sent, ordered)

  claim if follow(ordered, rotation) returns voyage {
    if rotation.staying_by_port(sent) returns counts {
      counts.values().sum() == voyage.units_staying
    }
  }
}

fn as_units(containers: [Container], rotation: Rotation) -> List<Unit> {
  claim result.size == containers.size
  claim result.map(unit => unit.off_at)
    == containers.map(container => rotation.first_call_at(container.discharge_port))
  claim every unit in result {
    if unit.off_at is some(call) { call < rotation.ports.size }
  }

  claim every lifted in 0..result.size, other in 0..result.size {
    any_lifts(result[lifted].footings, result[other].footings)
      == goes_with(containers, containers[other], containers[lifted])
  }

  clashes = occupancy.clashes(containers)
  units = containers.map(container => Unit {
    off_at: rotation.first_call_at(container.discharge_port),
    footings: footings_of(container, clashes),
  })

  prove every lifted in 0..units.size, other in 0..units.size {
    any_lifts(units[lifted].footings, units[other].footings)
      == goes_with(containers, containers[other], containers[lifted])
  } by {
    footings_say_what_goes(
      containers,
      clashes,
      lifted,
      units[lifted].footings,
      other,
      units[other].footings,
    )
  }

  units
}

fn footings_of(container: Container, clashes: Map<Cell, List<Size>>) -> List<Footing> {
  claim are_footings(result, container, clashes)

  var footings = occupancy.spaces_of(container).map(space => footing_in(space, container, clashes))
  if is_part(container) {
    footings.push(Footing { group: :piece(as_code(container.number)), level: 0 })
  }

  footings
}

fn footing_in(space: Cell, container: Container, clashes: Map<Cell, List<Size>>) -> Footing {
  is_on_top = container.is_breakbulk() and not clashes.has(space)
  Footing {
    group: :column(space.bay, space.row),
    level: 2 * space.tier + if is_on_top { 1 } else { 0 },
  }
}

// Returns the indexes of the units in each group.
fn by_group(units: [Unit]) -> Map<Group, List<Size>> {
  claim has_members(result, units)

  var members = Map<Group, List<Size>>()
  for index, unit in units {
    invariant has_members(members, units[..index])

    for at, footing in unit.footings {
      invariant has_members(members, units[..index])
      invariant every done in unit.footings[..at] { is_member(members, done.group, index) }

      members.get_or_insert(footing.group, []).push(index)
    }
  }

  members
}

// The restows that have been found at one call, and the footings of those and the units coming off.
data Search { restows: Set<Size> = Set(), lifted: List<Footing> = [] }

// A part may lift one that's lower than itself, so this searches out from the units that come off.
fn restows_at(units: [Unit], members: Map<Group, List<Size>>, call: Size) -> List<Size> {
  proved require has_members(members, units)
  claim are_restows(units, call, result)
  claim is_rising(result)

  var search = Search.new(units, call), lowest_cleared = Map<Group, Int>(), done = 0
  while done < search.lifted.size {
    invariant search.is_sound(units, call)
    invariant every at in 0..done { is_covered(search.lifted[at], lowest_cleared) }
    invariant every footing: Footing {
      if is_covered(footing, lowest_cleared) { search.has_cleared(units, call, footing) }
    }

    footing = search.lifted[done]
    done += 1

    // A footing lifts no more than one at or below it did, so a crowded group isn't searched again
    // for each of its units.
    if is_covered(footing, lowest_cleared) { continue }

    search.lift_neighbors(units, call, footing, members[footing.group])
    lowest_cleared[footing.group] = footing.level
  }

  search.restows.keys().sorted()
}

fn is_covered(footing: Footing, levels: Map<Group, Int>) -> Bool {
  levels.get(footing.group) is some(level) and level <= footing.level
}

fn Search.new(units: [Unit], call: Size) -> Search {
  claim result.is_sound(units, call)

  var search = Search {}
  for at, unit in units {
    invariant every done in units[..at], footing in done.footings {
      if done.off_at == call { search.lifted.has(footing) }
    }

    invariant every footing in search.lifted { has_to_rise(units, call, footing) }

    if unit.off_at == call { search.lifted.extend(unit.footings) }
  }

  search
}

// Makes a restow of each of a footing's neighbors that has to move with it.
fn Search.lift_neighbors(
  edit self,
  units: [Unit],
  call: Size,
  footing: Footing,
  neighbors: [Size],
) {
  proved require @is_sound(units, call) and has_to_rise(units, call, footing)
  claim @is_sound(units, call) and @extends(old self)
  claim every index, unit in units {
    if neighbors.has(index) and unit.must_move(call, footing) { @restows.has(index) }
  }

  for at, index in neighbors {
    invariant @is_sound(units, call) and @extends(old self)
    invariant every done, unit in units {
      if neighbors[..at].has(done) and unit.must_move(call, footing) { @restows.has(done) }
    }

    if units[index].must_move(call, footing) and not @restows.has(index) {
      @restows.add(index)
      @lifted.extend(units[index].footings)
    }
  }
}

fn Unit.stays_after(self, call: Int) -> Bool { not (@off_at is some(off) and off <= call) }

fn Unit.must_move(self, call: Size, lifted: Footing) -> Bool {
  @stays_after(call) and @footings.any(footing => lifted.lifts(footing))
}

fn Footing.lifts(self, other: Footing) -> Bool {
  @group == other.group and (@group is :piece(_) or @level < other.level)
}
