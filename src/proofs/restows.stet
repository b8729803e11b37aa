// Why a search from the units that come off finds just the restows. Units say what their containers
// do, a Ship's maps say what its units do, and the search lifts just what those call for.
part of restows

// --- Units stand for containers

// This is `goes_with`, in terms of units.
spec fn Unit.lifts(self, other: Unit) -> Bool {
  (any low in @footings, high in other.footings {
    low.column == high.column and low.level < high.level
  }) or @piece is not none and @piece == other.piece
}

// This is `are_enough`, in terms of units.
spec fn clears_the_way(units: [Unit], call: Size, restows: [Size]) -> Bool {
  every lifted in 0..units.size, other in 0..units.size {
    if (units[lifted].off_at == call or restows.has(lifted))
        and units[other].stays_after(call)
        and units[lifted].lifts(units[other]) {
      restows.has(other)
    }
  }
}

// No list of restows clears the way without this unit.
spec fn is_unavoidable(units: [Unit], call: Size, index: Size) -> Bool {
  every restows: List<Size> {
    if clears_the_way(units, call, restows) { restows.has(index) }
  }
}

// There's a footing for each space that the container claims, and no other.
spec fn are_footings(
  footings: [Footing],
  container: Container,
  clashes: Map<Cell, List<Size>>,
) -> Bool {
  (every space: Cell {
    if occupancy.occupies(container, space) { footings.has(footing_in(space, container, clashes)) }
  })
    and every footing in footings {
      any space: Cell {
        occupancy.occupies(container, space) and footing == footing_in(space, container, clashes)
      }
    }
}

spec fn is_piece_of(piece: Text?, container: Container) -> Bool {
  match piece {
    some(number) => is_part(container) and number.bytes == code_for(container.number)
    none => not is_part(container)
  }
}

spec fn are_clashes(clashes: Map<Cell, List<Size>>, containers: [Container]) -> Bool {
  (every space, _ in clashes { not occupancy.is_loaded_rack(containers, space) })
    and every a in 0..containers.size, b in 0..containers.size, space: Cell {
      if occupancy.collide(containers, a, b, space) { clashes.has(space) }
    }
}

proof fn units_say_what_goes(
  containers: [Container],
  clashes: Map<Cell, List<Size>>,
  lifted: Int,
  lifted_unit: Unit,
  other: Int,
  other_unit: Unit,
) {
  require 0 <= lifted < containers.size,
    0 <= other < containers.size,
    are_clashes(clashes, containers)
  require are_footings(lifted_unit.footings, containers[lifted], clashes),
    are_footings(other_unit.footings, containers[other], clashes)
  require is_piece_of(lifted_unit.piece, containers[lifted]),
    is_piece_of(other_unit.piece, containers[other])

  claim lifted_unit.lifts(other_unit)
    == goes_with(containers, containers[other], containers[lifted])
}

spec fn stand_for(units: [Unit], containers: [Container], off_at: [Size?]) -> Bool {
  units.size == containers.size
    and off_at == units.map(unit => unit.off_at)
    and every lifted in 0..units.size, other in 0..units.size {
      units[lifted].lifts(units[other])
        == goes_with(containers, containers[other], containers[lifted])
    }
}

proof fn units_stand_for_containers(
  containers: [Container],
  off_at: [Size?],
  units: [Unit],
  call: Size,
  restows: [Size],
) {
  require stand_for(units, containers, off_at), clears_the_way(units, call, restows)
  require every index in restows { is_unavoidable(units, call, index) }
  claim are_enough(containers, off_at, call, restows)
    and are_fewest(containers, off_at, call, restows)
}

// --- A Ship's maps agree with its units

spec fn has_footing(units: [Unit], index: Int, footing: Footing) -> Bool {
  0 <= index < units.size and units[index].footings.has(footing)
}

spec fn is_in_column(columns: Map<Column, List<Occupant>>, index: Int, footing: Footing) -> Bool {
  columns.get(footing.column) is some(occupants)
    and any occupant in occupants { occupant.index == index and occupant.level == footing.level }
}

spec fn are_columns(columns: Map<Column, List<Occupant>>, units: [Unit]) -> Bool {
  every index: Int, footing: Footing {
    is_in_column(columns, index, footing) == has_footing(units, index, footing)
  }
}

spec fn is_top_down(occupants: [Occupant]) -> Bool {
  every i in 0..occupants.size, j in 0..i { occupants[j].level >= occupants[i].level }
}

spec fn is_in_piece(units: [Unit], index: Int, piece: Text) -> Bool {
  0 <= index < units.size and units[index].piece == piece
}

spec fn are_pieces(pieces: Map<Text, List<Size>>, units: [Unit]) -> Bool {
  every index: Size, piece: Text {
    (pieces.get(piece) is some(parts) and parts.has(index)) == is_in_piece(units, index, piece)
  }
}

// --- What a search has done so far

// The unit is a restow already, or comes off at this call or before.
spec fn Search.is_out_of_the_way(self, ship: Ship, index: Size) -> Bool {
  index < ship.units.size and (@restows.has(index) or not ship.units[index].stays_after(@call))
}

// What `lift_above` leaves behind: all that's higher in the footing's column is out of the way.
spec fn Search.has_lifted_above(self, ship: Ship, footing: Footing) -> Bool {
  every index, unit in ship.units, high in unit.footings {
    if high.column == footing.column and high.level > footing.level {
      @is_out_of_the_way(ship, index)
    }
  }
}

// What `lift_piece` leaves behind: all of the piece's parts are out of the way.
spec fn Search.has_lifted_piece(self, ship: Ship, piece: Text) -> Bool {
  every index, unit in ship.units {
    if unit.piece == piece { @is_out_of_the_way(ship, index) }
  }
}

// What `free` leaves behind: all that the unit at `index` lifts is out of the way.
spec fn Search.has_freed(self, ship: Ship, index: Size) -> Bool {
  index < ship.units.size and every other, unit in ship.units {
    if ship.units[index].lifts(unit) { @is_out_of_the_way(ship, other) }
  }
}

// No restow is needless, `lifted` has just the restows and the units that come off, and all that
// has been looked at is out of the way.
spec fn Search.is_sound(self, ship: Ship) -> Bool {
  (every index: Size {
    if @restows.has(index) {
      index < ship.units.size and is_unavoidable(ship.units, @call, index)
    }
  })
    and (every index: Size {
      @lifted.has(index)
        == (@restows.has(index) or index < ship.units.size and ship.units[index].off_at == @call)
    })
    and (every column, depth in @depths {
      ship.columns.get(column) is some(occupants)
        and depth <= occupants.size
        and every occupant in occupants[..depth] { @is_out_of_the_way(ship, occupant.index) }
    })
    and every piece: Text {
      if @lifted_pieces.has(piece) { @has_lifted_piece(ship, piece) }
    }
}

// A search only adds to what it has found.
spec fn Search.extends(self, earlier: Search) -> Bool {
  @call == earlier.call and earlier.lifted.is_prefix_of(@lifted) and every index: Size {
    if earlier.restows.has(index) { @restows.has(index) }
  }
}
