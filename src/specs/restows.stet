// What the claims on `follow` mean, in terms of containers and with no search.
part of restows

spec fn is_above(containers: [Container], upper: Container, lower: Container) -> Bool {
  any high: Cell, low: Cell {
    occupancy.occupies(upper, high)
      and occupancy.occupies(lower, low)
      and is_above_in(containers, upper, high, lower, low)
  }
}

// The two are in the spaces `high` and `low`.
spec fn is_above_in(
  containers: [Container],
  upper: Container,
  high: Cell,
  lower: Container,
  low: Cell,
) -> Bool {
  if high == low {
    upper.is_breakbulk() and lower.is_flat_rack() and occupancy.is_loaded_rack(containers, low)
  } else {
    high.bay == low.bay and high.row == low.row and high.tier > low.tier
  }
}

spec fn are_one_piece(a: Container, b: Container) -> Bool {
  is_part(a) and is_part(b) and code_for(a.number) == code_for(b.number)
}

// `lifted` can't be lifted while `other` is left in place.
spec fn goes_with(containers: [Container], other: Container, lifted: Container) -> Bool {
  is_above(containers, other, lifted) or are_one_piece(other, lifted)
}

// With these restows, nothing that's left in place is above a lifted unit, or in one piece with it.
spec fn are_enough(containers: [Container], off_at: [Size?], call: Int, restows: [Size]) -> Bool {
  require off_at.size == containers.size

  every lifted in 0..containers.size, other in 0..containers.size {
    if (off_at[lifted] == call or restows.has(lifted))
        and (off_at[other] else call + 1) > call
        and goes_with(containers, containers[other], containers[lifted]) {
      restows.has(other)
    }
  }
}

// Any list that's enough has all of these restows in it. It wouldn't do to give each a reason,
// since the parts of a piece could account for each other.
spec fn are_fewest(containers: [Container], off_at: [Size?], call: Int, restows: [Size]) -> Bool {
  require off_at.size == containers.size

  every index in restows, others: List<Size> {
    if are_enough(containers, off_at, call, others) { others.has(index) }
  }
}

spec fn is_rising(indexes: [Size]) -> Bool {
  every i in 0..indexes.size, j in 0..i { indexes[j] < indexes[i] }
}
