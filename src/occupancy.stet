// Which containers claim each space, and the clashes where several do.
import ./cells { Cell }
import ./containers { Container, name_for }
import ./findings { Finding, Findings }

// Attached equipment travels in its carrier's space, and claims none of its own.
pub spec fn occupies(container: Container, space: Cell) -> Bool {
  not container.is_attached
    and container.cell is some(cell)
    and cells.fills(cell, container.length(), space)
}

// The space holds one flat rack, and otherwise only breakbulk.
pub spec fn is_loaded_rack(containers: [Container], space: Cell) -> Bool {
  any rack in 0..containers.size {
    occupies(containers[rack], space)
      and containers[rack].is_flat_rack()
      and every other in 0..containers.size {
        if other != rack and occupies(containers[other], space) { containers[other].is_breakbulk() }
      }
  }
}

// Two containers claim this space, and it isn't one that they may share.
pub spec fn collide(containers: [Container], a: Int, b: Int, space: Cell) -> Bool {
  require 0 <= a < containers.size and 0 <= b < containers.size

  a != b
    and occupies(containers[a], space)
    and occupies(containers[b], space)
    and not is_loaded_rack(containers, space)
}

spec fn claimants_of(containers: [Container], count: Int, space: Cell) -> [Int] {
  require 0 <= count <= containers.size

  range_list(0, count).filter(index => occupies(containers[index], space))
}

pub fn spaces_of(container: Container) -> List<Cell> {
  claim every space: Cell { result.has(space) == occupies(container, space) }
  claim every i in 0..result.size, j in 0..i { result[j] != result[i] }

  if container.is_attached { return [] }
  cell = container.cell else return []
  cells.spaces(cell, container.length())
}

// Returns the indexes of the containers in each space.
pub fn by_space(containers: [Container]) -> Map<Cell, List<Size>> {
  claim every space: Cell {
    (result.get(space) else []) == claimants_of(containers, containers.size, space)
  }

  claim every space: Cell {
    result.has(space) == any container in containers { occupies(container, space) }
  }

  var claimants = Map<Cell, List<Size>>()
  for index, container in containers {
    invariant every space: Cell {
      claimants.has(space) == any done in containers[..index] { occupies(done, space) }
    }

    invariant every space: Cell {
      (claimants.get(space) else []) == claimants_of(containers, index, space)
    }

    add_claimant(edit claimants, spaces_of(container), index)
  }

  claimants
}

fn add_claimant(edit claimants: Map<Cell, List<Size>>, spaces: [Cell], index: Size) {
  proved require every i in 0..spaces.size, j in 0..i { spaces[j] != spaces[i] }
  claim every space: Cell {
    (claimants.get(space) else [])
      == ((old claimants).get(space) else []) + if spaces.has(space) { [index] } else { [] }
  }

  claim every space: Cell {
    claimants.has(space) == ((old claimants).has(space) or spaces.has(space))
  }

  for at, taken in spaces {
    invariant every space: Cell {
      claimants.has(space) == ((old claimants).has(space) or spaces[..at].has(space))
    }

    invariant every space: Cell {
      (claimants.get(space) else [])
        == ((old claimants).get(space) else []) + if spaces[..at].has(space) { [index] } else { [] }
    }

    claimants.get_or_insert(taken, []).push(index)
  }
}

// Returns which of a space's claimants it belongs to: the only one, or the flat rack that all the
// others are breakbulk on. With no such holder, the space is a clash.
pub fn holder(containers: [Container], claimants: [Size]) -> Size? {
  claim every space: Cell {
    if claimants == claimants_of(containers, containers.size, space) {
      (result is not none) == (claimants.size == 1 or is_loaded_rack(containers, space))
    }
  }

  if claimants is [only] { return only }
  rack = try claimants.first_where(index => containers[index].is_flat_rack())
  if claimants.all(index => index == rack or containers[index].is_breakbulk()) {
    rack
  } else {
    none
  }
}

// Returns the spaces in which containers collide, with all of their claimants.
pub fn clashes(containers: [Container]) -> Map<Cell, List<Size>> {
  // A space in which two containers collide is a clash, which names both.
  claim every a in 0..containers.size, b in 0..containers.size, space: Cell {
    if collide(containers, a, b, space) {
      result.get(space) is some(claimants) and claimants.has(a) and claimants.has(b)
    }
  }

  // There are no false alarms.
  claim every space, claimants in result {
    claimants.size > 1
      and claimants == claimants_of(containers, containers.size, space)
      and not is_loaded_rack(containers, space)
  }

  claimed = by_space(containers)
  var contested = Map<Cell, List<Size>>()
  for space, claimants in claimed {
    invariant every done, inside in claimed {
      if not _rest.has(done) and inside.size > 1 and not is_loaded_rack(containers, done) {
        contested.get(done) == inside
      }
    }

    if claimants.size > 1 and holder(containers, claimants) is none { contested[space] = claimants }
  }

  contested
}

pub spec fn names(text: [u8], container: Container) -> Bool {
  text.contains(name_for(container.number, container.segment))
}

pub spec fn is_clash_error(finding: Finding, a: Container, b: Container) -> Bool {
  finding.severity == :error
    and finding.is_clash
    and names(finding.message, a)
    and names(finding.message, b)
}

// Any two containers that collide are named together in an error.
pub spec fn are_reported(containers: [Container], findings: Findings) -> Bool {
  every a in 0..containers.size, b in 0..containers.size, space: Cell {
    if collide(containers, a, b, space) {
      any finding in findings.all { is_clash_error(finding, containers[a], containers[b]) }
    }
  }
}

pub fn report_clashes(containers: [Container], edit findings: Findings) {
  claim are_reported(containers, findings)

  // There's one error for each contested space, and nothing else.
  claim findings.extends(old findings)
  claim findings.all[(old findings).all.size..] == clashes(containers)
    .entry_list()
    .map(clash => clash_error(containers, clash.key, clash.value))

  // A plan in which no two containers collide gets no error.
  claim findings == old findings
    or any a in 0..containers.size, b in 0..containers.size, space: Cell {
      collide(containers, a, b, space)
    }

  for space, claimants in clashes(containers) {
    findings.all.push(clash_error(containers, space, claimants))
  }
}

fn clash_error(containers: [Container], space: Cell, claimants: [Size]) -> Finding {
  claim result.severity == :error and result.is_clash
  claim every index in claimants { names(result.message, containers[index]) }

  descriptions = claimants.map(index => describe(containers[index]))
  intruder = containers[claimants[1]]
  Finding {
    severity: :error,
    segment: intruder.segment,
    message: "clash in {space.code()}: {descriptions.join(" and ")}",
    is_clash: true,
  }
}

fn describe(container: Container) -> Text {
  claim names(result, container)

  "{container.name()} ({container.length().label} at {container.position})"
}
