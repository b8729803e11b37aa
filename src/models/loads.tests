// Random loads, for the models of the options. Nothing here shares code with the program.
import random
import ../samples { message, stow }

// The sorts of unit that a load is made of.
pub table Sort | kind: Str | size_type: Str | feet: Int? {
  twenty       | "CN"      | "22G1"         | 20
  forty        | "CN"      | "42G1"         | 40
  breakbulk    | "BB"      | ""             | none
  short_rack   | "CN"      | "22P1"         | 20
  long_rack    | "CN"      | "42P3"         | 40
  thirty       | "TE"      | "32G1"         | 30
  sized_cargo  | "BB"      | "22P1"         | 20
  unsized_box  | "CN"      | ""             | none
}

pub table Port | written: Str | code: Str {
  felixstowe   | "GBFXT"      | "GBFXT"
  singapore    | "SGSIN"      | "SGSIN"
  untidy       | "s gsin"     | "SGSIN"
  shanghai     | "CNSHA"      | "CNSHA"
}

// `cell` is a bay, a row and a tier. `segment` is its EQD's.
pub data Unit {
  name: Text,
  segment: Int,
  sort: Sort,
  cell: (Int, Int, Int)?,
  to: Port?,
  has_attachment: Bool,
}

// Up to 14 units, in a ship so small that they often meet. Its tiers may cross the deck.
pub fn random_load(seed: Int) -> List<Unit> {
  var rng = random.new(seed), load = List<Unit>(), segment = 6
  (bays, rows, tiers) = (1 + rng.below(6), 1 + rng.below(2), 1 + rng.below(9))
  floor = 64 + rng.below(8)
  for index in 0..rng.below(15) {
    cell = (1 + rng.below(bays), rng.below(rows), floor + rng.below(tiers))
    to: Port? = Port.all.get(rng.below(Port.all.size + 1))
    segment += if to is none { 4 } else { 5 }
    unit = Unit {
      name: "U{index}",
      segment,
      sort: Sort.all[rng.below(Sort.all.size)],
      cell: if rng.below(10) == 0 { none } else { cell },
      to,
      has_attachment: rng.below(8) == 0,
    }

    if unit.has_attachment { segment += 1 }
    load.push(unit)
  }

  load
}

pub fn Unit.position(self) -> Text {
  (bay, row, tier) = @cell else return "AFT"
  "00{bay}0{row}{tier}"
}

pub fn Unit.is_long(self) -> Bool { @sort.feet is some(feet) and feet >= 30 }

pub fn Unit.spaces(self) -> List<(Int, Int, Int)> {
  (bay, row, tier) = @cell else return []
  reach = if @is_long() { 2 } else { 1 }
  [1, 3, 5, 7].filter(odd => (odd - bay).abs() <= reach).map(odd => (odd, row, tier))
}

pub fn message_for(load: [Unit]) -> Text {
  message(load.map(unit => {
    attachment = if unit.has_attachment { "'EQA+CN+ON{unit.name}+42P3" } else { "" }
    equipment = "{unit.sort.kind}+{unit.name}+{unit.sort.size_type}{attachment}"
    stow(unit.position(), unit.to?.written else "", equipment)
  }))
}
