// The ship's geometry: positions, lengths, and the spaces that a container takes up.

pub type Bay = Int where 1 <= it <= 999
pub type Row = Int where 0 <= it <= 99
pub type Tier = Int where 0 <= it <= 99

pub const lowest_deck_tier = 70

// A stowage position. One in an odd bay is also called a space: room for one twenty-footer.
pub data Cell { bay: Bay, row: Row, tier: Tier }

Cell is Ordered

// Reads the ISO form, BBBRRTT.
pub fn Cell.parse(text: Str) -> Cell? {
  claim result == spelled_by(text)

  if text.size != 7 { return none }
  digits = try text.parse_digits(10)
  Cell { bay: try Bay.of(digits / 10_000), row: digits / 100 % 100, tier: digits % 100 }
}

// The cell that seven digits name: three for the bay, two for the row and two for the tier.
pub spec fn spelled_by(text: [u8]) -> Cell? {
  if text.size != 7 or not text.all(byte => byte is '0'..='9') { return none }
  bay = digit(text[0]) * 100 + digit(text[1]) * 10 + digit(text[2])
  if bay == 0 { return none }
  Cell {
    bay,
    row: digit(text[3]) * 10 + digit(text[4]),
    tier: digit(text[5]) * 10 + digit(text[6]),
  }
}

spec fn digit(byte: u8) -> Int { Int(byte) - '0' }

pub fn Cell.code(self) -> Text { "{@bay.zero_pad(3)}{@row.zero_pad(2)}{@tier.zero_pad(2)}" }

// Where this cell's stack begins: on deck, or at the bottom of the hold.
pub fn Cell.lowest_tier(self) -> Tier {
  if @tier >= lowest_deck_tier { lowest_deck_tier } else { 0 }
}

pub table Length | label: Str | is_long: Bool {
  twenty         | "20 ft"    | false
  thirty         | "30 ft"    | true
  forty          | "40 ft"    | true
  forty_five     | "45 ft"    | true
  forty_eight    | "48 ft"    | true
  forty_nine     | "49 ft"    | true
  fifty_three    | "53 ft"    | true
  unknown        | "? ft"     | false
}

// The size-types of 30 ft or more.
pub spec fn is_long_type(code: [u8]) -> Bool {
  code.size > 0 and code[0] is '3' | '4' | '9' | 'L' | 'M' | 'N' | 'P'
}

// An ISO 6346 size-type code, such as 22G1, begins with the length. 9 is the old code for 45 ft.
pub fn Length.from_size_type(code: Str) -> Length {
  claim (result == :twenty) == code.starts_with("2")
  claim (result == :forty) == code.starts_with("4")
  claim (result == :forty_five) == (code.starts_with("L") or code.starts_with("9"))

  match code.get(0) {
    some('2') => :twenty
    some('3') => :thirty
    some('4') => :forty
    some('L' | '9') => :forty_five
    some('M') => :forty_eight
    some('N') => :forty_nine
    some('P') => :fifty_three
    else => :unknown
  }
}

pub fn Length.is_wrong_for(self, bay: Bay) -> Bool {
  self != :unknown and @is_long != (bay % 2 == 0)
}

// An even bay is the odd bays on both sides, whatever is stowed there. A long container in an odd
// bay may stick out either way, so it claims both neighbors.
pub fn spaces(cell: Cell, length: Length) -> List<Cell> {
  claim every space: Cell { result.has(space) == fills(cell, length, space) }
  claim every i in 0..result.size, j in 0..i { result[j].bay < result[i].bay }

  is_odd = cell.bay % 2 == 1
  if is_odd and not length.is_long { return [cell] }

  step = if is_odd { 2 } else { 1 }
  var taken = List<Cell>()
  if Bay.of(cell.bay - step) is some(bay) { taken.push(Cell { ..cell, bay }) }
  if is_odd { taken.push(cell) }
  if Bay.of(cell.bay + step) is some(bay) { taken.push(Cell { ..cell, bay }) }
  taken
}

// A twenty-footer is in a long container's way if it's in the next bay on either side. From an odd
// bay, the next odd bay counts too.
pub spec fn adjoins(long: Cell, twenty: Cell) -> Bool {
  apart = max(twenty.bay - long.bay, long.bay - twenty.bay)
  long.row == twenty.row
    and long.tier == twenty.tier
    and (apart == 1 or apart == 2 and long.bay % 2 == 1)
}

pub spec fn fills(cell: Cell, length: Length, space: Cell) -> Bool {
  reach = if length.is_long { 2 } else { 1 }
  space.row == cell.row
    and space.tier == cell.tier
    and space.bay % 2 == 1
    and cell.bay - reach <= space.bay <= cell.bay + reach
}
