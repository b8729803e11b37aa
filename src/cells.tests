fn bays(bay: Bay, length: Length) -> List<Int> {
  spaces(Cell { bay, row: 1, tier: 82 }, length).map(space => Int(space.bay))
}

test "a position is seven digits, with a bay from 001" {
  expect Cell.parse("1020384") == Cell { bay: 102, row: 3, tier: 84 }
  expect Cell.parse(each("", "0000182", "010182", "00100182", "+010182", "001 182")) is none
}

test "a position reads back from its code" (cell: Cell) { expect Cell.parse(cell.code()) == cell }

test "only the first character of a size-type is the length" {
  expect Length.from_size_type(each("22G1", "2210")) == :twenty
  expect Length.from_size_type(each("42G1", "45R1")) == :forty
  expect Length.from_size_type(each("L5G1", "9500")) == :forty_five
  expect Length.from_size_type("32G1") == :thirty
  expect Length.from_size_type(each("", "12G1")) == :unknown
}

test "the bays that a container takes up" {
  expect bays(3, :twenty) == [3]
  expect bays(3, :unknown) == [3]
  expect bays(2, each(Length.all)) == [1, 3]
  expect bays(998, :forty) == [997, 999]
}

test "a long container in an odd bay claims whichever neighbors exist" {
  expect bays(3, :forty) == [1, 3, 5]
  expect bays(1, :forty) == [1, 3]
  expect bays(999, :forty_five) == [997, 999]
}
