test "a rotation with an empty port is refused" {
  expect Rotation.parse(each("", " ", ",", ",A", "A,", "A,,B", "A, ,B", "A,\t")) is none
}

test "ports are compared without spaces or case, and the first call counts" {
  rotation = Rotation.parse("gbfxt, SG SIN,GBFXT,malmö") else panic("no port is empty")
  expect rotation.ports == ["GBFXT", "SGSIN", "GBFXT", "MALMÖ"]
  expect rotation.first_call_at(" Gb fxt ") == 0
  expect rotation.first_call_at("SGSIN") == 1
  expect rotation.first_call_at("MALMÖ") == 3
  expect rotation.first_call_at(each("", " ", "GBFX", "CNSHA")) is none
}
