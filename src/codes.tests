test "a code has capitals for just a to z, and a port for every letter" {
  expect as_code(" malm ö\tß") == "MALMö\tß"
  expect as_port_code(" malm ö\tß") == "MALMÖ\tSS"
}

test "a blank kind is a container's" {
  expect as_kind(each("", " ", "\t", "c n")) == "CN"
  expect as_kind(" te") == "TE"
}
