fn civil(office: Natural?, sequence: Natural) -> DocketNumber {
  from_parts(office, 2024, "CV", sequence, ["ABC"])
}

test "judges don't tell cases apart, and every other part does" {
  number = civil(1, 123)
  expect number == from_parts(1, 2024, "CV", 123, ["XYZ", "DE"])
  expect number == number.without_judges() and number.without_judges().judges.is_empty()
  expect number != civil(2, 123) and number != civil(none, 123) and number != civil(1, 124)
  expect number != from_parts(1, 1924, "CV", 123, ["ABC"])
  expect number != from_parts(1, 2024, "CR", 123, ["ABC"])
  expect number != from_parts(1, 2024, none, 123, ["ABC"])
  expect civil(0, 123) != civil(none, 123)
}

test "a sealed number keeps its sequence to itself, and still compares" {
  number = civil(1, 123).seal()
  expect civil(1, 123).sequence() == 123
  expect number.sequence() is none and number.without_judges().sequence() is none
  expect number == civil(1, 123) and number == civil(1, 123).seal()
  expect number != civil(1, 124) and number != civil(1, 124).seal()
}

test "a number that leaves parts out may be any case that has the rest" {
  bare = from_parts(none, 2024, none, 123, [])
  expect bare.may_be_same_case(civil(1, 123)) and civil(2, 123).seal().may_be_same_case(bare)
  expect not bare.may_be_same_case(civil(1, 124))
  expect not civil(1, 123).may_be_same_case(civil(2, 123))
  expect not civil(1, 123).may_be_same_case(from_parts(1, 2024, "CR", 123, []))
}
