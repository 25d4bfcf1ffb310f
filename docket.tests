test "sorts by office, year, case type and sequence, with missing parts first" {
  in_order: List<DocketNumber> = [
    number.from_parts(none, 2025, "CV", 1, []),
    number.from_parts(0, 2025, "CV", 1, []),
    number.from_parts(2, 1999, "CV", 500, []),
    number.from_parts(2, 2000, none, 500, []),
    number.from_parts(2, 2000, "CR", 400, []),
    number.from_parts(2, 2000, "CV", 9, ["ZZ"]),
    number.from_parts(2, 2000, "CV", 10, []).seal(),
    number.from_parts(2, 2000, "CV", 11, ["AA"]),
    number.from_parts(10, 1980, "CV", 1, []),
  ]

  var numbers = in_order.reversed()
  sort(edit numbers)
  expect numbers == in_order
}

test "the numbers of one case keep their order" {
  var numbers = [(7, "C"), (3, "X"), (7, "A"), (7, "B")].map(((sequence, judge)) => {
    number.from_parts(1, 2024, "CV", sequence, [judge])
  })

  sort(edit numbers)
  expect numbers.map(each => each.judges[0]) == ["X", "C", "A", "B"]
}

test "sorts nothing" {
  var numbers = List<DocketNumber>()
  sort(edit numbers)
  expect numbers.is_empty()
}
