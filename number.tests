import ./docket
import ./years { PivotWindow }

fn civil(office: Natural?, sequence: Natural) -> DocketNumber {
  from_parts(office, 2024, "CV", sequence, ["ABC"])
}

test "judges don't tell cases apart, and every other part does" {
  number = civil(1, 123)
  expect number == from_parts(1, 2024, "CV", 123, ["XYZ", "DE"])
  expect number == number.without_judges() and number.without_judges().judges.is_empty()
  expect number != civil(2, 123) and number != civil(none, 123) and number != civil(1, 124)
  expect number != from_parts(1, 1924, "CV", 123, ["ABC"])
  expect number != from_parts(1, 2024, "CR", 123, ["ABC"])
  expect number != from_parts(1, 2024, none, 123, ["ABC"])
  expect civil(0, 123) != civil(none, 123)
}

test "a sealed number keeps its sequence to itself, and still compares" {
  number = civil(1, 123).seal()
  expect civil(1, 123).sequence() == 123
  expect number.sequence() is none and number.without_judges().sequence() is none
  expect number == civil(1, 123) and number == civil(1, 123).seal()
  expect number != civil(1, 124) and number != civil(1, 124).seal()
}

test "a number that leaves parts out may be any case that has the rest" {
  bare = from_parts(none, 2024, none, 123, [])
  expect bare.may_be_same_case(civil(1, 123)) and civil(2, 123).seal().may_be_same_case(bare)
  expect not bare.may_be_same_case(civil(1, 124))
  expect not civil(1, 123).may_be_same_case(civil(2, 123))
  expect not civil(1, 123).may_be_same_case(from_parts(1, 2024, "CR", 123, []))
}

fn parsed(text: Str) -> DocketNumber { docket.parse(text, PivotWindow(1970)) }

test "marking seals the numbers that the list covers, and leaves the others as they were" {
  var cases = SealedCases([parsed("1:24-cv-123"), parsed("2:23-mj-4567").seal()])
  cases.add(parsed("24-cr-45"))
  expect docket.write(cases.mark(parsed("24-123"))) == "2024-*****"
  expect docket.write(cases.mark(parsed("1:2024CV00123-ABC"))) == "1:2024-cv-*****"
  expect cases.mark(parsed("1:2024CV00123-ABC")).judges == ["ABC"]
  expect docket.write(cases.mark(parsed("23-mj-4567"))) == "2023-mj-*****"
  expect docket.write(cases.mark(parsed("2:24-cv-123"))) == "2:2024-cv-00123"
  expect docket.write(cases.mark(parsed("1:24-cr-123-ABC"))) == "1:2024-cr-00123-ABC"
  expect cases.mark(parsed("9:99-cv-9").seal()).is_sealed

  cases.add(parsed("24-cv-123"))
  expect cases.mark(parsed("2:24-cv-123")).is_sealed
}

test "an empty list covers nothing" { expect not SealedCases().covers(parsed("24-123")) }

test "a list covers just the numbers that may be the same case as one on it" {
  var numbers = List<DocketNumber>()
  for office in ["", "0:", "1:"] {
    for rest in ["24-1", "24-cv-1", "24-cr-1", "24-cv-2", "25-cv-1"] {
      numbers.push(parsed("{office}{rest}"))
    }
  }

  for first in numbers {
    for second in numbers {
      cases = SealedCases([first, second.seal()])
      for number in numbers {
        expect cases.covers(number)
          == (number.may_be_same_case(first) or number.may_be_same_case(second))
      }
    }
  }
}
