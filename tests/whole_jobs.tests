// Does whole jobs as a caller would, so that listing, finding, redacting, sorting and writing are
// tried together.

import docket { DocketNumber, PivotWindow, SealedCases }
import /helpers { excerpts_of, found, listing, redacted, window }

test "a calendar's numbers are found, sorted and matched without showing a sealed one" {
  calendar = """
    9:30 2:23-cr-45 (ABC)
    10:00 No. 1:24-cv-00123-DEF
    11:00 CR 23-45
    2:00 1:2024CV123
    """
  entries = docket.find(calendar, window, listing(["1:24-cv-123"]))
  expect entries.map(each => each.line) == [1, 2, 3, 4]
  expect entries.map(each => each.excerpt) == [
    "9:30 2:23-cr-45 (ABC)",
    "10:00 No. 1:24-cv-*****-DEF",
    "11:00 CR 23-45",
    "2:00 1:2024CV*****",
  ]
  expect redacted(calendar, cases: ["1:24-cv-123"]) == entries.map(each => each.excerpt).join("\n")

  var numbers = entries.map(each => each.number)
  docket.sort(edit numbers)
  expect numbers.map(number => docket.write(number))
    == ["2023-cr-00045", "1:2024-cv-*****", "1:2024-cv-*****", "2:2023-cr-00045"]
  expect numbers[1] == numbers[2]
}

test "a text that's already redacted stays as it is, and gives only its other numbers" {
  text = "See 1:24-cv-*****-ABC, and 24-cv-7."
  expect redacted(text, cases: ["1:24-cv-123"]) == text
  expect found(text, cases: ["1:24-cv-123"]) == "2024-cv-00007"
  expect excerpts_of(text, cases: ["1:24-cv-123"]) == ["4-cv-*****-ABC, and 24-cv-7."]
}

test "removing repeats can drop a seal, and marking puts it back" {
  sealed_one = docket.parse("1:2024CV00123", window).seal()
  var numbers: List<DocketNumber> = [docket.parse("1:24-cv-123-ABC", window), sealed_one]
  docket.sort(edit numbers)
  numbers.dedup()

  expect numbers.map(number => docket.write(number)) == ["1:2024-cv-00123-ABC"]
  expect docket.write(SealedCases([sealed_one]).mark(numbers[0])) == "1:2024-cv-*****"
}

test "the caller's window gives the century, both in a text and on the list" {
  early = PivotWindow(1930)
  entries = docket.find("29-cv-1 and 30-cv-1", early, SealedCases())
  expect entries.map(each => docket.write(each.number)) == ["2029-cv-00001", "1930-cv-00001"]

  cases = SealedCases([docket.parse("30-cv-1", early)])
  expect docket.redact("1930-cv-1 and 2030-cv-1", early, cases) == "1930-cv-***** and 2030-cv-1"
}

test "the other types may have a long name, a label or a repeat among them" {
  text = "Sealed 24-7, Civil 24-8, mj 24-9, mc 24-10"
  expect found(text, cases: [], other_types: ["Civil", "Sealed", "mj", "MJ"])
    == "2024-00007 2024-cv-00008 2024-mj-00009"
}
