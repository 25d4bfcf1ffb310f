// The limits of finding and redacting that README.md warns of, in its order.

import /helpers { excerpts_of, found, masks, redacted }

test "shorthand isn't a mention, and nor is a number that parse wouldn't read" {
  expect masks("24-cv-122, -123; 24/123")
  expect found("24-cv-122, -123") == "2024-cv-00122"
}

test "other spellings of a type aren't matched" { expect masks("23 Mag. 4567, 24 C 123") }

test "a nearby word or number can be misread" {
  expect masks("Criminal 24-123; 9:24-cv-123; pages 24-[45]")
}

test "wanting a type can change what's masked, either way" {
  expect masks("Smith, MJ 24-[45]") and masks("Smith, MJ 24-45", other_types: ["mj"])

  text = "MJ 24-123-CR"
  expect redacted(text, cases: [text]) == text
  expect redacted(text, cases: [text], other_types: ["mj"]) == "MJ 24-*****-CR"
}

test "a masked date or page number tells the sequence" {
  expect redacted("2024-12-05", cases: ["24-cr-12"]) == "2024-*****-05"

  header = "Case 24-1 Filed 01/05/24 Page 1 of 3"
  expect redacted(header, cases: ["24-1"]) == "Case 24-***** Filed 01/05/24 Page ***** of 3"
  expect found(header, cases: ["24-1"]) == "2024-***** 2024-page-*****"
}

test "what's found can hint that a covered sequence can pass for a year" {
  expect masks("24-cr-[45]-2-CR 24-7", cases: ["24-cr-45"])
  expect found("24-cr-45-2-CR 24-7", cases: ["24-cr-45"]) == "2024-cr-*****"
  expect masks("24-cr-[145]-2-CR 24-7", cases: ["24-cr-145"])
  expect found("24-cr-145-2-CR 24-7", cases: ["24-cr-145"]) == "2024-cr-***** 2024-cr-00007"
}

test "a number with a court's code first is found as another number" {
  expect found("27-CV-24-1234") == "2027-cv-00024"
}

test "a lookalike can displace a real number" {
  expect found("9:30 CR 24 CR 777") == "9:2030-cr-00024"
}

test "a found number may have fewer parts than parse would give" {
  expect found("No. 24-7 (Crim.)") == "2024-00007"
}

test "an excerpt keeps control characters" {
  expect excerpts_of("\u{1b}24-cv-7\u{0}", cases: []) == ["\u{1b}24-cv-7\u{0}"]
}
