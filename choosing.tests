import ./helpers { found, redacted }

test "a mention that isn't covered needs a wanted type or a label" {
  text = "On 2024-01-15, pages 10-12, 24 of 30, No. 22-915, 21-mc-7"
  expect redacted(text) == text
  expect found(text) == "2022-00915"
  expect found(text, other_types: [each("mc", "MC")]) == "2022-00915 2021-mc-00007"
  expect found("Dkt. #: 1:21-mc-7, case.21-8") == "1:2021-mc-00007 2021-00008"
  expect found("No.\n21-7, No, 21-7, piano 21-7, # 21-7, 21-No. 7, No. MC 21-7, CV 21-mc-7") == ""
  expect found("No. 3:MC-21-7", other_types: ["mc"]) == "3:2021-mc-00007"
}

test "of two that share digits, finding gives a covered one, then one with no blank, then the earlier" {
  expect found("9:30 CV 24-777; 24 Cr. 45-2; 3:CV-05-1234")
    == "2024-cv-00777 2024-cr-***** 3:2005-cv-01234"
  expect found("30-cv-24 Cr. 45") == "2024-cr-*****"
  expect found("30\u{a0}CV-24-777") == "2024-cv-00777"
  expect found("30-cv-24-777") == "2030-cv-00024"
  expect found("30 CV 24 CV 777") == "2030-cv-00024"
}

test "an office is among a mention's digits" {
  expect found("9:30 CV 1:24-cv-777") == "1:2024-cv-00777"
  expect found(each("24-cv-123:24-cv-777", "24-cv-123:CV-24-777"), cases: []) == "2024-cv-00123"
}

test "a mention that isn't covered displaces another only if it's found itself" {
  expect found("10-24 cv 7") == "2024-cv-00007"
  expect found("10-24-cv-7") == "2010-cv-00024"
  expect found("21-cv-22-cv-23-cv-24") == "2021-cv-00022 2023-cv-00024"
  expect found("21 cv 22-cv-24-cr-45") == "2021-cv-00022 2024-cr-*****"
  expect found("21-cv-22 cv 23-cv-24") == "2021-cv-00022 2023-cv-00024"
}

test "a lookalike between two numbers doesn't cost the second its place" {
  expect found("Nos. 24-cv-45\u{2013}24-cv-47", cases: []) == "2024-cv-00045 2024-cv-00047"
  expect found("24-cv-45\u{2014}2:24-cv-777", cases: []) == "2024-cv-00045 2:2024-cv-00777"
  expect found("Civil No. 24 Civ. 45\nCivil No. 24 Civ. 46", cases: [])
    == "2024-cv-00045 2024-cv-00046@2"
}

test "a covered mention displaces another even if it's left out itself" {
  text = "24-cr-45-24-cv-7"
  expect found(text, cases: ["24-cr-45"]) == "2024-cr-***** 2024-cv-00007"
  expect found(text, cases: ["24-cr-45", "45-24"]) == "2024-cr-*****"
  expect redacted(text, cases: ["24-cr-45", "45-24"]) == "24-cr-*****-*****-cv-7"

  // This sequence can't pass for a year, so no mention stands between the two numbers.
  expect found("24-cv-123-24-cv-7", cases: ["24-cv-123", "45-24"]) == "2024-cv-***** 2024-cv-00007"
}

test "a covered sequence isn't shown as the year of another covered mention" {
  expect found("24 Cr. 45-2", cases: ["24-cr-45", "45-cr-2"]) == "2024-cr-*****"
}
