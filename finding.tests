import ./helpers { excerpts_of, found }

test "finding gives numbers without judges, in order, and seals those that are covered" {
  expect found("See No. 1:24-cv-00123-ABC (§ 2), and 98 Crim. 45.")
    == "1:2024-cv-***** 1998-cr-00045"
  expect found("Count 2: 24-cv-123; 2:24-cv-123; 24-cv-1234")
    == "2024-cv-***** 2:2024-cv-00123 2024-cv-01234"
  expect found("CR 24-123, 24-123-CR, Civil Action No. 24-123, in 24-123")
    == "2024-cr-00123 2024-cr-00123 2024-cv-***** 2024-*****"
  expect found("1:24-cv-7-ABC (DEF)") == "1:2024-cv-00007"
  expect found(each("", "no digits", "24", "24-cv-*****")) == ""
}

test "a number is on the line of its year, and only a line feed ends a line" {
  expect found("Motions, Criminal\n24-123 and 2:23-mj-\n04567") == "2024-*****@2 2:2023-mj-*****@2"
  expect found("\n\n24\ncv\n7,\r\n24-cv-8\n") == "2024-cv-00007@3 2024-cv-00008@6"
  expect found("CV{each("\r", "\u{b}", "\u{c}", "\u{85}", "\u{2028}")}24-7") == "2024-cv-00007"
  expect found("No. 3:CV-\n24-mj-7, 1:CV-\n24-123") == "1:2024-*****@3"
}

test "an excerpt is the mention as it's spelled, with up to 20 characters on each side" {
  expect found("See ECF No. 12-3 at 4.", cases: []) == "2012-00003"
  expect excerpts_of("See ECF No. 12-3 at 4.", cases: []) == ["See ECF No. 12-3 at 4."]

  text = "The court consolidated this action with No. 1:24-cv-00777-ABC for all pretrial purposes."
  expect excerpts_of(text, cases: []) == ["his action with No. 1:24-cv-00777-ABC for all pretria"]
  expect excerpts_of("Muñoz Peña v. Ibáñez, § 2, 24\u{2013}cv\u{2013}9", cases: [])
    == ["eña v. Ibáñez, § 2, 24\u{2013}cv\u{2013}9"]
}

test "excerpts may overlap" {
  expect excerpts_of("Nos. 24-cv-122 and 24-cv-124 are related, as is 98 Crim. 46", cases: []) == [
    "Nos. 24-cv-122 and 24-cv-124 are r",
    "Nos. 24-cv-122 and 24-cv-124 are related, as is",
    "are related, as is 98 Crim. 46",
  ]
}

test "an excerpt has all of its mention's lines, and no others" {
  text = "Motions\nDoe v. Roe, 2:23-cv-\n04568, hearing\nRecess"
  expect found(text, cases: []) == "2:2023-cv-04568@2"
  expect excerpts_of(text, cases: []) == ["Doe v. Roe, 2:23-cv- 04568, hearing"]
  expect excerpts_of("9:30\t\t3:CV-05-1234{" ".repeat(15)}Doe v. Roe\r\nNo. 22-915\r\n", cases: [])
    == ["9:30 3:CV-05-1234 Doe v", "No. 22-915"]
}

test "the sides are counted from the office, or else the year, and from the sequence" {
  far = ".".repeat(30)
  near = ".".repeat(20)
  expect excerpts_of("{far}3:CV-\n24-cv-7{far}", cases: []) == ["{near}3:CV- 24-cv-7{near}"]
  expect excerpts_of("{far}CV24-7{far}", cases: []) == ["{near[2..]}CV24-7{near}"]
  expect excerpts_of("{far}24-7-CV{far}", cases: []) == ["{near}24-7-CV{near[3..]}"]
  expect excerpts_of("{"9".repeat(30)}:24-cv-7", cases: []) == ["{"9".repeat(19)}:24-cv-7"]
}

test "an excerpt masks each covered sequence, whether it's the mention's or a neighbor's" {
  expect excerpts_of("See 1:24-cv-00123-ABC, 24-cv-7.")
    == ["See 1:24-cv-*****-ABC, 24-cv-7.", "1:24-cv-*****-ABC, 24-cv-7."]

  // The sequence's year is out of reach, or on another line.
  expect excerpts_of("24-cv-123, which is like 24-cv-7")[1] == "****, which is like 24-cv-7"
  expect excerpts_of("24-cv-\n123, 24-cv-7") == ["24-cv- *****, 24-cv-7", "*****, 24-cv-7"]

  // The side stops inside the sequence.
  expect excerpts_of("24-cv-7 is unlike 24-cv-123")[0] == "24-cv-7 is unlike 24-cv-***"

  // The second mention is covered, but isn't found.
  expect excerpts_of("24 Cr. 45-2", cases: ["24-cr-45", "45-cr-2"]) == ["24 Cr. *****-*****"]
}

test "excerpts are the same whatever a covered sequence is, and however long" {
  sequence = each("8", "123", "00123", "86753091", "{"0".repeat(40)}8")
  text = "24-cv-7, 24-cv-{sequence} and others, as in 24-cv-9, 24-cv-{sequence}; 24-cv-6 and so on"
  expect excerpts_of(text, cases: ["24-cv-{sequence}"]) == [
    "24-cv-7, 24-cv-***** and ot",
    "24-cv-7, 24-cv-***** and others, as in 2",
    "* and others, as in 24-cv-9, 24-cv-*****; 24-cv",
    "ers, as in 24-cv-9, 24-cv-*****; 24-cv-6 and so on",
    "-cv-9, 24-cv-*****; 24-cv-6 and so on",
  ]
}
