import ./docket
import ./helpers { excerpts_of, found, listed, listing, masks, redacted }

test "redacting masks a covered sequence with its zeros, and leaves all else" {
  expect redacted("See No. 1:24-cv-00123-ABC (§ 2), and 98 Crim. 45.")
    == "See No. 1:24-cv-*****-ABC (§ 2), and 98 Crim. 45."
  expect redacted("") == "" and redacted("123") == "123" and redacted("24-123") == "24-*****"
  expect masks("24-cv-[{"0".repeat(100)}123]")
}

test "a mention is two whole runs of digits that would be read as a year and a sequence" {
  expect masks("2024CV[123]RH, 24 Civ. No. [123], 24 -- [123], 24 civil-CV.[123]")
  expect masks("124-cv-123, 0024-cv-123, 24-cv-1234, 24-cv-9123, 1924-cv-123")
  expect masks("24 123, 24.123, 24/123, 24 No. 123, 24:123, 24-cv-cr-123, 24-cv-(123)")
  expect masks("24-cv-{"9".repeat(30)}, On 2024-01-15, pages 10-12, 24 of 30, No. 22-915, 21-mc-7")
}

test "the window says which year a mention has" {
  expect docket.redact("24-cv-123, 2024-cv-123", PivotWindow(1900), listing(listed))
    == "24-cv-123, 2024-cv-*****"
}

test "a mention may break across lines, and have typeset dashes and spaces" {
  expect redacted("Motions, Criminal\n24-123 and 2:23-mj-\n04567")
    == "Motions, Criminal\n24-***** and 2:23-mj-\n*****"
  expect masks("1:24\u{2013}cv\u{2011}\r\n\u{c}[123]\r\n24\u{a0}Civ.\u{202f}[123]")
}

test "no character around a mention hides it" {
  c = each("(", "x", "é", "_", "*", ":", "\u{0}", "\u{feff}", "\u{ff13}", "\u{b2}", "\u{1f512}")
  expect masks("{c}{each("24-cv-", "1:24-cv-", "24-")}[123]{c}")
}

test "a mention that shares digits with another is still redacted" {
  expect redacted("9:30 CV 24-777; 24 Cr. 45-2; 3:CV-05-1234")
    == "9:30 CV 24-777; 24 Cr. *****-2; 3:CV-05-1234"
  expect masks("24-24-[123], 30 CV 24-[123], 24-cr-[45]-24-[45]")
}

test "an office touches the year, or a wanted type just before the year" {
  expect redacted("Count 2: 24-cv-123; 2:24-cv-123; 24-cv-1234")
    == "Count 2: 24-cv-*****; 2:24-cv-123; 24-cv-1234"
  expect masks("01:24-cv-[123], 11:24-cv-123, 2 :24-cv-[123], 2::24-cv-[123]")
  expect masks("1:CV-24-[123], 2:CV-24-123, 2:Civil No. 24-123, 2: CV-24-[123], 2:No. 24-[123]")
  expect masks("2:CV-\n24-123, 2:CV 1:24-[123]")
  expect masks("3:MJ-23-[4567]") and masks("3:MJ-23-4567, 2:MJ-23-[4567]", other_types: ["mj"])
}

test "digits that are too large for an office don't hide a mention" {
  expect masks("9223372036854775807:24-cv-123, 9223372036854775808:24-cv-[123]")
}

test "a case type is between the digits, or else just before them, or else after a hyphen" {
  expect redacted("CR 24-123, 24-123-CR, Civil Action No. 24-123, in 24-123")
    == "CR 24-123, 24-123-CR, Civil Action No. 24-*****, in 24-*****"
  expect masks("CR 24-cv-[123]-CR, CV 24-[123]-CR, CR 24-123-CV, CR CV 24-[123]")
  expect masks("Crim. Case No.: #1:24-123, CR24-123, 24-123\u{2013}crim.")
  expect masks("CR, 24-[123], CR (24-[123]), CR\n24-[123], CR No.\n1:24-[123], CR in 24-[123]")
  expect masks("24-[123] CR, 24-[123] (Crim.), 24-[123]CR, 24-[123]--CR, 24-[123]-ABC-CR")
}

test "any other type counts before a mention only if it's wanted, and never after it" {
  expect masks("MC 24-[123], 24-[123]-MC, 24-mc-123")
  expect masks("Mc 24-123, 24-[123]-MC", other_types: [each("mc", "MC")])

  not_types: List<Text> = ["No", "m.c.", "é", "_", ""]
  expect masks("No. 24-[123], m.c. 24-[123], é 24-[123], 24-[123]", other_types: not_types)
}

test "part of a longer word isn't a case type" {
  expect masks("24-[123]-CRB, 24-[123]-Crémieux, 24-[123]-Cr\u{301}, OCR 24-[123], Décr. 24-[123]")
  expect masks("Paci\u{fb01}c 24-[123]", other_types: ["c"])
  expect masks("§CR 24-123, _CR 24-123, 24-123-CR×, 24-123-CR”")
}

test "finding gives numbers without judges, in order, and seals those that are covered" {
  expect found("See No. 1:24-cv-00123-ABC (§ 2), and 98 Crim. 45.")
    == "1:2024-cv-***** 1998-cr-00045"
  expect found("Count 2: 24-cv-123; 2:24-cv-123; 24-cv-1234")
    == "2024-cv-***** 2:2024-cv-00123 2024-cv-01234"
  expect found("CR 24-123, 24-123-CR, Civil Action No. 24-123, in 24-123")
    == "2024-cr-00123 2024-cr-00123 2024-cv-***** 2024-*****"
  expect found("1:24-cv-7-ABC (DEF)") == "1:2024-cv-00007"
  expect found(each("", "no digits", "24", "24-cv-*****")) == ""
}

test "a case that's listed with the word Sealed is hidden, and the word itself hides nothing" {
  expect masks("1:24-cv-[55]", cases: ["Sealed Case No. 24-55"])
  expect masks("Sealed 24-55") and found("Sealed 24-55") == "2024-00055"
}

// All the labels that README.md gives.
const labels: List<Text> = "Sealed Case Action Appeal Cause Matter Docket Dkt. File Index No. Nos. Num. Number Numbers".words()
  .map(word => word)

type Label = Int where 0 <= it < labels.size

fn labeled(picks: [Label], number: Str) -> Text {
  picks.map(pick => "{labels[pick]} ").join("") + number
}

test "a listed case is hidden, whatever labels it has on the list and in the text" (
  on_list: List<Label>,
  in_text: List<Label>,
) {
  case = labeled(on_list, each("24-55", "24-55-cv", "1:24-cv-55"))
  text = labeled(in_text, each("24-55", "CV 24-55", "1:24-cv-55"))
  expect redacted(text, cases: [case]) == text.replace("55", "*****")
  expect found(text, cases: [case]).ends_with("-*****")
}

test "a number doesn't take the type that a hyphen joins to its neighbor's sequence" {
  blank = each(" ", "\t")
  text = "24-45-cr{blank}24-123-cv"
  expect redacted(text, cases: ["24-123-cv"]) == "24-45-cr{blank}24-*****-cv"
  expect found(text, cases: ["24-123-cv"]) == "2024-cr-00045 2024-cv-*****"
  expect found("24-45-cr No. 24-123", cases: []) == "2024-cr-00045 2024-00123"
}

test "a neighbor's word is any that one hyphen joins straight to a mention's sequence" {
  joined = "24-7\u{2013}Crim. 1:24-[123], 24-cv-7-CR 24-[123], 24-7-mj 24-[123]"
  expect masks(joined, other_types: ["mj"])
  expect masks("24-7 CR 24-123, 24-7--CR 24-123, 24-7-ABC-CR 24-123, 24-7\n-CR 24-123")
  expect masks("124-7-CR 24-123, 24/7-CR 24-123")
  expect found(each("CV 24-123-CR", "1-CV-24-123"), cases: []) == "2024-cv-00123"
}

test "a number is on the line of its year, and only a line feed ends a line" {
  expect found("Motions, Criminal\n24-123 and 2:23-mj-\n04567") == "2024-*****@2 2:2023-mj-*****@2"
  expect found("\n\n24\ncv\n7,\r\n24-cv-8\n") == "2024-cv-00007@3 2024-cv-00008@6"
  expect found("CV{each("\r", "\u{b}", "\u{c}", "\u{85}", "\u{2028}")}24-7") == "2024-cv-00007"
  expect found("No. 3:CV-\n24-mj-7, 1:CV-\n24-123") == "1:2024-*****@3"
}

test "a mention that isn't covered needs a wanted type or a label" {
  text = "On 2024-01-15, pages 10-12, 24 of 30, No. 22-915, 21-mc-7"
  expect redacted(text) == text
  expect found(text) == "2022-00915"
  expect found(text, other_types: [each("mc", "MC")]) == "2022-00915 2021-mc-00007"
  expect found("Dkt. #: 1:21-mc-7, case.21-8") == "1:2021-mc-00007 2021-00008"
  expect found("No.\n21-7, No, 21-7, piano 21-7, # 21-7, 21-No. 7, No. MC 21-7, CV 21-mc-7") == ""
  expect found("No. 3:MC-21-7", other_types: ["mc"]) == "3:2021-mc-00007"
}

test "of two that share digits, finding gives a covered one, then one with no blank, then the earlier" {
  expect found("9:30 CV 24-777; 24 Cr. 45-2; 3:CV-05-1234")
    == "2024-cv-00777 2024-cr-***** 3:2005-cv-01234"
  expect found("30-cv-24 Cr. 45") == "2024-cr-*****"
  expect found("30\u{a0}CV-24-777") == "2024-cv-00777"
  expect found("30-cv-24-777") == "2030-cv-00024"
  expect found("30 CV 24 CV 777") == "2030-cv-00024"
}

test "an office is among a mention's digits" {
  expect found("9:30 CV 1:24-cv-777") == "1:2024-cv-00777"
  expect found(each("24-cv-123:24-cv-777", "24-cv-123:CV-24-777"), cases: []) == "2024-cv-00123"
  expect found("24-cv-123{each(":24-cv-777", ":CV-24-777", ": 24-cv-777")}")
    == "2024-cv-***** 2024-cv-00777"
}

test "a mention that isn't covered displaces another only if it's found itself" {
  expect found("10-24 cv 7") == "2024-cv-00007"
  expect found("10-24-cv-7") == "2010-cv-00024"
  expect found("21-cv-22-cv-23-cv-24") == "2021-cv-00022 2023-cv-00024"
  expect found("21 cv 22-cv-24-cr-45") == "2021-cv-00022 2024-cr-*****"
  expect found("21-cv-22 cv 23-cv-24") == "2021-cv-00022 2023-cv-00024"
}

test "a lookalike between two numbers doesn't cost the second its place" {
  expect found("Nos. 24-cv-45\u{2013}24-cv-47", cases: []) == "2024-cv-00045 2024-cv-00047"
  expect found("24-cv-45\u{2014}2:24-cv-777", cases: []) == "2024-cv-00045 2:2024-cv-00777"
  expect found("Civil No. 24 Civ. 45\nCivil No. 24 Civ. 46", cases: [])
    == "2024-cv-00045 2024-cv-00046@2"
}

test "a covered mention displaces another even if it's left out itself" {
  text = "24-cr-45-24-cv-7"
  expect found(text, cases: ["24-cr-45"]) == "2024-cr-***** 2024-cv-00007"
  expect found(text, cases: ["24-cr-45", "45-24"]) == "2024-cr-*****"
  expect redacted(text, cases: ["24-cr-45", "45-24"]) == "24-cr-*****-*****-cv-7"
}

test "a covered sequence isn't shown as the year or the office of another covered mention" {
  expect found("24 Cr. 45-2", cases: ["24-cr-45", "45-cr-2"]) == "2024-cr-*****"
  expect found("24 Cr. 45:24-cr-45") == "2024-cr-***** 2024-cr-*****"
}

test "finding and redacting have the limits that README.md gives" {
  expect masks("24-cv-122, -123; 24/123; Criminal 24-123; 9:24-cv-123; pages 24-[45]")
  expect found("24-cv-122, -123") == "2024-cv-00122"
  expect found("No. 24-7 (Crim.)") == "2024-00007"
  expect found("24-cr-45-24-cv-7", cases: ["24-cr-45", "45-24"]) == "2024-cr-*****"
  expect found("24-cv-123-24-cv-7", cases: ["24-cv-123", "45-24"]) == "2024-cv-***** 2024-cv-00007"
}

test "what's masked has the limits that README.md gives" {
  expect masks("23 Mag. 4567, 24 C 123")
  expect masks("Smith, MJ 24-[45]") and masks("Smith, MJ 24-45", other_types: ["mj"])

  text = "MJ 24-123-CR"
  expect redacted(text, cases: [text]) == text
  expect redacted(text, cases: [text], other_types: ["mj"]) == "MJ 24-*****-CR"
  expect redacted("2024-12-05", cases: ["24-cr-12"]) == "2024-*****-05"
}

test "a word after a covered sequence's neighbor hints that the sequence can pass for a year" {
  expect masks("24-cr-[45]-2-CR 24-7", cases: ["24-cr-45"])
  expect found("24-cr-45-2-CR 24-7", cases: ["24-cr-45"]) == "2024-cr-*****"
  expect masks("24-cr-[145]-2-CR 24-7", cases: ["24-cr-145"])
  expect found("24-cr-145-2-CR 24-7", cases: ["24-cr-145"]) == "2024-cr-***** 2024-cr-00007"
}

test "a masked page number tells the sequence" {
  header = "Case 24-1 Filed 01/05/24 Page 1 of 3"
  expect redacted(header, cases: ["24-1"]) == "Case 24-***** Filed 01/05/24 Page ***** of 3"
  expect found(header, cases: ["24-1"]) == "2024-***** 2024-page-*****"
}

test "what's found has the limits that README.md gives" {
  expect found("27-CV-24-1234") == "2027-cv-00024"
  expect found("9:30 CR 24 CR 777") == "9:2030-cr-00024"
  expect excerpts_of("\u{1b}24-cv-7\u{0}", cases: []) == ["\u{1b}24-cv-7\u{0}"]
}

test "an excerpt is the mention as it's spelled, with up to 20 characters on each side" {
  expect found("See ECF No. 12-3 at 4.", cases: []) == "2012-00003"
  expect excerpts_of("See ECF No. 12-3 at 4.", cases: []) == ["See ECF No. 12-3 at 4."]

  text = "The court consolidated this action with No. 1:24-cv-00777-ABC for all pretrial purposes."
  expect excerpts_of(text, cases: []) == ["his action with No. 1:24-cv-00777-ABC for all pretria"]
  expect excerpts_of("Muñoz Peña v. Ibáñez, § 2, 24\u{2013}cv\u{2013}9", cases: [])
    == ["eña v. Ibáñez, § 2, 24\u{2013}cv\u{2013}9"]
}

test "excerpts may overlap" {
  expect excerpts_of("Nos. 24-cv-122 and 24-cv-124 are related, as is 98 Crim. 46", cases: []) == [
    "Nos. 24-cv-122 and 24-cv-124 are r",
    "Nos. 24-cv-122 and 24-cv-124 are related, as is",
    "are related, as is 98 Crim. 46",
  ]
}

test "an excerpt has all of its mention's lines, and no others" {
  text = "Motions\nDoe v. Roe, 2:23-cv-\n04568, hearing\nRecess"
  expect found(text, cases: []) == "2:2023-cv-04568@2"
  expect excerpts_of(text, cases: []) == ["Doe v. Roe, 2:23-cv- 04568, hearing"]
  expect excerpts_of("9:30\t\t3:CV-05-1234{" ".repeat(15)}Doe v. Roe\r\nNo. 22-915\r\n", cases: [])
    == ["9:30 3:CV-05-1234 Doe v", "No. 22-915"]
}

test "the sides are counted from the office, or else the year, and from the sequence" {
  far = ".".repeat(30)
  near = ".".repeat(20)
  expect excerpts_of("{far}3:CV-\n24-cv-7{far}", cases: []) == ["{near}3:CV- 24-cv-7{near}"]
  expect excerpts_of("{far}CV24-7{far}", cases: []) == ["{near[2..]}CV24-7{near}"]
  expect excerpts_of("{far}24-7-CV{far}", cases: []) == ["{near}24-7-CV{near[3..]}"]
  expect excerpts_of("{"9".repeat(30)}:24-cv-7", cases: []) == ["{"9".repeat(19)}:24-cv-7"]
}

test "an excerpt masks each covered sequence, whether it's the mention's or a neighbor's" {
  expect excerpts_of("See 1:24-cv-00123-ABC, 24-cv-7.")
    == ["See 1:24-cv-*****-ABC, 24-cv-7.", "1:24-cv-*****-ABC, 24-cv-7."]

  // The sequence's year is out of reach, or on another line.
  expect excerpts_of("24-cv-123, which is like 24-cv-7")[1] == "****, which is like 24-cv-7"
  expect excerpts_of("24-cv-\n123, 24-cv-7") == ["24-cv- *****, 24-cv-7", "*****, 24-cv-7"]

  // The side stops inside the sequence.
  expect excerpts_of("24-cv-7 is unlike 24-cv-123")[0] == "24-cv-7 is unlike 24-cv-***"

  // The second mention is covered, but isn't found.
  expect excerpts_of("24 Cr. 45-2", cases: ["24-cr-45", "45-cr-2"]) == ["24 Cr. *****-*****"]
}

test "excerpts are the same whatever a covered sequence is, and however long" {
  sequence = each("8", "123", "00123", "86753091", "{"0".repeat(40)}8")
  text = "24-cv-7, 24-cv-{sequence} and others, as in 24-cv-9, 24-cv-{sequence}; 24-cv-6 and so on"
  expect excerpts_of(text, cases: ["24-cv-{sequence}"]) == [
    "24-cv-7, 24-cv-***** and ot",
    "24-cv-7, 24-cv-***** and others, as in 2",
    "* and others, as in 24-cv-9, 24-cv-*****; 24-cv",
    "ers, as in 24-cv-9, 24-cv-*****; 24-cv-6 and so on",
    "-cv-9, 24-cv-*****; 24-cv-6 and so on",
  ]
}

test "a covered sequence isn't the next mention's office" {
  text = "1:24-cv-123:24-cv-123 hearing"
  masked = "1:24-cv-*****:24-cv-***** hearing"
  expect redacted(text) == masked
  expect found(text) == "1:2024-cv-***** 2024-cv-*****"
  expect excerpts_of(text) == [masked, masked]

  expect masks("1:24-cv-[123]:24-cv-777")
  expect found("1:24-cv-123:24-cv-777") == "1:2024-cv-***** 2024-cv-00777"
}

test "only a covered sequence stops being an office, so a chain is read from its start" {
  expect masks("1:24-cv-[123]:24-cv-[123]:CV-24-[123]:24-cr-[45]:24-[123]")
  expect masks("2:24-cv-123:24-cv-123:24-cv-123")
  expect masks("24-cv-[123]:24-cv-7:24-cv-123:24-cr-[45]:24-cv-[123]")
}
