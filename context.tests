import ./helpers { excerpts_of, found, masks, redacted }

// All the labels that README.md gives.
const labels: List<Text> = "Sealed Case Action Appeal Cause Matter Docket Dkt. File Index No. Nos. Num. Number Numbers".words()
  .map(word => word)

type Label = Int where 0 <= it < labels.size

fn labeled(picks: [Label], number: Str) -> Text {
  picks.map(pick => "{labels[pick]} ").join("") + number
}

test "an office touches the year, or a wanted type just before the year" {
  expect redacted("Count 2: 24-cv-123; 2:24-cv-123; 24-cv-1234")
    == "Count 2: 24-cv-*****; 2:24-cv-123; 24-cv-1234"
  expect masks("01:24-cv-[123], 11:24-cv-123, 2 :24-cv-[123], 2::24-cv-[123]")
  expect masks("1:CV-24-[123], 2:CV-24-123, 2:Civil No. 24-123, 2: CV-24-[123], 2:No. 24-[123]")
  expect masks("2:CV-\n24-123, 2:CV 1:24-[123]")
  expect masks("3:MJ-23-[4567]") and masks("3:MJ-23-4567, 2:MJ-23-[4567]", other_types: ["mj"])
}

test "digits that are too large for an office don't hide a mention" {
  expect masks("9223372036854775807:24-cv-123, 9223372036854775808:24-cv-[123]")
}

test "a covered sequence isn't the next mention's office" {
  text = "1:24-cv-123:24-cv-123 hearing"
  masked = "1:24-cv-*****:24-cv-***** hearing"
  expect redacted(text) == masked
  expect found(text) == "1:2024-cv-***** 2024-cv-*****"
  expect excerpts_of(text) == [masked, masked]

  expect masks("1:24-cv-[123]:24-cv-777")
  expect found("1:24-cv-123:24-cv-777") == "1:2024-cv-***** 2024-cv-00777"
  expect found("24-cv-123{each(":24-cv-777", ":CV-24-777", ": 24-cv-777")}")
    == "2024-cv-***** 2024-cv-00777"
  expect found("24 Cr. 45:24-cr-45") == "2024-cr-***** 2024-cr-*****"

  // Any other sequence is one, so a chain is read from its start.
  expect masks("1:24-cv-[123]:24-cv-[123]:CV-24-[123]:24-cr-[45]:24-[123]")
  expect masks("2:24-cv-123:24-cv-123:24-cv-123")
  expect masks("24-cv-[123]:24-cv-7:24-cv-123:24-cr-[45]:24-cv-[123]")
}

test "a case type is between the digits, or else just before them, or else after a hyphen" {
  expect redacted("CR 24-123, 24-123-CR, Civil Action No. 24-123, in 24-123")
    == "CR 24-123, 24-123-CR, Civil Action No. 24-*****, in 24-*****"
  expect masks("CR 24-cv-[123]-CR, CV 24-[123]-CR, CR 24-123-CV, CR CV 24-[123]")
  expect masks("Crim. Case No.: #1:24-123, CR24-123, 24-123\u{2013}crim.")
  expect masks("CR, 24-[123], CR (24-[123]), CR\n24-[123], CR No.\n1:24-[123], CR in 24-[123]")
  expect masks("24-[123] CR, 24-[123] (Crim.), 24-[123]CR, 24-[123]--CR, 24-[123]-ABC-CR")
}

test "any other type counts before a mention only if it's wanted, and never after it" {
  expect masks("MC 24-[123], 24-[123]-MC, 24-mc-123")
  expect masks("Mc 24-123, 24-[123]-MC", other_types: [each("mc", "MC")])

  not_types: List<Text> = ["No", "m.c.", "é", "_", ""]
  expect masks("No. 24-[123], m.c. 24-[123], é 24-[123], 24-[123]", other_types: not_types)
}

test "part of a longer word isn't a case type" {
  expect masks("24-[123]-CRB, 24-[123]-Crémieux, 24-[123]-Cr\u{301}, OCR 24-[123], Décr. 24-[123]")
  expect masks("Paci\u{fb01}c 24-[123]", other_types: ["c"])
  expect masks("§CR 24-123, _CR 24-123, 24-123-CR×, 24-123-CR”")
}

test "a number doesn't take the type that a hyphen joins to its neighbor's sequence" {
  blank = each(" ", "\t")
  text = "24-45-cr{blank}24-123-cv"
  expect redacted(text, cases: ["24-123-cv"]) == "24-45-cr{blank}24-*****-cv"
  expect found(text, cases: ["24-123-cv"]) == "2024-cr-00045 2024-cv-*****"
  expect found("24-45-cr No. 24-123", cases: []) == "2024-cr-00045 2024-00123"
}

test "a neighbor's word is any that one hyphen joins straight to a mention's sequence" {
  joined = "24-7\u{2013}Crim. 1:24-[123], 24-cv-7-CR 24-[123], 24-7-mj 24-[123]"
  expect masks(joined, other_types: ["mj"])
  expect masks("24-7 CR 24-123, 24-7--CR 24-123, 24-7-ABC-CR 24-123, 24-7\n-CR 24-123")
  expect masks("124-7-CR 24-123, 24/7-CR 24-123")
  expect found(each("CV 24-123-CR", "1-CV-24-123"), cases: []) == "2024-cv-00123"
}

test "a case that's listed with the word Sealed is hidden, and the word itself hides nothing" {
  expect masks("1:24-cv-[55]", cases: ["Sealed Case No. 24-55"])
  expect masks("Sealed 24-55") and found("Sealed 24-55") == "2024-00055"
}

test "a listed case is hidden, whatever labels it has on the list and in the text" (
  on_list: List<Label>,
  in_text: List<Label>,
) {
  case = labeled(on_list, each("24-55", "24-55-cv", "1:24-cv-55"))
  text = labeled(in_text, each("24-55", "CV 24-55", "1:24-cv-55"))
  expect redacted(text, cases: [case]) == text.replace("55", "*****")
  expect found(text, cases: [case]).ends_with("-*****")
}
