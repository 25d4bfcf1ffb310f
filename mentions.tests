import ./docket
import ./helpers { listed, listing, masks, redacted }

test "a mention is two whole runs of digits that would be read as a year and a sequence" {
  expect masks("2024CV[123]RH, 24 Civ. No. [123], 24 -- [123], 24 civil-CV.[123]")
  expect masks("124-cv-123, 0024-cv-123, 24-cv-1234, 24-cv-9123, 1924-cv-123")
  expect masks("24 123, 24.123, 24/123, 24 No. 123, 24:123, 24-cv-cr-123, 24-cv-(123)")
  expect masks("24-cv-{"9".repeat(30)}, On 2024-01-15, pages 10-12, 24 of 30, No. 22-915, 21-mc-7")
}

test "a mention may break across lines, and have typeset dashes and spaces" {
  expect redacted("Motions, Criminal\n24-123 and 2:23-mj-\n04567")
    == "Motions, Criminal\n24-***** and 2:23-mj-\n*****"
  expect masks("1:24\u{2013}cv\u{2011}\r\n\u{c}[123]\r\n24\u{a0}Civ.\u{202f}[123]")
}

test "no character around a mention hides it" {
  c = each("(", "x", "é", "_", "*", ":", "\u{0}", "\u{feff}", "\u{ff13}", "\u{b2}", "\u{1f512}")
  expect masks("{c}{each("24-cv-", "1:24-cv-", "24-")}[123]{c}")
}

test "the window says which year a mention has" {
  expect docket.redact("24-cv-123, 2024-cv-123", PivotWindow(1900), listing(listed))
    == "24-cv-123, 2024-cv-*****"
}
