// Writes docket numbers. This module can't look inside a seal, so it has no way to write a sealed
// sequence.

import ./number { DocketNumber }
import ./years { PivotWindow, Year }

pub type Form =
  | hyphenated  // 1:2024-cv-00123
  | compact     // 1:2024cv00123
  | type_first  // 1:CV-2024-00123

pub data Style {
  form: Form = :hyphenated,
  // Years in this window get two digits. Any other keeps all four, or it would read back as a
  // year of another century.
  short_years: PivotWindow? = none,
  // The sequence is padded with zeros to this many digits.
  min_digits: u8 = 5,
}

// It has the same length for every sequence and style.
pub const mask = "*****"

pub fn write(number: DocketNumber, style: Style) -> Text {
  office = if number.office is some(office) { "{office}" } else { "" }
  opening =
    "{office}{lead(number, style.form)}{year(number.year, style)}{middle(number, style.form)}"

  // The judges are left out too, since they'd help to tell which case it is.
  sequence = number.sequence() else return "{opening}{mask}"
  "{opening}{sequence.zero_pad(style.min_digits)}{suffix(number.judges)}"
}

fn lead(number: DocketNumber, form: Form) -> Text {
  colon = if number.office is none { "" } else { ":" }
  if form == :type_first and number.case_type is some(code) { "{colon}{code}-" } else { colon }
}

fn year(year: Year, style: Style) -> Text {
  is_short = style.short_years is some(window) and window.has(year)
  if is_short { (year % 100).zero_pad(2) } else { year.zero_pad(4) }
}

fn middle(number: DocketNumber, form: Form) -> Text {
  code = number.case_type else return "-"
  match form {
    :hyphenated => "-{code.lower_ascii()}-"
    :compact => code.lower_ascii()
    :type_first => "-"
  }
}

fn suffix(judges: [Text]) -> Text {
  claim result == hyphenated(judges)

  var text = ""
  for judge in judges { text.add("-{judge}") }
  text
}

pub spec fn hyphenated(judges: [Text]) -> [u8] { judges.flat_map(judge => "-" + judge.bytes) }
