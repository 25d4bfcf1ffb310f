import ./docket { parse }
import ./number { Natural }

const window = PivotWindow(1970)

fn rewritten(text: Str, style: Style) -> Text { docket.write(parse(text, window), style) }
fn redacted(text: Str, style: Style) -> Text { docket.write(parse(text, window).seal(), style) }

test "writes each form" {
  text = "01:24 CV 123 (abc)(def)"
  expect rewritten(text, Style {}) == "1:2024-cv-00123-ABC-DEF"
  expect rewritten(text, Style { short_years: window }) == "1:24-cv-00123-ABC-DEF"
  expect rewritten(text, Style { form: :compact }) == "1:2024cv00123-ABC-DEF"
  expect rewritten(text, Style { form: :type_first, min_digits: 0 }) == "1:CV-2024-123-ABC-DEF"
}

test "writes only the parts that a number has" {
  expect rewritten("24-1234", Style { form: each(Form.all), min_digits: 4 }) == "2024-1234"
  expect rewritten("0:24-0", Style { form: each(Form.all), min_digits: 0 }) == "0:2024-0"
  expect rewritten("24cr1234567", Style { form: :type_first }) == "CR-2024-1234567"
}

test "a judge whose initials spell a case type reads back as a judge" {
  text = "24-1234-cr-CV"
  expect rewritten(text, Style {}) == "2024-cr-01234-CV"
  expect rewritten(text, Style { form: :compact }) == "2024cr01234-CV"
  expect rewritten(text, Style { form: :type_first }) == "CR-2024-01234-CV"

  again = parse(rewritten(text, Style { form: each(Form.all) }), window)
  expect again.case_type == "CR" and again.judges == ["CV"]
}

test "a year outside the window keeps its four digits" {
  style = Style { short_years: window }
  expect rewritten("1969-cv-1", style) == "1969-cv-00001"
  expect rewritten("1970-cv-1", style) == "70-cv-00001"
  expect rewritten("2005-cv-1", style) == "05-cv-00001"
  expect rewritten("2069-cv-1", style) == "69-cv-00001"
  expect rewritten("2070-cv-1", style) == "2070-cv-00001"
}

test "a sealed number shows neither its sequence nor how long that is" {
  text = "1:24-cv-{each(0, 7, 123, 123456789)}-ABC"
  expect redacted(text, Style { min_digits: each(0, 5, 255) }) == "1:2024-cv-*****"
  expect redacted(text, Style { form: :compact, short_years: window }) == "1:24cv*****"
  expect redacted(text, Style { form: :type_first }) == "1:CV-2024-*****"
  expect parse(redacted(text, Style { form: each(Form.all) }), window) fails :redacted
}

test "a first part that can pass for a year is read as one, and isn't masked" {
  expect redacted(each("2024-24", "24-24"), Style {}) == "2024-*****"
}

type Code = cv | cr | mj | c

test "what's written reads back" (
  office: Natural?,
  filed: Year,
  code: Code?,
  sequence: Natural,
  judges: List<Code>,
  style: Style,
) {
  // No number has such a judge, since `parse` takes that word for its case type.
  if code is none and judges.first() is some(:cv | :cr) { return }

  original = number.from_parts(
    office,
    filed,
    code.map(each => each.name.upper_ascii()),
    sequence,
    judges.map(each => each.name.upper_ascii()),
  )

  again = parse(write(original, style), style.short_years else window)
  expect again == original and again.judges == original.judges and again.sequence() == sequence
}
