// Parses, compares, writes and finds court docket numbers, and redacts those of sealed cases.

pub module

must be proved
must not panic
must terminate

import ./finding
import ./mentions { Scan }
import ./number
import ./reading
import ./redacting
import ./text_rules
import ./writing
import ./years

pub type DocketNumber = number.DocketNumber
pub type Natural = number.Natural
pub type SealedCases = number.SealedCases

pub type PivotWindow = years.PivotWindow
pub type FirstYear = years.FirstYear
pub type TwoDigits = years.TwoDigits
pub type Year = years.Year

pub type ParseError = reading.ParseError
pub type Style = writing.Style
pub type Form = writing.Form
pub type Found = finding.Found

// Reads a docket number in any of the styles that README.md lists. The window resolves a two-digit
// year, and a four-digit one has to be from 1900 to 2199.
pub fn parse(text: Str, window: PivotWindow) -> DocketNumber fails ParseError {
  reading.read_number(reading.plain_capitals(text), window)
}

// Writes a number in a canonical style, or in redacted form if it's sealed.
pub fn write(docket: DocketNumber, style: Style = Style {}) -> Text { writing.write(docket, style) }

// Sorts in the order of `comes_before`. The numbers of one case end up side by side, in the order
// that they had.
pub fn sort(edit numbers: [DocketNumber]) {
  claim is_permutation(numbers, old numbers)
  claim numbers.sorted((a, b) => a.comes_before(b))
  claim keeps_ties(numbers, old numbers, (a, b) => a.comes_before(b))
  claim every last in 0..numbers.size {
    every first in 0..last {
      if numbers[first] == numbers[last] {
        every between in first..last { numbers[between] == numbers[last] }
      }
    }
  }

  numbers.sort_with((a, b) => a.comes_before(b))
}

// Returns the text with `*****` for the sequence of each mention that the list covers. Civil and
// criminal cases are always wanted, and `other_types` names any more, such as "mj".
pub fn redact(
  text: Str,
  window: PivotWindow,
  cases: SealedCases,
  other_types: [Text] = [],
) -> Text {
  claim text_rules.is_redaction(Scan(text, window, cases, other_types), result)

  redacting.redact(Scan(text, window, cases, other_types))
}

// Returns the numbers that a text mentions, in its order and without judges. Those that the list
// covers are sealed, and each of the others has a wanted case type or a label, such as "No.".
// Each has an excerpt, which is cut from the text that `redact` would give.
pub fn find(
  text: Str,
  window: PivotWindow,
  cases: SealedCases,
  other_types: [Text] = [],
) -> List<Found> {
  claim every each in result { each.number.is_sealed == cases.covers(each.number) }
  claim text_rules.is_finding(Scan(text, window, cases, other_types), result)

  finding.find(Scan(text, window, cases, other_types))
}
