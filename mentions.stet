// Reads the docket numbers that running text mentions, and redacts those of sealed cases.

import ./context { Wanted }
import ./number { DocketNumber, Natural, SealedCases }
import ./reading
import ./runs { Run }
import ./writing
import ./years { PivotWindow }

// The number whose sequence is the run at this index, if that run and the one before it would be
// read as a year and a sequence.
fn mention_at(text: [Run], at: Size, window: PivotWindow, wanted: Wanted) -> DocketNumber? {
  if at == 0 or at + 1 >= text.size { return none }

  year = text[at - 1]
  capitals = reading.plain_capitals("{year.digits}{text[at].gap}{text[at].digits}")
  bare = reading.read_number(capitals, window) catch _ { return none }

  // Digits that are too large for an office mustn't hide the mention, so it then has none.
  office: Natural? = if at >= 2 and context.follows_office(year.gap, wanted) {
    text[at - 2].digits.bytes.parse_digits(10)
  } else {
    none
  }

  is_after_office = office is not none and year.gap == ":"
  lead = context.read_lead(if is_after_office { text[at - 2].gap } else { year.gap }, wanted)
  case_type = bare.case_type else lead.case_type else context.trailing_case_type(text[at + 1].gap)
  number.from_parts(office, bare.year, case_type, try bare.sequence(), [])
}

pub fn redact(text: Str, window: PivotWindow, cases: SealedCases, wanted: Wanted) -> Text {
  all_runs = runs.split(text)
  var redacted = ""
  for at, run in all_runs {
    is_covered = mention_at(all_runs, at, window, wanted) is some(number) and cases.covers(number)
    redacted.add(run.gap)
    redacted.add(if is_covered { writing.mask } else { run.digits })
  }

  redacted
}
