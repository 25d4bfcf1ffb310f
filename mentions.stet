// Finds the docket numbers that running text mentions, and redacts those of sealed cases.

import ./context { Wanted }
import ./number { DocketNumber, Natural, SealedCases }
import ./reading
import ./runs { Run }
import ./writing
import ./years { PivotWindow }

data Mention { number: DocketNumber, has_label: Bool }

// The mention whose sequence is the run at this index, if that run and the one before it would be
// read as a year and a sequence.
fn mention_at(text: [Run], at: Size, window: PivotWindow, wanted: Wanted) -> Mention? {
  if at == 0 or at + 1 >= text.size { return none }

  year = text[at - 1]
  capitals = reading.plain_capitals("{year.digits}{text[at].gap}{text[at].digits}")
  bare = reading.read_number(capitals, window) catch _ { return none }

  // Digits that are too large for an office mustn't hide the mention, so it then has none.
  office: Natural? = if at >= 2 and context.follows_office(year.gap, wanted) {
    text[at - 2].digits.bytes.parse_digits(10)
  } else {
    none
  }

  is_after_office = office is not none and year.gap == ":"
  lead = context.read_lead(if is_after_office { text[at - 2].gap } else { year.gap }, wanted)
  case_type = bare.case_type else lead.case_type else context.trailing_case_type(text[at + 1].gap)
  Mention {
    number: number.from_parts(office, bare.year, case_type, try bare.sequence(), []),
    has_label: lead.has_label,
  }
}

pub fn redact(text: Str, window: PivotWindow, cases: SealedCases, wanted: Wanted) -> Text {
  all_runs = runs.split(text)
  var redacted = ""
  for at, run in all_runs {
    is_covered =
      mention_at(all_runs, at, window, wanted) is some(mention) and cases.covers(mention.number)
    redacted.add(run.gap)
    redacted.add(if is_covered { writing.mask } else { run.digits })
  }

  redacted
}

// A number that a text mentions, and the line that its year is on, counting from 1.
pub data Found { number: DocketNumber, line: Int }

pub fn find(text: Str, window: PivotWindow, cases: SealedCases, wanted: Wanted) -> List<Found> {
  all = candidates(runs.split(text), window, cases, wanted)
  var found = List<Found>()
  for index, candidate in all {
    // Only neighbors can share digits, since a run is the sequence of at most one mention.
    if all.get(index - 1) is some(earlier)
        and shares_digits(earlier, candidate)
        and earlier_is_better(earlier, candidate) {
      continue
    }

    if all.get(index + 1) is some(later)
        and shares_digits(candidate, later)
        and not earlier_is_better(candidate, later) {
      continue
    }

    found.push(Found { number: candidate.number, line: candidate.line })
  }

  found
}

// A mention that's found unless a better one shares its digits. Its number is sealed if it's
// covered, and `at` is the index of its sequence's run.
data Candidate { number: DocketNumber, line: Int, at: Size, has_blank: Bool }

fn candidates(
  text: [Run],
  window: PivotWindow,
  cases: SealedCases,
  wanted: Wanted,
) -> List<Candidate> {
  var all = List<Candidate>()
  for at, run in text {
    if mention_at(text, at, window, wanted) is some(mention) {
      marked = cases.mark(mention.number)
      is_wanted = marked.case_type is some(code) and wanted.has(code)
      if marked.is_sealed or is_wanted or mention.has_label {
        has_blank = run.gap.chars.any(c => c.is_space())
        all.push(Candidate { number: marked, line: text[at - 1].line, at, has_blank })
      }
    }
  }

  all
}

// Says whether the earlier one's sequence is the later one's year or office.
fn shares_digits(earlier: Candidate, later: Candidate) -> Bool {
  later.at - earlier.at == 1 or (later.at - earlier.at == 2 and later.number.office is not none)
}

// A covered one wins even against a later one that's covered and has no blank. That one would show
// the earlier one's sequence, as its year or its office.
fn earlier_is_better(earlier: Candidate, later: Candidate) -> Bool {
  if earlier.number.is_sealed { return true }
  if later.number.is_sealed { return false }
  not earlier.has_blank or later.has_blank
}
