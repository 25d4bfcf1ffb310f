// Puts numbers side by side, and expects each to be masked and found as if it stood alone. Unlike
// the model, this knows no rule for running text, so it can show that a rule does harm.

import docket { PivotWindow, SealedCases }

const window = PivotWindow(1970)
const listed: List<Text> = ["1:24-cv-45", "1:24-cr-46", "1:24-cv-123", "1:24-cr-2024"]

// T stands for the case type, and S for the sequence.
table Spelling      | pattern: Str {
  type_last         | "24-S-T"
  office_type_last  | "1:24-S-T"
  type_inside       | "24-T-S"
  office_and_inside | "1:24-T-S"
  type_first        | "T 24-S"
  office_type_first | "1:T-24-S"
  label_only        | "No. 24-S"
}

table Sequence | digits: Str {
  short_year   | "45"
  next_year    | "46"
  unlisted     | "47"
  no_year      | "123"
  long_year    | "2024"
}

table Separator | text: Str {
  space         | " "
  tab           | "\t"
  period        | ". "
  comma         | ", "
  label         | " No. "
  line_feed     | "\n"
  colon         | ":"
  hyphen        | "-"
  dash          | "\u{2013}"
}

data Entry { spelling: Spelling, is_civil: Bool, sequence: Sequence, separator: Separator }

fn Entry.spelled(self, sequence: Str) -> Text {
  @spelling.pattern.replace("T", if @is_civil { "cv" } else { "cr" }).replace("S", sequence)
}

test "each number in a row is masked and found as if it stood alone" (row: List<Entry>) {
  cases = SealedCases(listed.map(text => docket.parse(text, window)))
  var text = "", redacted = "", numbers = List<Text>()
  for at, entry in row {
    alone = entry.spelled(entry.sequence.digits)
    number = cases.mark(docket.parse(alone, window))
    shown = if number.is_sealed { entry.spelled("*****") } else { alone }

    // Digits that are left showing before a colon really are the next number's office.
    is_office = entry.separator == :colon and shown.ends_with(entry.sequence.digits)

    // And a type that a hyphen joins to this sequence really isn't the next number's.
    is_joined = entry.separator is :hyphen | :dash and row.get(at + 1)?.spelling == :type_first
    separator = entry.separator.text + if is_office or is_joined { " " } else { "" }
    text.add("{alone}{separator}")
    redacted.add("{shown}{separator}")
    numbers.push(docket.write(number))
  }

  expect (text, docket.redact(text, window, cases)) == (text, redacted)

  found = docket.find(text, window, cases)
  expect (text, found.map(each => docket.write(each.number))) == (text, numbers)
}
