// The proof that what's written reads back. It names the spelling that a style gives a number, and
// shows that `write` writes that spelling, that it's valid, and that it means the number.

import ./grammar { Spelling, is_digits, is_suffix, means_year }
import ./number { DocketNumber }
import ./words { is_word, words_in }
import ./writing { Form, Style, hyphenated }
import ./years { PivotWindow, Year }

pub spec fn canonical(docket: DocketNumber, style: Style) -> Spelling {
  Spelling {
    label: [],
    office: if docket.office is some(office) { decimal(office) } else { [] },
    lead: lead(docket, style.form),
    year: year_digits(docket.year, style),
    middle: middle(docket, style.form),
    sequence: zero_padded(docket.true_sequence(), style.min_digits),
    suffix: hyphenated(docket.judges),
  }
}

spec fn lead(docket: DocketNumber, form: Form) -> [u8] {
  colon = if docket.office is none { "".bytes } else { ":".bytes }
  if form == :type_first and docket.case_type is some(code) {
    colon + code.bytes + "-"
  } else {
    colon
  }
}

spec fn year_digits(year: Int, style: Style) -> [u8] {
  is_short = style.short_years is some(window) and window.has(year)
  if is_short { zero_padded(year % 100, 2) } else { zero_padded(year, 4) }
}

spec fn middle(docket: DocketNumber, form: Form) -> [u8] {
  code = docket.case_type else return "-"
  match form {
    :hyphenated => "-" + code.bytes + "-"
    :compact => code.bytes
    :type_first => "-"
  }
}

pub proof fn writes_canonical(docket: DocketNumber, style: Style) {
  require not docket.is_sealed

  spec text = writing.write(docket, style).bytes
  claim text.map(c => c.upper_ascii()) == canonical(docket, style).text() and text.is_ascii()

  judges_read_back(docket.judges)
  number_reads_back(docket.office else 0, 0)
  number_reads_back(docket.true_sequence(), style.min_digits)
  number_reads_back(docket.year, 4)
  number_reads_back(docket.year % 100, 2)
}

pub proof fn canonical_means_number(docket: DocketNumber, style: Style, window: PivotWindow) {
  require not docket.is_sealed, style.short_years is none or style.short_years == window
  claim canonical(docket, style).is_valid()
  claim canonical(docket, style).means(docket, window)

  number_reads_back(docket.office else 0, 0)
  number_reads_back(docket.true_sequence(), style.min_digits)
  year_reads_back(docket.year, style, window)
  case_type_reads_back(docket, style)
  judges_read_back(docket.judges)
}

proof fn year_reads_back(year: Year, style: Style, window: PivotWindow) {
  require style.short_years is none or style.short_years == window

  spec digits = year_digits(year, style)
  claim is_digits(digits) and (digits.size == 2 or digits.size == 4)
  claim means_year(digits, year, window)
}

proof fn case_type_reads_back(docket: DocketNumber, style: Style) {
  claim canonical(docket, style).codes()
    == if docket.case_type is some(code) { [code.bytes] } else { [] }

  if docket.case_type is some(code) {
    word_is_found(code, [])
    word_is_found(code, "-")
  }
}

proof fn judges_read_back(judges: [Text]) {
  require every judge in judges { is_word(judge) }
  decreases judges.size
  claim is_suffix(hyphenated(judges)) and words_in(hyphenated(judges)) == judges

  if judges.size > 0 {
    judges_read_back(judges[1..])
    word_is_found(judges[0], hyphenated(judges[1..]))
  }
}

proof fn word_is_found(word: [u8], rest: [u8]) {
  require is_word(word), rest.size == 0 or rest[0] == '-'
  claim words_in(word + rest) == [word] + words_in(rest)
  claim words_in("-" + word + rest) == [word] + words_in(rest)
  claim words_in(":" + word + rest) == [word] + words_in(rest)
}
