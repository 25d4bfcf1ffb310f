// Says what the pieces of a docket number mean.

import ./grammar { all_agree, codes_for, codes_in, is_digits, is_year, means_year, value }
import ./layout
import ./number { DocketNumber, Natural }
import ./words
import ./years { PivotWindow, Year }

// A text is parsed before its case can be marked as sealed. So no error may hold any of the text,
// or even a position in it, which would give away how long the sequence is. Nor has any a digit of
// its own, which could match the sequence by chance.
pub table ParseError     | message: Str {
  missing_year           | "a docket number needs a year and then a sequence"
  invalid_year           | "a docket number's year must come before its sequence, and have two digits or be from nineteen hundred to twenty-one ninety-nine"
  missing_sequence       | "a docket number needs a hyphen or a case type after its year, and then a sequence"
  redacted               | "a redacted docket number can't be read"
  trailing_text          | "only judges' initials or a civil or criminal case type may follow a docket number's sequence"
  conflicting_case_types | "a docket number can't have two case types"
  too_large              | "a docket number's office or sequence is too large"
}

ParseError is Shown {
  fn text(self) -> Text { @message }
}

// Puts a text in ASCII capitals. A number that's copied from a typeset filing often has other
// dashes and spaces, which look the same as the plain ones.
pub fn plain_capitals(text: Str) -> List<u8> {
  claim result == grammar.plain_text(text)

  if text.bytes.is_ascii() {
    proof grammar.ascii_is_plain(text)
    text.bytes.upper_ascii()
  } else {
    text.char_list().map(plain_capital)
  }
}

pub fn plain_capital(c: Char) -> u8 {
  claim result == grammar.stands_for(Int(c))

  match c {
    '\u{0}'..='\u{7f}' => u8(Int(c)).upper_ascii()
    '\u{2010}'..='\u{2015}' | '\u{2212}' => '-'
    else => if c.is_space() { ' ' } else { '?' }  // No docket number has a question mark.
  }
}

// The text has to come from `plain_capitals`.
pub fn read_number(text: [u8], window: PivotWindow) -> DocketNumber fails ParseError {
  spec spelling = layout.cut(text).spelling()

  claim succeeds == (spelling.is_valid() and spelling.text() == text)
  claim if succeeds { spelling.means(result, window) }

  pieces = layout.cut(text)
  if pieces.unread.first() == '*' { fail :redacted }

  year = read_year(pieces.year, window)
  if pieces.sequence.is_empty() { fail :missing_sequence }
  if not pieces.unread.is_empty() { fail :trailing_text }

  // Otherwise an amount such as 12.50, or "Vol. 12 No. 5", would pass for a docket number.
  if not pieces.middle.has('-') and not names_case_type(pieces.middle) { fail :missing_sequence }

  office: Natural? = if pieces.office.is_empty() { none } else { read_natural(pieces.office) }
  sequence = read_natural(pieces.sequence)
  (case_type, judges) = read_case_type_and_judges(pieces)
  number.from_parts(office, year, case_type, sequence, judges)
}

fn read_year(digits: [u8], window: PivotWindow) -> Year fails ParseError {
  proved require is_digits(digits)
  claim succeeds == is_year(digits)
  claim if succeeds { means_year(digits, result, window) }

  if digits.is_empty() { fail :missing_year }

  written = digits.parse_digits(10) else fail :invalid_year
  match digits.size {
    2 => window.resolve(written)
    4 => Year.of(written) else fail :invalid_year
    else => fail :invalid_year
  }
}

fn read_natural(digits: [u8]) -> Natural fails ParseError {
  proved require is_digits(digits), digits.size > 0
  claim succeeds == (value(digits) <= Int.max_value())
  claim if succeeds { result == value(digits) }

  digits.parse_digits(10) else fail :too_large
}

fn names_case_type(piece: [u8]) -> Bool {
  claim result == (codes_in(piece).size > 0)

  words.split(piece).any(word => words.case_type_for(word) is not none)
}

// If no case type comes before the sequence, the first word after it may be one.
fn read_case_type_and_judges(pieces: layout.Pieces) -> (Text?, List<Text>) fails ParseError {
  spec spelling = pieces.spelling()

  claim succeeds == all_agree(spelling.codes())
  claim if succeeds {
    result.0 == spelling.case_type() and result.1 == spelling.judges()
  }

  var case_type = read_case_type(pieces), judges = words.split(pieces.suffix)
  if case_type is none
      and judges.first() is some(word)
      and words.trailing_case_type_for(word) is some(code) {
    case_type = code
    judges.remove(0)
  }

  (case_type, judges)
}

// The case type may be given more than once, as in "Civil Action No. 1:24-cv-123".
fn read_case_type(pieces: layout.Pieces) -> Text? fails ParseError {
  claim succeeds == all_agree(pieces.spelling().codes())
  claim if succeeds { result == pieces.spelling().codes().first() }

  var found: Text? = none
  note_case_types(edit found, pieces.label)
  note_case_types(edit found, pieces.lead)
  note_case_types(edit found, pieces.middle)
  found
}

fn note_case_types(edit found: Text?, piece: [u8]) fails ParseError {
  spec known = if old found is some(code) { [code.bytes] } else { [] }

  claim succeeds == all_agree(known + codes_in(piece))
  claim if succeeds { found == (known + codes_in(piece)).first() }

  for at, word in words.split(piece) {
    spec seen = known + codes_for(words.words_in(piece)[..at])

    invariant all_agree(seen) and found == seen.first()

    code = words.case_type_for(word) else continue
    if found is some(earlier) and earlier != code { fail :conflicting_case_types }
    found = code
  }
}
