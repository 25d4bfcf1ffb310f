// What a docket number is, for the claims to refer to. None of this runs. It's kept apart from the
// parser, so that one slip can't change both.

import ./number { DocketNumber }
import ./words { words_in }
import ./years { PivotWindow }

// One way to write a docket number, in capitals. layout.stet has a picture of the pieces.
pub spec data Spelling {
  label: [u8],
  office: [u8],
  lead: [u8],
  year: [u8],
  middle: [u8],
  sequence: [u8],
  suffix: [u8],
}

pub spec fn Spelling.text(self) -> [u8] {
  @label + @office + @lead + @year + @middle + @sequence + @suffix
}

// These two take a code point. They list every character outside ASCII that a number may have.
pub spec fn is_typeset_dash(c: Int) -> Bool { c is 0x2010..=0x2015 | 0x2212 }

pub spec fn is_typeset_space(c: Int) -> Bool {
  c is 0x85 | 0xa0 | 0x1680 | 0x2000..=0x200a | 0x2028 | 0x2029 | 0x202f | 0x205f | 0x3000
}

// The character of a spelling that a code point stands for. No valid spelling has a question mark.
pub spec fn stands_for(c: Int) -> u8 {
  if 0 <= c < 128 {
    u8(c).upper_ascii()
  } else if is_typeset_dash(c) {
    '-'
  } else if is_typeset_space(c) {
    ' '
  } else {
    '?'
  }
}

pub spec fn plain_text(text: [u8]) -> [u8] { utf8_chars(text).map(c => stands_for(c)) }

// The text is this spelling, in either letter case, and with plain or typeset dashes and spaces.
pub spec fn spells(text: [u8], spelling: Spelling) -> Bool { plain_text(text) == spelling.text() }

pub proof fn ascii_is_plain(text: [u8]) {
  require every c in text { c < 128 }
  decreases text.size
  claim utf8_chars(text) == text.map(c => Int(c))
  claim plain_text(text) == text.map(c => c.upper_ascii())

  if text.size > 0 { ascii_is_plain(text[1..]) }
}

pub spec fn is_digits(text: [u8]) -> Bool {
  every c in text { '0' <= c <= '9' }
}

spec fn fits_anywhere(c: u8) -> Bool { c is 'A'..='Z' | ' ' | '\t'..='\r' | '-' | '.' }

pub spec fn is_lead(text: [u8]) -> Bool {
  every c in text { fits_anywhere(c) or c is ':' | '#' }
}

pub spec fn is_middle(text: [u8]) -> Bool {
  every c in text { fits_anywhere(c) }
}

pub spec fn is_suffix(text: [u8]) -> Bool {
  every c in text { fits_anywhere(c) or c is ',' | '/' | '(' | ')' }
}

// Each piece has the right kind of characters, and a colon follows the office if there is one.
pub spec fn Spelling.is_laid_out(self) -> Bool {
  is_lead(@label)
    and is_digits(@office)
    and is_lead(@lead)
    and is_digits(@year)
    and is_middle(@middle)
    and is_digits(@sequence)
    and is_suffix(@suffix)
    and @year.size > 0
    and @middle.size > 0
    and @sequence.size > 0
    and (if @office.size == 0 { @label.size == 0 } else { @lead.size > 0 and @lead[0] == ':' })
}

// A label introduces a number, as in "Dkt. Nos." or "Cause No.", and says nothing of its case type.
spec fn is_label(word: [u8]) -> Bool {
  word == "CASE"
    or word == "ACTION"
    or word == "APPEAL"
    or word == "CAUSE"
    or word == "MATTER"
    or word == "DOCKET"
    or word == "DKT"
    or word == "FILE"
    or word == "INDEX"
    or word == "SEALED"
    or word == "NO"
    or word == "NOS"
    or word == "NUM"
    or word == "NUMBER"
    or word == "NUMBERS"
}

// The case type that a word stands for, if it isn't a label.
pub spec fn code_for(word: [u8]) -> [u8]? {
  if is_label(word) {
    none
  } else if word == "CIV" or word == "CIVIL" {
    "CV".bytes
  } else if word == "CRIM" or word == "CRIMINAL" {
    "CR".bytes
  } else {
    word
  }
}

// A word that stands for itself, as a stored case type does.
pub spec fn is_code(text: [u8]) -> Bool { words.is_word(text) and code_for(text) == text }

pub spec fn codes_for(names: [[u8]]) -> [[u8]] {
  claim if every name in names { words.is_word(name) } {
    every code in result { is_code(code) }
  }

  claim every name in names {
    if code_for(name) is some(code) { result.has(code) }
  }

  last = names.last() else return []
  earlier = codes_for(names[..names.size - 1])
  if code_for(last) is some(code) { earlier + [code] } else { earlier }
}

pub spec fn codes_in(piece: [u8]) -> [[u8]] { codes_for(words_in(piece)) }

// The case types that are named before the sequence.
pub spec fn Spelling.codes(self) -> [[u8]] {
  codes_in(@label) + codes_in(@lead) + codes_in(@middle)
}

// The case type that a word stands for straight after the sequence, if it isn't a judge.
pub spec fn trailing_code_for(word: [u8]) -> [u8]? {
  if code_for(word) == "CV".bytes or code_for(word) == "CR".bytes { code_for(word) } else { none }
}

// The case type that's named after the sequence. It only counts if none is named before.
pub spec fn Spelling.trailing_code(self) -> [u8]? {
  if @codes().size == 0 and words_in(@suffix).first() is some(word) {
    trailing_code_for(word)
  } else {
    none
  }
}

pub spec fn Spelling.case_type(self) -> [u8]? { @codes().first() else @trailing_code() }

pub spec fn Spelling.judges(self) -> [[u8]] {
  if @trailing_code() is none { words_in(@suffix) } else { words_in(@suffix)[1..] }
}

pub spec fn all_agree(codes: [[u8]]) -> Bool {
  every code in codes { code == codes[0] }
}

pub spec fn value(digits: [u8]) -> Int { value_of_digits(digits, 10) }

pub spec fn is_year(digits: [u8]) -> Bool {
  digits.size == 2 or (digits.size == 4 and 1900 <= value(digits) <= 2199)
}

pub spec fn Spelling.is_valid(self) -> Bool {
  @is_laid_out()
    and is_year(@year)
    and (@middle.has('-') or codes_in(@middle).size > 0)
    and value(@office) <= Int.max_value()
    and value(@sequence) <= Int.max_value()
    and all_agree(@codes())
}

pub spec fn means_year(digits: [u8], year: Int, window: PivotWindow) -> Bool {
  if digits.size == 2 {
    window.first_year <= year < window.first_year + 100 and year % 100 == value(digits)
  } else {
    year == value(digits)
  }
}

pub spec fn Spelling.means(self, docket: DocketNumber, window: PivotWindow) -> Bool {
  (if @office.size == 0 { docket.office is none } else { docket.office == value(@office) })
    and means_year(@year, docket.year, window)
    and docket.case_type == @case_type()
    and docket.true_sequence() == value(@sequence)
    and docket.judges == @judges()
    and not docket.is_sealed
}
