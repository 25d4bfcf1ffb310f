// Cuts a docket number into its runs of digits and the text around them. Every style that the
// package reads has this one layout:
//
//     CASE NO.   1       :     24    -CV-    00123     -ABC
//     label      office  lead  year  middle  sequence  suffix
//
// If there's no office, there's no label either, and the lead is all that comes before the year.

import ./grammar { Spelling }

const digits = ascii_set("0123456789")
const lead_characters = ascii_set("ABCDEFGHIJKLMNOPQRSTUVWXYZ \t\n\u{b}\u{c}\r-.:#")
const middle_characters = ascii_set("ABCDEFGHIJKLMNOPQRSTUVWXYZ \t\n\u{b}\u{c}\r-.")
const suffix_characters = ascii_set("ABCDEFGHIJKLMNOPQRSTUVWXYZ \t\n\u{b}\u{c}\r-.,/()")

// Any piece may be empty. `unread` is whatever follows the last piece that fitted.
pub data Pieces {
  label: [u8],
  office: [u8],
  lead: [u8],
  year: [u8],
  middle: [u8],
  sequence: [u8],
  suffix: [u8],
  unread: [u8],
}

pub spec fn Pieces.spelling(self) -> Spelling {
  Spelling {
    label: @label,
    office: @office,
    lead: @lead,
    year: @year,
    middle: @middle,
    sequence: @sequence,
    suffix: @suffix,
  }
}

pub fn cut(text: [u8]) -> Pieces {
  claim result.spelling().text() + result.unread == text
  claim grammar.is_digits(result.office)
    and grammar.is_digits(result.year)
    and grammar.is_digits(result.sequence)
  claim if result.year.size > 0 and result.middle.size > 0 and result.sequence.size > 0 {
    result.spelling().is_laid_out()
  }

  (opening, after_opening) = take_run(text, lead_characters)
  (first, after_first) = take_run(after_opening, digits)
  if after_first.first() != ':' { return cut_after_year([], [], opening, first, after_first) }

  (lead, after_lead) = take_run(after_first, lead_characters)
  (year, after_year) = take_run(after_lead, digits)
  cut_after_year(opening, first, lead, year, after_year)
}

fn cut_after_year(label: [u8], office: [u8], lead: [u8], year: [u8], rest: [u8]) -> Pieces {
  (middle, after_middle) = take_run(rest, middle_characters)
  (sequence, after_sequence) = take_run(after_middle, digits)
  (suffix, unread) = take_run(after_sequence, suffix_characters)
  Pieces { label, office, lead, year, middle, sequence, suffix, unread }
}

// Returns the characters at the start of the text that are in the set, and the rest.
fn take_run(text: [u8], set: AsciiSet) -> ([u8], [u8]) {
  end = text.skip(0, set)
  (text[..end], text[end..])
}

// What comes after the spelling can't be more of its suffix, or more of its sequence.
pub spec fn ends_before(spelling: Spelling, unread: [u8]) -> Bool {
  if unread.size == 0 { return true }
  not grammar.is_suffix(unread[..1])
    and (spelling.suffix.size > 0 or not grammar.is_digits(unread[..1]))
}

// A text can be laid out in only one way, which `cut` finds.
pub proof fn cut_finds(text: [u8], spelling: Spelling, unread: [u8]) {
  require spelling.is_laid_out(), text == spelling.text() + unread, ends_before(spelling, unread)
  claim cut(text).spelling() == spelling and cut(text).unread == unread

  after_sequence = spelling.suffix + unread
  after_middle = spelling.sequence + after_sequence
  after_year = spelling.middle + after_middle
  after_lead = spelling.year + after_year
  after_office = spelling.lead + after_lead
  run_ends(spelling.suffix, unread, suffix_characters)
  run_ends(spelling.sequence, after_sequence, digits)
  run_ends(spelling.middle, after_middle, middle_characters)
  run_ends(spelling.year, after_year, digits)
  run_ends(spelling.lead, after_lead, lead_characters)
  if spelling.office.size > 0 {
    run_ends(spelling.office, after_office, digits)
    run_ends(spelling.label, spelling.office + after_office, lead_characters)
    prove text == spelling.label + (spelling.office + after_office)
  } else {
    prove text == after_office
  }
}

proof fn run_ends(run: [u8], rest: [u8], set: AsciiSet) {
  require (every c in run { set.has(c) }), rest.size == 0 or not set.has(rest[0])
  claim (run + rest).skip(0, set) == run.size
  claim (run + rest)[..run.size] == run and (run + rest)[run.size..] == rest
}
