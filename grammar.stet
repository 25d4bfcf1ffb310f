// What a docket number is, for the claims to refer to. None of this runs. It's kept apart from the
// parser, so that one slip can't change both.

// One way to write a docket number, in capitals. layout.stet has a picture of the pieces.
pub spec data Spelling {
  label: [u8],
  office: [u8],
  lead: [u8],
  year: [u8],
  middle: [u8],
  sequence: [u8],
  suffix: [u8],
}

pub spec fn Spelling.text(self) -> [u8] {
  @label + @office + @lead + @year + @middle + @sequence + @suffix
}

pub spec fn is_digits(text: [u8]) -> Bool {
  every c in text { '0' <= c <= '9' }
}

spec fn fits_anywhere(c: u8) -> Bool { c is 'A'..='Z' | ' ' | '\t' | '\r' | '\n' | '-' | '.' }

pub spec fn is_lead(text: [u8]) -> Bool {
  every c in text { fits_anywhere(c) or c is ':' | '#' }
}

pub spec fn is_middle(text: [u8]) -> Bool {
  every c in text { fits_anywhere(c) }
}

pub spec fn is_suffix(text: [u8]) -> Bool {
  every c in text { fits_anywhere(c) or c is ',' | '/' | '(' | ')' }
}

// Each piece has the right kind of characters, and a colon follows the office if there is one.
pub spec fn Spelling.is_laid_out(self) -> Bool {
  is_lead(@label)
    and is_digits(@office)
    and is_lead(@lead)
    and is_digits(@year)
    and is_middle(@middle)
    and is_digits(@sequence)
    and is_suffix(@suffix)
    and @year.size > 0
    and @middle.size > 0
    and @sequence.size > 0
    and (if @office.size == 0 { @label.size == 0 } else { @lead.size > 0 and @lead[0] == ':' })
}
