// Cuts a docket number into its runs of digits and the text around them. Every style that the
// package reads has this one layout:
//
//     CASE NO.   1       :     24    -CV-    00123     -ABC
//     label      office  lead  year  middle  sequence  suffix
//
// If there's no office, there's no label either, and the lead is all that comes before the year.

pub const digits = ascii_set("0123456789")
pub const lead_characters = ascii_set("ABCDEFGHIJKLMNOPQRSTUVWXYZ \t\r\n-.:#")
pub const middle_characters = ascii_set("ABCDEFGHIJKLMNOPQRSTUVWXYZ \t\r\n-.")
pub const suffix_characters = ascii_set("ABCDEFGHIJKLMNOPQRSTUVWXYZ \t\r\n-.,/()")

// Any piece may be empty. `unread` is whatever follows the last piece that fitted.
pub data Pieces {
  label: [u8],
  office: [u8],
  lead: [u8],
  year: [u8],
  middle: [u8],
  sequence: [u8],
  suffix: [u8],
  unread: [u8],
}

pub fn cut(text: [u8]) -> Pieces {
  (opening, after_opening) = take_run(text, lead_characters)
  (first, after_first) = take_run(after_opening, digits)
  if after_first.first() != ':' { return cut_after_year([], [], opening, first, after_first) }

  (lead, after_lead) = take_run(after_first, lead_characters)
  (year, after_year) = take_run(after_lead, digits)
  cut_after_year(opening, first, lead, year, after_year)
}

fn cut_after_year(label: [u8], office: [u8], lead: [u8], year: [u8], rest: [u8]) -> Pieces {
  (middle, after_middle) = take_run(rest, middle_characters)
  (sequence, after_sequence) = take_run(after_middle, digits)
  (suffix, unread) = take_run(after_sequence, suffix_characters)
  Pieces { label, office, lead, year, middle, sequence, suffix, unread }
}

// Returns the characters at the start of the text that are in the set, and the rest.
fn take_run(text: [u8], set: AsciiSet) -> ([u8], [u8]) {
  end = text.skip(0, set)
  (text[..end], text[end..])
}
