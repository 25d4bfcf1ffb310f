// The package's laws, each of which is about several calls. Callers can't import this file.

import ./docket { Style, parse, write }
import ./grammar { Spelling, is_suffix, plain_text, spells, value }
import ./layout
import ./mentions { Scan }
import ./number { DocketNumber, SealedCases }
import ./reading
import ./round_trip
import ./text_rules { is_covered_at, mention_at }
import ./words { words_in }
import ./writing
import ./years { PivotWindow }

// Matching is consistent, so cases can be grouped by it. `==` is the same test.
pub proof fn sameness_is_an_equivalence(a: DocketNumber, b: DocketNumber, c: DocketNumber) {
  claim (a == b) == a.is_same_case(b)
  claim a == a and (a == b) == (b == a)
  claim if a == b and b == c { a == c }
}

// Two numbers either name one case, or else exactly one of them comes first.
pub proof fn order_is_total(a: DocketNumber, b: DocketNumber, c: DocketNumber) {
  claim (a == b) == (not a.comes_before(b) and not b.comes_before(a))
  claim not (a.comes_before(b) and b.comes_before(a))
  claim if a.comes_before(b) and b.comes_before(c) { a.comes_before(c) }
}

pub proof fn sealing_changes_no_comparison(number: DocketNumber, other: DocketNumber) {
  claim (number.seal() == other) == (number == other)
  claim number.seal().may_be_same_case(other) == number.may_be_same_case(other)
  claim number.seal().comes_before(other) == number.comes_before(other)
  claim other.comes_before(number.seal()) == other.comes_before(number)
}

// Every valid spelling is accepted, and gives the number that it means.
pub proof fn reads_every_spelling(text: Str, spelling: Spelling, window: PivotWindow) {
  require spelling.is_valid(), spells(text, spelling)
  claim spelling.means(parse(text, window), window)

  layout.cut_finds(reading.plain_capitals(text), spelling, [])
}

// No other text is accepted.
pub proof fn reads_only_spellings(text: Str, window: PivotWindow) {
  require parse(text, window) returns _
  claim any spelling: Spelling { spelling.is_valid() and spells(text, spelling) }
}

// Whatever Unicode calls white space may stand wherever a plain space may.
pub proof fn any_white_space_is_a_blank(c: Char) {
  require c.is_space()

  spec blank = [grammar.stands_for(Int(c))]
  claim grammar.is_lead(blank) and grammar.is_middle(blank) and is_suffix(blank)
}

// A character that the package doesn't know, such as a full-width digit, is never skipped or taken
// for another, which could turn one case's number into another's.
pub proof fn strange_characters_are_refused(text: Str, at: Size, window: PivotWindow) {
  require at < utf8_chars(text).size

  spec c = utf8_chars(text)[at]
  claim if c >= 128 and not grammar.is_typeset_dash(c) and not grammar.is_typeset_space(c) {
    parse(text, window) fails _
  }
}

// Two numbers with only blanks, periods and labels between them, as in "12.50" or "12 No. 5", are
// never taken for a case.
pub proof fn loose_numbers_are_refused(text: Str, spelling: Spelling, window: PivotWindow) {
  require spelling.is_laid_out(), spells(text, spelling)
  claim if parse(text, window) returns number {
    spelling.middle.has('-') or number.case_type is not none
  }

  layout.cut_finds(reading.plain_capitals(text), spelling, [])
}

// A filing in a civil case is never matched with a criminal one, even loosely.
pub proof fn civil_never_matches_criminal(
  a: Str,
  b: Str,
  civil: Spelling,
  criminal: Spelling,
  a_window: PivotWindow,
  b_window: PivotWindow,
) {
  require civil.is_valid(),
    spells(a, civil),
    is_called(civil, ["CV".bytes, "CIV".bytes, "CIVIL".bytes])
  require criminal.is_valid(), spells(b, criminal)
  require is_called(criminal, ["CR".bytes, "CRIM".bytes, "CRIMINAL".bytes])
  claim parse(a, a_window) != parse(b, b_window)
  claim not parse(a, a_window).may_be_same_case(parse(b, b_window))

  reads_every_spelling(a, civil, a_window)
  reads_every_spelling(b, criminal, b_window)
}

// One of the names comes before the sequence, or else is the first word after it on a number that
// has no case type so far.
pub spec fn is_called(spelling: Spelling, names: [[u8]]) -> Bool {
  any name in names {
    words_in(spelling.label).has(name)
      or words_in(spelling.lead).has(name)
      or words_in(spelling.middle).has(name)
      or (spelling.codes().size == 0 and words_in(spelling.suffix).first() == name)
  }
}

// `b` is `a` in any letter case, with any judges in place of its own, and with any number of zeros
// before its office and its sequence. A case type after the sequence isn't a judge, so it stays.
pub proof fn judges_case_and_zeros_are_ignored(
  a: Str,
  b: Str,
  spelling: Spelling,
  office_zeros: Size,
  sequence_zeros: Size,
  suffix: [u8],
  window: PivotWindow,
) {
  require spelling.is_valid(), spells(a, spelling), is_suffix(suffix)
  require spells(b, respelled(spelling, office_zeros, sequence_zeros, suffix))
  require Spelling { ..spelling, suffix }.trailing_code() == spelling.trailing_code()
  claim parse(a, window) == parse(b, window)

  zeros_add_nothing(office_zeros, spelling.office)
  zeros_add_nothing(sequence_zeros, spelling.sequence)
  reads_every_spelling(a, spelling, window)
  reads_every_spelling(b, respelled(spelling, office_zeros, sequence_zeros, suffix), window)
}

pub spec fn respelled(
  spelling: Spelling,
  office_zeros: Int,
  sequence_zeros: Int,
  suffix: [u8],
) -> Spelling {
  office = if spelling.office.size == 0 {
    []
  } else {
    repeated_byte('0', office_zeros) + spelling.office
  }

  Spelling {
    ..spelling,
    office,
    sequence: repeated_byte('0', sequence_zeros) + spelling.sequence,
    suffix,
  }
}

proof fn zeros_add_nothing(count: Size, digits: [u8]) {
  claim value(repeated_byte('0', count) + digits) == value(digits)
}

// An unsealed number reads back from every style, with every part as it was, judges included. If
// the style shortens years, the reader has to use the same window.
pub proof fn written_numbers_read_back(number: DocketNumber, style: Style, window: PivotWindow) {
  require not number.is_sealed, style.short_years is none or style.short_years == window
  claim parse(write(number, style), window) returns again
    and again == number
    and again.judges == number.judges
    and not again.is_sealed

  round_trip.writes_canonical(number, style)
  round_trip.canonical_means_number(number, style, window)
  grammar.ascii_is_plain(write(number, style))
  reads_every_spelling(write(number, style), round_trip.canonical(number, style), window)
}

// The text of an unsealed number without its judges can be the key of a Map, or a column to join
// spreadsheets on.
pub proof fn one_case_has_one_text(a: DocketNumber, b: DocketNumber, style: Style) {
  require not a.is_sealed and not b.is_sealed
  claim (write(a.without_judges(), style) == write(b.without_judges(), style)) == (a == b)

  window = style.short_years else PivotWindow { first_year: 2000 }
  written_numbers_read_back(a.without_judges(), style, window)
  written_numbers_read_back(b.without_judges(), style, window)
}

// What's written for a sealed number says nothing about its sequence, not even its length, since
// any other sequence gives the same text. Nor does it say who the judges are.
pub proof fn redaction_hides_the_sequence(a: DocketNumber, b: DocketNumber, style: Style) {
  require a.is_sealed and b.is_sealed
  require a.office == b.office and a.year == b.year and a.case_type == b.case_type
  claim write(a, style) == write(b, style)
}

// A text is parsed before its case can be sealed, so the choice of error mustn't tell anything of
// its sequence either. `b` is `a` with another sequence, and `unread` is any stray text after both.
pub proof fn errors_hide_the_sequence(
  a: Str,
  b: Str,
  spelling: Spelling,
  other: Spelling,
  unread: [u8],
  window: PivotWindow,
) {
  require spelling.is_laid_out(), other.is_laid_out(), layout.ends_before(spelling, unread)
  require other == Spelling { ..spelling, sequence: other.sequence }
  require plain_text(a) == spelling.text() + unread, plain_text(b) == other.text() + unread
  require value(spelling.sequence) <= Int.max_value(), value(other.sequence) <= Int.max_value()
  claim if parse(a, window) fails problem { parse(b, window) fails same and same == problem }

  layout.cut_finds(reading.plain_capitals(a), spelling, unread)
  layout.cut_finds(reading.plain_capitals(b), other, unread)
}

// Some courts write the sequence where the year belongs, and a redacted form would show it there.
// Whatever surrounds that part, the text is refused unless it can pass for a year.
pub proof fn a_leading_sequence_is_refused(text: Str, spelling: Spelling, window: PivotWindow) {
  require spelling.is_laid_out(), spells(text, spelling), not grammar.is_year(spelling.year)
  claim parse(text, window) fails _

  layout.cut_finds(reading.plain_capitals(text), spelling, [])
}

// A redacted form begins as the unsealed number does, with the office, the year and the case type.
pub proof fn redaction_keeps_the_rest(number: DocketNumber, style: Style) {
  require not number.is_sealed

  spec plain = write(number, style)
  spec redacted = write(number.seal(), style)
  spec kept = redacted[..redacted.size - 5]
  claim redacted == kept + "*****"
  claim plain
    == kept
      + zero_padded(number.true_sequence(), style.min_digits)
      + writing.hyphenated(number.judges)
}

// A redacted form can't be mistaken for the number of some other case.
pub proof fn redacted_numbers_are_refused(number: DocketNumber, style: Style, window: PivotWindow) {
  require number.is_sealed
  claim parse(write(number, style), window) fails _

  // The text ends in a star, and no spelling does.
  capitals = reading.plain_capitals(write(number, style))
  prove capitals[capitals.size - 1] == '*'
}

// Two runs of digits are a mention exactly when `parse` reads them, with the gap between them. So
// nothing around them can hide it, or change its year, its sequence or a case type in that gap.
//
// This law and the next spell out the body of `mention_at`, in order to say that `read_mention`
// returns. It builds a text, so it could run out of memory, and the prover won't suppose that a
// call inside a spec function returns.
pub proof fn mentions_are_what_parse_reads(scan: Scan, at: Size, stretch: Str) {
  require 0 < at < scan.runs.size - 1
  require stretch
    == scan.runs[at - 1].digits.bytes + scan.runs[at].gap.bytes + scan.runs[at].digits.bytes
  claim if scan.read_mention(text_rules.roles(scan, at)) returns found {
    (found is not none) == (parse(stretch, scan.window) returns _)
  }

  claim if mention_at(scan, at) is some(mention) {
    parse(stretch, scan.window) returns bare
      and mention.number.year == bare.year
      and mention.number.true_sequence() == bare.true_sequence()
      and (bare.case_type is none or mention.number.case_type == bare.case_type)
  }
}

// No misread word can get a listed case published, if its type is between its year and its
// sequence. If it's listed with an office, the digits before its year have to be that office, or
// else be masked, since a reader then sees no other office. The law above says why this one calls
// `read_mention` itself.
pub proof fn a_listed_case_is_never_missed(
  scan: Scan,
  at: Size,
  stretch: Str,
  listed: [DocketNumber],
  case: DocketNumber,
) {
  require 0 < at < scan.runs.size - 1
  require stretch
    == scan.runs[at - 1].digits.bytes + scan.runs[at].gap.bytes + scan.runs[at].digits.bytes
  require identical(scan.cases, SealedCases(listed)), listed.has(case)
  require parse(stretch, scan.window) returns bare
    and bare.case_type is not none
    and bare.may_be_same_case(case)
  require case.office is none
    or at < 2
    or case.office == value(scan.runs[at - 2].digits)
    or is_covered_at(scan, at - 2)
  claim if scan.read_mention(text_rules.roles(scan, at)) returns _ { is_covered_at(scan, at) }

  mentions_are_what_parse_reads(scan, at, stretch)
}
