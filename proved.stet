// The package's laws, each of which is about several calls. Callers can't import this file.

import ./docket { parse }
import ./grammar { Spelling, is_suffix }
import ./layout
import ./number { DocketNumber }
import ./reading
import ./years { PivotWindow }

// Matching is consistent, so cases can be grouped by it. `==` is the same test.
pub proof fn sameness_is_an_equivalence(a: DocketNumber, b: DocketNumber, c: DocketNumber) {
  claim (a == b) == a.is_same_case(b)
  claim a == a and (a == b) == (b == a)
  claim if a == b and b == c { a == c }
}

// Two numbers either name one case, or else exactly one of them comes first.
pub proof fn order_is_total(a: DocketNumber, b: DocketNumber, c: DocketNumber) {
  claim (a == b) == (not a.comes_before(b) and not b.comes_before(a))
  claim not (a.comes_before(b) and b.comes_before(a))
  claim if a.comes_before(b) and b.comes_before(c) { a.comes_before(c) }
}

pub proof fn sealing_changes_no_comparison(number: DocketNumber, other: DocketNumber) {
  claim (number.seal() == other) == (number == other)
  claim number.seal().may_be_same_case(other) == number.may_be_same_case(other)
  claim number.seal().comes_before(other) == number.comes_before(other)
  claim other.comes_before(number.seal()) == other.comes_before(number)
}

// The text is this spelling, in either letter case. Text that isn't ASCII is only tested.
pub spec fn spells(text: [u8], spelling: Spelling) -> Bool {
  text.map(c => c.upper_ascii()) == spelling.text() and every c in text { c < 128 }
}

// Every valid spelling is accepted, and gives the number that it means.
pub proof fn reads_every_spelling(text: Str, spelling: Spelling, window: PivotWindow) {
  require spelling.is_valid(), spells(text, spelling)
  claim spelling.means(parse(text, window), window)

  layout.cut_finds(reading.plain_capitals(text), spelling)
}

// Nothing else is.
pub proof fn reads_only_spellings(text: Str, window: PivotWindow) {
  require text.bytes.is_ascii(), parse(text, window) returns _
  claim any spelling: Spelling { spelling.is_valid() and spells(text, spelling) }

  found = layout.cut(reading.plain_capitals(text)).spelling()
  prove found.is_valid() and spells(text, found)
}

// `b` is `a` in any letter case, with any judges in place of its own, and with any number of zeros
// before its office and its sequence.
pub proof fn judges_case_and_zeros_are_ignored(
  a: Str,
  b: Str,
  spelling: Spelling,
  office_zeros: Size,
  sequence_zeros: Size,
  suffix: [u8],
  window: PivotWindow,
) {
  require spelling.is_valid(), spells(a, spelling), is_suffix(suffix)
  require spells(b, respelled(spelling, office_zeros, sequence_zeros, suffix))
  claim parse(a, window) == parse(b, window)

  zeros_add_nothing(office_zeros, spelling.office)
  zeros_add_nothing(sequence_zeros, spelling.sequence)
  reads_every_spelling(a, spelling, window)
  reads_every_spelling(b, respelled(spelling, office_zeros, sequence_zeros, suffix), window)
}

pub spec fn respelled(
  spelling: Spelling,
  office_zeros: Int,
  sequence_zeros: Int,
  suffix: [u8],
) -> Spelling {
  office = if spelling.office.size == 0 {
    []
  } else {
    repeated_byte('0', office_zeros) + spelling.office
  }

  Spelling {
    ..spelling,
    office,
    sequence: repeated_byte('0', sequence_zeros) + spelling.sequence,
    suffix,
  }
}

proof fn zeros_add_nothing(count: Size, digits: [u8]) {
  claim grammar.value(repeated_byte('0', count) + digits) == grammar.value(digits)
}
