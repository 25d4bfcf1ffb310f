// The package's laws, each of which is about several calls. Callers can't import this file.

import ./number { DocketNumber }

// Matching is consistent, so cases can be grouped by it. `==` is the same test.
pub proof fn sameness_is_an_equivalence(a: DocketNumber, b: DocketNumber, c: DocketNumber) {
  claim (a == b) == a.is_same_case(b)
  claim a == a and (a == b) == (b == a)
  claim if a == b and b == c { a == c }
}

// Two numbers either name one case, or else exactly one of them comes first.
pub proof fn order_is_total(a: DocketNumber, b: DocketNumber, c: DocketNumber) {
  claim (a == b) == (not a.comes_before(b) and not b.comes_before(a))
  claim not (a.comes_before(b) and b.comes_before(a))
  claim if a.comes_before(b) and b.comes_before(c) { a.comes_before(c) }
}

pub proof fn sealing_changes_no_comparison(number: DocketNumber, other: DocketNumber) {
  claim (number.seal() == other) == (number == other)
  claim number.seal().may_be_same_case(other) == number.may_be_same_case(other)
  claim number.seal().comes_before(other) == number.comes_before(other)
  claim other.comes_before(number.seal()) == other.comes_before(number)
}
