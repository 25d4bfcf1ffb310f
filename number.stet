// The structured docket number, how two of them compare, and the list of sealed cases.
//
// Only this module can look inside the seal around a sequence, so keep it small. It gives a sealed
// sequence to no other code, not even the package's own writer. test/no_way_in.sh lists what it may
// offer to other code.

import ./grammar { is_code, trailing_code_for }
import ./words { is_word }
import ./years { Year }

sealed Hidden

pub type Natural = Int where 0 <= it

// Every sequence is kept in a seal, which also hides it from debug prints, failed tests and formats
// such as JSON. `is_sealed` says whether `sequence()` may give it out.
pub type DocketNumber {
  pub readonly office: Natural?,
  pub readonly year: Year,
  pub readonly case_type: Text?,    // This is in capitals, as in "CV".
  pub readonly judges: List<Text>,  // So is each judge's set of initials.
  pub readonly is_sealed: Bool,
  hidden: Hidden<Natural>,
}
  claim if @case_type is some(code) { is_code(code) }
  claim every judge in @judges { is_word(judge) }
  // A case type never passes for a judge, where comparing would ignore it.
  claim if @case_type is none and @judges.first() is some(judge) {
    trailing_code_for(judge) is none
  }

internal fn from_parts(
  office: Natural?,
  year: Year,
  take case_type: Text?,
  sequence: Natural,
  take judges: List<Text>,
) -> DocketNumber {
  proved require if case_type is some(code) { is_code(code) }
  proved require every judge in judges { is_word(judge) }
  proved require if case_type is none and judges.first() is some(judge) {
    trailing_code_for(judge) is none
  }

  DocketNumber { office, year, case_type, judges, is_sealed: false, hidden: Hidden(sequence) }
}

fn DocketNumber.revealed(self) -> Natural { reveal @hidden }

// The sequence, sealed or not, for other modules' claims. Their code can't call this.
internal spec fn DocketNumber.true_sequence(self) -> Int { @revealed() }

// Returns none if the case is sealed.
pub fn DocketNumber.sequence(self) -> Natural? {
  claim if @is_sealed { result is none } else { result == @true_sequence() }

  if @is_sealed { none } else { @revealed() }
}

// Returns this number, marked as that of a sealed case. Nothing takes the mark off again.
pub fn DocketNumber.seal(self) -> DocketNumber {
  claim result.is_sealed and names_same_case(result, self) and result.judges == @judges

  var marked = copy self
  marked.is_sealed = true
  marked
}

pub fn DocketNumber.without_judges(self) -> DocketNumber {
  claim result.judges.is_empty() and names_same_case(result, self)
  claim result.is_sealed == @is_sealed

  DocketNumber {
    office: @office,
    year: @year,
    case_type: @case_type,
    judges: [],
    is_sealed: @is_sealed,
    hidden: @hidden,
  }
}

internal spec fn names_same_case(a: DocketNumber, b: DocketNumber) -> Bool {
  a.office == b.office
    and a.year == b.year
    and a.case_type == b.case_type
    and a.true_sequence() == b.true_sequence()
}

// Says whether both name one case, whoever its judges are and whether or not either is sealed.
pub fn DocketNumber.is_same_case(self, other: DocketNumber) -> Bool {
  claim result == names_same_case(self, other)

  @revealed() == other.revealed()
    and @year == other.year
    and @office == other.office
    and @case_type == other.case_type
}

DocketNumber is Equal {
  fn equals(self, other: DocketNumber) -> Bool { @is_same_case(other) }
}

// Like `is_same_case`, except that an office or a case type which either one leaves out matches
// any. So 24-123 may be both 1:24-cv-123 and 2:24-cr-123, and someone has to decide which.
pub fn DocketNumber.may_be_same_case(self, other: DocketNumber) -> Bool {
  claim result
    == (@year == other.year
      and @true_sequence() == other.true_sequence()
      and not (@office is some(ours) and other.office is some(theirs) and ours != theirs)
      and not (@case_type is some(ours) and other.case_type is some(theirs) and ours != theirs))

  @year == other.year
    and @revealed() == other.revealed()
    and (@office is none or other.office is none or @office == other.office)
    and (@case_type is none or other.case_type is none or @case_type == other.case_type)
}

// Orders cases by office, year, case type and then sequence. A part that's left out comes first.
pub fn DocketNumber.comes_before(self, other: DocketNumber) -> Bool {
  claim result == is_earlier(self, other)

  if @office != other.office { return (@office else -1) < (other.office else -1) }
  if @year != other.year { return @year < other.year }
  match (@case_type, other.case_type) {
    (none, some(_)) => true
    (some(_), none) => false
    (some(ours), some(theirs)) if ours != theirs => ours < theirs
    else => @revealed() < other.revealed()
  }
}

internal spec fn is_earlier(a: DocketNumber, b: DocketNumber) -> Bool {
  if a.office != b.office {
    b.office is some(later) and (if a.office is some(office) { office < later })
  } else if a.year != b.year {
    a.year < b.year
  } else if a.case_type != b.case_type {
    b.case_type is some(later) and (if a.case_type is some(code) { code < later })
  } else {
    a.true_sequence() < b.true_sequence()
  }
}

// A list of sealed cases. It covers every number that may be the same case as one on it.
pub type SealedCases { hidden: Hidden<Index> }

// A number that leaves out a part matches cases that have any. So each case is kept in four ways,
// and no lookup has to search, however many cases share a year and a sequence.
data Index {
  bare: Set<Serial> = Set(),
  with_office: Set<(Serial, Natural?)> = Set(),
  with_type: Set<(Serial, Text?)> = Set(),
  with_both: Set<(Serial, Natural?, Text?)> = Set(),
}

data Serial { year: Year, sequence: Natural }

fn DocketNumber.serial(self) -> Serial { Serial { year: @year, sequence: @revealed() } }

// The numbers may be sealed or not.
pub fn SealedCases.new(numbers: [DocketNumber] = []) -> SealedCases {
  claim every other: DocketNumber {
    result.covers(other) == any number in numbers { number.may_be_same_case(other) }
  }

  var cases = SealedCases { hidden: Hidden(Index {}) }
  for number in numbers { cases.add(number) }
  cases
}

pub fn SealedCases.add(edit self, number: DocketNumber) {
  claim every other: DocketNumber {
    @covers(other) == ((old self).covers(other) or number.may_be_same_case(other))
  }

  edit index = reveal @hidden
  serial = number.serial()
  index.bare.put(serial)
  index.with_office.put((serial, number.office))
  index.with_type.put((serial, number.case_type))
  index.with_both.put((serial, number.office, number.case_type))
}

// Says whether the number may be the same case as one on the list.
pub fn SealedCases.covers(self, number: DocketNumber) -> Bool {
  index = reveal @hidden
  serial = number.serial()
  match (number.office, number.case_type) {
    (none, none) => index.bare.has(serial)
    (some(office), none) =>
      index.with_office.has((serial, office)) or index.with_office.has((serial, none))
    (none, some(code)) => index.with_type.has((serial, code)) or index.with_type.has((serial, none))
    (some(office), some(code)) => index.with_both.has((serial, office, code))
      or index.with_both.has((serial, office, none))
      or index.with_both.has((serial, none, code))
      or index.with_both.has((serial, none, none))
  }
}

// Returns the number sealed if the list covers it, and otherwise as it was.
pub fn SealedCases.mark(self, number: DocketNumber) -> DocketNumber {
  claim result.is_sealed == (number.is_sealed or @covers(number))
  claim names_same_case(result, number) and result.judges == number.judges

  if @covers(number) { number.seal() } else { number }
}
