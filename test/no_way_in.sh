#!/bin/sh
# Checks that a caller has no way to a sealed sequence. No claim can say that, since a claim is only
# about the calls that it names.
. test/caller.inc

# Only number.stet can open the seal, so whatever leaks has to leave through that module. This is
# all that it lets other code use, and the claims say what each function here gives out.
# Before you add to the list, make sure that the addition can't show a sealed sequence or unseal it.
cat > allowed <<'END'
sealed Hidden
pub type Natural = Int where 0 <= it
pub type DocketNumber {
  pub readonly office: Natural?,
  pub readonly year: Year,
  pub readonly case_type: Text?,
  pub readonly judges: List<Text>,
  pub readonly is_sealed: Bool,
  hidden: Hidden<Natural>,
}
DocketNumber is Equal {
  fn equals(self, other: DocketNumber) -> Bool
}
internal fn from_parts(office: Natural?, year: Year, take case_type: Text?, sequence: Natural, take judges: List<Text>) -> DocketNumber
pub fn DocketNumber.sequence(self) -> Natural?
pub fn DocketNumber.seal(self) -> DocketNumber
pub fn DocketNumber.without_judges(self) -> DocketNumber
pub fn DocketNumber.is_same_case(self, other: DocketNumber) -> Bool
pub fn DocketNumber.may_be_same_case(self, other: DocketNumber) -> Bool
pub fn DocketNumber.comes_before(self, other: DocketNumber) -> Bool
pub type SealedCases { hidden: Hidden<Index> }
pub fn SealedCases.new(numbers: [DocketNumber] = []) -> SealedCases
pub fn SealedCases.add(edit self, number: DocketNumber)
pub fn SealedCases.covers(self, number: DocketNumber) -> Bool
pub fn SealedCases.mark(self, number: DocketNumber) -> DocketNumber
END

# This drops the heading and the footer, private functions and records, clauses and comments.
(cd "$package" && stet doc number.stet) \
  | sed -e 1d -e '/^`stet doc/d' -e '/^fn /d' -e '/^data .*}$/d' -e '/^data /,/^}/d' \
    -e 's/ proved require.*//' -e 's| *//.*||' -e '/^$/d' \
  > offered
diff allowed offered > report || give_up "what number.stet lets other code use has changed" report

# Writes a caller that does $1 with a sealed number, after the declarations in $2.
write_caller() {
  cat > src/main.stet <<END
import courts/docket { DocketNumber, PivotWindow, SealedCases }
${2:-}

fn main() {
  var number = docket.parse("1:24-cv-777", PivotWindow(1970)).seal()
  $1
}
END
}

# Expects the compiler to refuse a caller with the error $1, and so not just for a slip of ours.
refused() {
  write_caller "$2" "${3:-}"
  if stet check > report 2>&1; then give_up "a caller may write: $2" src/main.stet; fi
  grep -q "error: $1:" report || give_up "$2 isn't refused as $1" report
}

write_caller 'Console.print("{docket.write(number)} {number.sequence() else -1}")'
stet run > report 2>&1 || give_up "an honest caller doesn't run" report
grep -qxF '1:2024-cv-***** -1' report || give_up "an honest caller sees something else" report

# It can't read the sequence.
refused not-public 'Console.print("{number.revealed()}")'
refused not-public 'Console.print("{number.true_sequence()}")'
refused private-field 'Console.print("{reveal number.hidden}")'
refused private-field 'DocketNumber { hidden, .. } = number'
refused not-yours '_ = number.peek()' 'fn DocketNumber.peek(self) -> Int { reveal @hidden }'

# It can't take the mark off.
refused private-field 'number.is_sealed = false'
refused private-field 'number = DocketNumber { ..number, is_sealed: false }'

# It can't put the number anywhere that would write out its fields.
refused not-printable 'Console.print("{number}")'
refused not-printable 'Console.print("{Row { number }}")' 'data Row { number: DocketNumber }'
refused interpolation-type 'Log.line("{number}")'
refused unmet-trait 'Console.print(json.encode(number))' 'import json'
refused unmet-trait 'Console.print(json.encode(Row { number }))' 'import json { Json }
data Row { number: DocketNumber }
Row is Json'
refused unmet-trait 'fail Row { number }' 'data Row { number: DocketNumber }'
refused unmet-trait '_ = Map.of_pairs([(number, 1)])'

# Nor can it get a sequence back from a list of sealed cases.
refused private-field '_ = SealedCases([number]).hidden'
refused not-public '_ = number.serial()'
refused not-printable 'Console.print("{SealedCases([number])}")'
refused unmet-trait 'Console.print(json.encode(SealedCases([number])))' 'import json'
