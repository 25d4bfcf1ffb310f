#!/bin/sh
# Checks what Stet's own tools show of a sealed number, or a list of sealed cases. They can print
# private fields, so only the seal keeps the sequence from them. Each has to show the same for two
# very different sequences.
. test/caller.inc

# Failures quote their line, so the sequence has a file of its own.
write_filing() {
  cat > src/filing.stet <<END
import courts/docket { DocketNumber, PivotWindow }

pub fn sealed_number() -> DocketNumber { docket.parse("1:24-cv-$1", PivotWindow(1970)).seal() }
pub fn open_number() -> DocketNumber { docket.parse("2:23-cr-5", PivotWindow(1970)) }
END
}

cat > src/main.stet <<'END'
import courts/docket { DocketNumber, SealedCases }
import ./filing { sealed_number }

data Row { title: Text, number: DocketNumber? }

fn main() {
  trace(sealed_number())
  trace([sealed_number().without_judges()])
  trace(Row { title: "Doe", number: sealed_number() })
  trace(SealedCases([sealed_number()]))
}
END

cat > src/main.tests <<'END'
import ./filing { open_number }

test "two numbers" { expect sealed_number() == open_number() }
test "two lists" { expect [sealed_number()] == [open_number()] }
test "a pattern" { expect [sealed_number()].first() is none }
test "a method" { expect sealed_number().is_same_case(open_number()) }
test "a choice" { expect each([sealed_number(), open_number()]).year == 2023 }

test "a panic" { panic("{sealed_number()}") }
test "a panic with a list" { panic("{SealedCases([sealed_number()])}") }

test "a debug print" {
  trace(sealed_number())
  expect not sealed_number().is_sealed
}
END

# Prints all that the tools show of a sealed number whose sequence is $1.
show() {
  write_filing "$1"

  stet run > report 2>&1 || give_up "the debug prints didn't run" report
  [ "$(grep -c 'year: 2024' report)" = 3 ] || give_up "a debug print is missing" report
  grep -q 'SealedCases {' report || give_up "the list's debug print is missing" report
  cat report

  if stet test > report 2>&1; then give_up "tests that have to fail passed" report; fi
  grep -q ': 8 failed, 0 passed' report || give_up "not every test ran and failed" report
  cat report

  stet eval src/main.stet 'sealed_number()' > report 2>&1 || give_up "stet eval didn't run" report
  cat report
}

show 7 > short
show 86753091 > long
if grep -q 86753091 long; then give_up "a sealed sequence is shown" long; fi

# Keeps the lines that show values. The others may say how long a step took on a slow machine.
values() { grep -e '^ ' -e 'sealed_number()' "$1"; }
values short > short_values
values long | diff short_values - > report || give_up "what's shown depends on the sequence" report
