// Runs a large court's whole docket, and some very long texts, through the package.
import docket { DocketNumber, PivotWindow, Style }

const window = PivotWindow(1970)
const case_count = 100_000

fn sorts_a_large_docket() -> Bool {
  var numbers = List<DocketNumber>()
  for step in 0..case_count {
    sequence = step * 7919 % case_count
    numbers.push(docket.parse("1:24-cv-{sequence.zero_pad(7)}-ABC", window))
    numbers.push(docket.parse("Case No. 1:2024CV{sequence}", window).seal())
  }

  docket.sort(edit numbers)
  for index, number in numbers {
    expected = if index % 2 == 0 { "1:2024-cv-{index / 2}-ABC" } else { "1:2024-cv-*****" }
    if docket.write(number, Style { min_digits: 0 }) != expected { return false }
  }

  numbers.size == 2 * case_count
}

fn reads_a_long_text() -> Bool {
  text = "{"No. ".repeat(200_000)}24\u{2013}cv-{"0".repeat(1_000_000)}7{"-ab".repeat(200_000)}"
  docket.write(docket.parse(text, window)) == "2024-cv-00007{"-AB".repeat(200_000)}"
}

fn reads_a_case_type_before_many_judges() -> Bool {
  text = "24-7{" (".repeat(200_000)}Crim.{"-cv".repeat(200_000)}"
  docket.write(docket.parse(text, window)) == "2024-cr-00007{"-CV".repeat(200_000)}"
}

fn main() {
  if not sorts_a_large_docket() { panic("a large docket came out wrong") }
  if not reads_a_long_text() { panic("a long text was misread") }
  if not reads_a_case_type_before_many_judges() { panic("a case type or a judge was misread") }
}
