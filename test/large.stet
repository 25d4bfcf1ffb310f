// Runs a large court's whole docket, and some very long texts, through the package.
import docket { DocketNumber, PivotWindow, SealedCases, Style }

const window = PivotWindow(1970)
const case_count = 100_000

fn sorts_a_large_docket() -> Bool {
  var numbers = List<DocketNumber>()
  for step in 0..case_count {
    sequence = step * 7919 % case_count
    numbers.push(docket.parse("1:24-cv-{sequence.zero_pad(7)}-ABC", window))
    numbers.push(docket.parse("Case No. 1:2024CV{sequence}", window).seal())
  }

  docket.sort(edit numbers)
  for index, number in numbers {
    expected = if index % 2 == 0 { "1:2024-cv-{index / 2}-ABC" } else { "1:2024-cv-*****" }
    if docket.write(number, Style { min_digits: 0 }) != expected { return false }
  }

  numbers.size == 2 * case_count
}

fn reads_a_long_text() -> Bool {
  text = "{"No. ".repeat(200_000)}24\u{2013}cv-{"0".repeat(1_000_000)}7{"-ab".repeat(200_000)}"
  docket.write(docket.parse(text, window)) == "2024-cv-00007{"-AB".repeat(200_000)}"
}

fn reads_a_case_type_before_many_judges() -> Bool {
  text = "24-7{" (".repeat(200_000)}Crim.{"-cv".repeat(200_000)}"
  docket.write(docket.parse(text, window)) == "2024-cr-00007{"-CV".repeat(200_000)}"
}

fn calendar_line(sequence: Str) -> Text { "Doe v. Roe, No. 1:24-cv-{sequence}, motion hearing\n" }

fn redacts_a_large_calendar() -> Bool {
  var cases = SealedCases(), text = "", expected = ""
  for line in 1..=2 * case_count {
    if line <= case_count { cases.add(docket.parse("1:24-cv-{line}", window)) }
    text.add(calendar_line("{line}"))
    expected.add(calendar_line(if line <= case_count { "*****" } else { "{line}" }))
  }

  found = docket.find(text, window, cases)
  for index, each in found {
    line = index + 1
    sequence = if line <= case_count { "*****" } else { line.zero_pad(5) }
    if each.line != line or docket.write(each.number) != "1:2024-cv-{sequence}" { return false }
  }

  found.size == 2 * case_count and docket.redact(text, window, cases) == expected
}

// Every case has the same year and sequence, and every mention is on one line.
fn looks_up_near_misses() -> Bool {
  var cases = SealedCases()
  for office in 0..case_count { cases.add(docket.parse("{office}:24-cv-7", window)) }

  text = "CR 24-7, {case_count}:24-7, ".repeat(case_count)
  docket.redact(text, window, cases) == text and docket.find(text, window, cases).size == case_count
}

fn finds_in_long_texts() -> Bool {
  cases = SealedCases([docket.parse("24-24", window)])
  chain = "24{"-24".repeat(200_000)}"
  lead = "1:CV{" No.".repeat(200_000)}24\u{2013}{" ".repeat(1_000_000)}"
  spread = "{lead}{"0".repeat(1_000_000)}24"

  docket.redact(chain, window, cases) == "24{"-*****".repeat(200_000)}"
    and docket.find(chain, window, cases).size == 1
    and docket.redact(spread, window, cases) == "{lead}*****"
    and docket.find(spread, window, cases).map(each => docket.write(each.number))
      == ["1:2024-cv-*****"]
}

// Whether each mention has an office depends on all of those before it.
fn reads_a_chain_of_colons() -> Bool {
  cases = SealedCases([docket.parse("1:24-cv-123", window)])
  chain = "1{":24-cv-123".repeat(200_000)}"
  found = docket.find(chain, window, cases)

  docket.redact(chain, window, cases) == "1{":24-cv-*****".repeat(200_000)}"
    and found.size == 200_000
    and found[1..].all(each => docket.write(each.number) == "2024-cv-*****")
}

// Whether each mention is found depends on all of those before it.
fn finds_in_a_chain_of_hyphens() -> Bool {
  links = [("24-cv-45-", "2024-cv-00045"), ("24-45-cr-", "2024-cr-00045")]
  links.all(((pattern, number)) => {
    found = docket.find(pattern.repeat(200_000), window, SealedCases())
    found.size == 200_000 and found.all(each => docket.write(each.number) == number)
  })
}

fn cuts_excerpts_from_one_long_line() -> Bool {
  found = docket.find("24-cv-7, ".repeat(200_000), window, SealedCases())
  found.size == 200_000
    and found[0].excerpt == "24-cv-7, 24-cv-7, 24-cv-7,"
    and found[199_999].excerpt == ", 24-cv-7, 24-cv-7, 24-cv-7,"
    and found[3].excerpt == ", 24-cv-7, 24-cv-7, 24-cv-7, 24-cv-7, 24-cv-7,"
}

// The line is all covered mentions, and isn't ASCII.
fn masks_excerpts_from_one_long_line() -> Bool {
  cases = SealedCases([docket.parse("24-cv-7", window)])
  found = docket.find("§ 24-cv-7, ".repeat(200_000), window, cases)
  found.size == 200_000
    and found[2..199_998].all(
      each => each.excerpt == "*, § 24-cv-*****, § 24-cv-*****, § 24-cv-*****, § 2"
    )
}

fn gives_a_long_mention_whole() -> Bool {
  zeros = "0".repeat(1_000_000)
  text = "{"é".repeat(1_000_000)}24-cv-{"\r\n".repeat(1_000_000)}{zeros}7{"é".repeat(1_000_000)}"
  docket.find(text, window, SealedCases()).map(each => each.excerpt)
    == ["{"é".repeat(20)}24-cv- {zeros}7{"é".repeat(20)}"]
}

fn main() {
  if not sorts_a_large_docket() { panic("a large docket came out wrong") }
  if not reads_a_long_text() { panic("a long text was misread") }
  if not reads_a_case_type_before_many_judges() { panic("a case type or a judge was misread") }
  if not redacts_a_large_calendar() { panic("a large calendar came out wrong") }
  if not looks_up_near_misses() { panic("a case that isn't on the list was covered") }
  if not finds_in_long_texts() { panic("a mention in a long text was misread") }
  if not reads_a_chain_of_colons() { panic("a mention in a chain of colons was misread") }
  if not finds_in_a_chain_of_hyphens() { panic("a number in a chain of hyphens was lost") }
  if not cuts_excerpts_from_one_long_line() { panic("an excerpt from a long line is wrong") }
  if not masks_excerpts_from_one_long_line() { panic("a covered mention's excerpt is wrong") }
  if not gives_a_long_mention_whole() { panic("a long mention's excerpt is wrong") }
}
