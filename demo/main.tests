const window = PivotWindow(1970)

test "a sealed case is redacted in a record that leaves out its office" {
  mentions = [Record { number: "2:23-mj-04567", is_sealed: true }, Record { number: "23-mj-4567" }]
  expect case_list(mentions, window) == ["23-mj-*****     1 record", "2:23-mj-*****   1 record"]
}

test "nothing is listed if a sealed record can't be read" {
  mentions = [
    Record { number: "2:23-cr-4567" },
    Record { number: "2:23-cr-4567-2", is_sealed: true },
  ]
  expect case_list(mentions, window)
    == ["no list, since sealed record 2 can't be read: {docket.ParseError.trailing_text}"]
}

test "a long number doesn't run into its count" {
  expect case_list([Record { number: "Bankruptcy No. 24-10123" }], window)
    == ["24-bankruptcy-10123 1 record"]
  expect case_list([Record { number: "10:1969-cv-123" }], window) == ["10:1969-cv-00123 1 record"]
}

test "a line reads back as its case and its count, however long the number is" (
  office: docket.Natural?,
  sequence: docket.Natural,
  repeats: u8,
) {
  prefix = if office is some(digits) { "{digits}:" } else { "" }
  number = "{prefix}{each("24", "1969")}-{each("", "c", "cv", "bankruptcy")}-{sequence}"
  count = 1 + Int(repeats)
  line = case_list(List.filled(count, Record { number }), window)[0]

  words = line.words().list()
  expect docket.parse(words[0], window) == docket.parse(number, window)
  expect words[1..] == ["{count}", if count == 1 { "record" } else { "records" }]
  if words[0].size < 16 { expect line[16..].starts_with("{count} ") }
}

table Spelling   | text: Str {
  full           | "2:23-mj-04567-DEF"
  type_first     | "2:MJ-2023-4567"
  no_office      | "23-mj-4567"
  no_case_type   | "2:23-4567"
  bare           | "No. 23-4567"
  with_defendant | "2:23-mj-4567-2"
}

test "one sealed record hides its case's sequence, however any record spells it" (
  before: List<Spelling>,
  marked: Spelling,
  after: List<Spelling>,
) {
  var mentions = before.map(spelling => Record { number: spelling.text })
  mentions.push(Record { number: marked.text, is_sealed: true })
  for spelling in after { mentions.push(Record { number: spelling.text }) }
  mentions.push(Record { number: "2:23-mj-4568" })

  lines = case_list(mentions, window)
  expect not lines.any(line => line.contains("4567"))
  expect lines.has("2:23-mj-04568   1 record") == (marked != :with_defendant)
}
