fn shown(text: Str) -> Text { split(text).map(run => "{run.gap}[{run.digits}]").join("") }

test "a text is cut into its runs of digits, and then one that has none" {
  expect shown("") == "[]"
  expect shown("007") == "[007][]"
  expect shown("See No. 1:24-cv-00123-ABC.") == "See No. [1]:[24]-cv-[00123]-ABC.[]"
}

test "only ASCII digits make a run" {
  expect shown("§24\u{2013}123\u{b2}\u{ff13}4") == "§[24]\u{2013}[123]\u{b2}\u{ff13}[4][]"
}

test "each run has the line of its digits" {
  expect split("1 2\n\n3\r4\n").map(run => run.line) == [1, 1, 3, 3, 4]
}
