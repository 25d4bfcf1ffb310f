fn shown(text: Str) -> Text {
  Pieces { label, office, lead, year, middle, sequence, suffix, unread } = cut(text)
  [label, office, lead, year, middle, sequence, suffix, unread].map(p => p.utf8_lossy()).join("|")
}

test "the first digits are an office only if a colon follows them" {
  expect shown("CASE NO.: 1:24-CV-00123-ABC") == "CASE NO.: |1|:|24|-CV-|00123|-ABC|"
  expect shown("3:CV-05-1234") == "|3|:CV-|05|-|1234||"
  expect shown("CV 24-123 (ABC)") == "||CV |24|-|123| (ABC)|"
}

test "what doesn't fit is left unread" {
  expect shown("") == "|||||||"
  expect shown("24-CR-123-ABC-2") == "|||24|-CR-|123|-ABC-|2"
  expect shown("1:24:123") == "|1|:|24||||:123"
}
