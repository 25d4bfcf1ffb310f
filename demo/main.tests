const window = PivotWindow(1970)

test "a sealed case is redacted in a record that leaves out its office" {
  mentions = [Record { number: "2:23-mj-04567", is_sealed: true }, Record { number: "23-mj-4567" }]
  expect case_list(mentions, window) == ["23-mj-*****     1 record", "2:23-mj-*****   1 record"]
}

test "nothing is listed if a sealed record can't be read" {
  mentions = [
    Record { number: "2:23-cr-4567" },
    Record { number: "2:23-cr-4567-2", is_sealed: true },
  ]
  expect case_list(mentions, window)
    == ["no list, since sealed record 2 can't be read: {docket.ParseError.trailing_text}"]
}
