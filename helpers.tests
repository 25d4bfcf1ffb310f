// Helpers for the tests of running text. Each takes the same list of sealed cases and the same
// other types, and has the same defaults for them.

import ./docket { SealedCases }
import ./years { PivotWindow }

pub const window = PivotWindow(1970)

// The cases that are sealed, unless a test gives its own.
pub const listed: List<Text> = ["1:24-cv-123", "2:23-mj-4567", "24-cr-45"]

pub fn listing(cases: [Text]) -> SealedCases {
  SealedCases(cases.map(text => docket.parse(text, window)))
}

pub fn redacted(text: Str, cases: [Text] = listed, other_types: [Text] = []) -> Text {
  docket.redact(text, window, listing(cases), other_types)
}

// Says whether redacting masks each part of a text that's in brackets, and changes nothing else.
pub fn masks(marked: Str, cases: [Text] = listed, other_types: [Text] = []) -> Bool {
  expected = marked.split('[').map(part => part.cut(']').1.map(rest => "*****{rest}") else part)
  redacted(marked.replace("[", "").replace("]", ""), cases, other_types) == expected.join("")
}

// Writes each number that's found, with its line if that isn't the first.
pub fn found(text: Str, cases: [Text] = listed, other_types: [Text] = []) -> Text {
  docket.find(text, window, listing(cases), other_types)
    .map(each => docket.write(each.number) + if each.line == 1 { "" } else { "@{each.line}" })
    .join(" ")
}

pub fn excerpts_of(text: Str, cases: [Text] = listed, other_types: [Text] = []) -> List<Text> {
  docket.find(text, window, listing(cases), other_types).map(each => each.excerpt)
}
