// Finds the words in a docket number, and says which case type they name. All text is in capitals
// by the time that it gets here.

pub const letters = ascii_set("ABCDEFGHIJKLMNOPQRSTUVWXYZ")

pub spec fn is_word(text: [u8]) -> Bool {
  text.size > 0 and every c in text { 'A' <= c <= 'Z' }
}

// The runs of letters in a text.
pub spec fn words_in(text: [u8]) -> [[u8]] {
  decreases text.size
  claim every word in result { is_word(word) }

  if text.size == 0 { return [] }
  end = text.skip(0, letters)
  if end == 0 { words_in(text[1..]) } else { [text[..end]] + words_in(text[end..]) }
}

pub fn split(text: [u8]) -> List<Text> {
  claim result == words_in(text)

  var found = List<Text>(), rest = text
  while not rest.is_empty() {
    invariant found + words_in(rest) == words_in(text)
    decreases rest.size

    word = rest.span(letters)
    if not word.is_empty() { found.push(Text.of(word)) }
    rest = rest[max(word.size, 1)..]
  }

  found
}

// The case type that a word stands for, or none if it's part of a label such as "Case No.".
pub fn case_type_for(word: Str) -> Str? {
  match word {
    "CASE" | "ACTION" | "APPEAL" | "CAUSE" | "MATTER" | "DOCKET" | "DKT" | "FILE" | "INDEX" => none
    "SEALED" | "NO" | "NOS" | "NUM" | "NUMBER" | "NUMBERS" => none
    "CIV" | "CIVIL" => "CV"
    "CRIM" | "CRIMINAL" => "CR"
    else => word
  }
}

// The case type that a word stands for straight after the sequence, or none if it's a judge. Any
// word there could be a judge's initials, so only these few count.
pub fn trailing_case_type_for(word: Str) -> Str? {
  match word {
    "CV" | "CIV" | "CIVIL" => "CV"
    "CR" | "CRIM" | "CRIMINAL" => "CR"
    else => none
  }
}
