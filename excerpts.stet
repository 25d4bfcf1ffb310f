// Cuts a short excerpt from a text, to show a mention in its surroundings.

import ./grammar

// How many characters an excerpt may have on each side of its mention.
const reach = 20

// The text is whole characters, and its only white space is plain spaces.
pub spec fn is_one_line(text: [u8]) -> Bool {
  is_utf8(text)
    and every c in utf8_chars(text) { not (9 <= c <= 13) and not grammar.is_typeset_space(c) }
}

// Returns the mention with the nearest of the text before and after it, on one line.
pub fn cut(before: Str, mention: Str, after: Str) -> Text {
  claim is_one_line(result)

  (side_after, _) = after.first_chars(reach).cut('\n')
  on_one_line("{side_before(before)}{mention}{side_after}")
}

// This never looks further back than it has to, since one line may have very many mentions.
fn side_before(text: Str) -> Str {
  var rest = text
  for _ in 0..reach {
    if rest.ends_with("\n") or rest.next_back() is none { break }
  }

  text[rest.size..]
}

// Makes one space of each run of white space, and drops any at the ends.
fn on_one_line(text: Str) -> Text {
  claim is_one_line(result)

  var line = "", is_after_space = false
  for c in text.chars {
    invariant is_one_line(line)

    if not c.is_space() {
      if is_after_space and not line.is_empty() { line.push(' ') }
      line.push_char(c)
    }

    is_after_space = c.is_space()
  }

  line
}
