// Reads what's beside a mention in running text, which may give it an office, a type or a label.

import ./grammar { is_code }
import ./reading
import ./words

// The case types that a caller is looking for.
pub type Wanted { codes: Set<Text> }
  claim every code in @codes { is_code(code) }

// Civil and criminal are always wanted. The other names may be in either letter case.
pub fn Wanted.new(names: [Text]) -> Wanted {
  var codes = Set<Text>()
  codes.add("CV")
  codes.add("CR")
  for name in names {
    word = name.upper_ascii()
    if word.bytes.all(c => words.letters.has(c))
        and not word.is_empty()
        and words.case_type_for(word) is some(code) {
      codes.add(code)
    }
  }

  Wanted { codes }
}

pub fn Wanted.has(self, code: Str) -> Bool { @codes.has(code) }

// The case type that a word stands for, if it's wanted.
fn Wanted.type_for(self, word: Str) -> Text? {
  claim if result is some(code) { is_code(code) }

  code = try words.case_type_for(word)
  if @has(code) { code } else { none }
}

// The underscore is the one that `mark_accents` puts for an accented letter.
const word_characters = ascii_set("ABCDEFGHIJKLMNOPQRSTUVWXYZ_")
const skipped = ascii_set(" \t\n\u{b}\u{c}\r.-:#")

// Puts a gap in ASCII capitals, as `parse` would, except that an accented letter becomes an
// underscore. That keeps it part of its word, or "Crémieux" would begin with the type CR, and a
// sealed civil case before it would be missed. A real underscore mustn't pass for a letter, so it
// becomes a question mark, which ends a word.
fn mark_accents(gap: Str) -> List<u8> {
  gap.chars.map(c => {
    if is_accented(c) { '_' } else if c == '_' { '?' } else { reading.plain_capital(c) }
  })
}

fn is_accented(c: Char) -> Bool {
  match c {
    '×' | '÷' => false
    '\u{c0}'..='\u{24f}' | '\u{1e00}'..='\u{1eff}' => true   // Latin letters.
    '\u{300}'..='\u{36f}' | '\u{fb00}'..='\u{fb06}' => true  // Combining accents and ligatures.
    else => false
  }
}

// What's just before the end of a gap: a word that isn't a label, and whether any label follows it.
// The word is empty if something else comes first, and `rest` is all that's before it.
data JustBefore { rest: [u8], word: Text, has_label: Bool }

fn just_before(text: [u8]) -> JustBefore {
  var rest = text, has_label = false
  loop {
    decreases rest.size

    through_word = rest.trim_end_chars(skipped)
    rest = through_word.trim_end_chars(word_characters)
    word = through_word[rest.size..].utf8_lossy()
    if rest.size == through_word.size or words.case_type_for(word) is not none {
      return JustBefore { rest, word, has_label }
    }

    has_label = true
  }
}

// Whether a run of digits is a mention's sequence. That decides what the next mention may take:
// - A covered sequence is never an office, since the next number would show it.
// - A word that one hyphen joins to a sequence is that mention's, and doesn't introduce the next.
pub table Role     | may_be_office: Bool | keeps_joined_word: Bool {
  no_sequence      | true                | false
  shown_sequence   | true                | true
  covered_sequence | false               | true
}

// What comes just before a mention on its line.
pub data Introduction { case_type: Text?, has_label: Bool }

// The neighbor is the run of digits before the gap.
pub fn read_introduction(neighbor: Role, gap: Str, wanted: Wanted) -> Introduction {
  claim if result.case_type is some(code) { is_code(code) }

  (earlier, last_line) = gap.cut_last('\n')
  line = mark_accents(last_line else earlier)
  before = just_before(line)
  is_neighbors = neighbor.keeps_joined_word and last_line is none and before.rest == "-".bytes
  Introduction {
    case_type: if is_neighbors { none } else { wanted.type_for(before.word) },
    has_label: before.has_label,
  }
}

// Says whether the gap before a year makes an office of the digits before it. That takes a colon
// which touches the year, or which touches a wanted type just before the year.
pub fn is_office(neighbor: Role, gap: Str, wanted: Wanted) -> Bool {
  if not neighbor.may_be_office { return false }
  if gap == ":" { return true }

  capitals = mark_accents(gap)
  before = just_before(capitals)
  before.rest == ":".bytes and wanted.type_for(before.word) is not none
}

// The civil or criminal type that a hyphen joins to the sequence before this gap.
pub fn trailing_case_type(gap: Str) -> Text? {
  claim if result is some(code) { is_code(code) }

  capitals = mark_accents(gap)
  after_hyphen = try capitals.strip_prefix("-")
  word = Text.of(after_hyphen.span(word_characters))
  try words.trailing_case_type_for(word)
}
