// Compares finding and redacting with a slow model of their rules. It works on positions in a list
// of characters, and uses only the package's calls for a single number.

import random

import docket { DocketNumber, PivotWindow, SealedCases }

const window = PivotWindow(1970)

// Those that the pieces below can spell.
const labels: List<Text> = ["NO", "CASE", "ACTION", "SEALED"]

data Span { start: Int, end: Int }

data Mention {
  number: DocketNumber,
  office: Span?,
  year: Span,
  sequence: Span,
  is_covered: Bool,
  is_sought: Bool,
}

type Model { chars: List<Char>, listed: List<DocketNumber>, wanted: List<Text> }

fn is_letter(c: Char) -> Bool { c is 'a'..='z' | 'A'..='Z' | 'é' }
fn is_hyphen(c: Char) -> Bool { c is '-' | '\u{2013}' }

fn Model.at(self, position: Int) -> Char { @chars.get(position) else '!' }
fn Model.text(self, start: Int, end: Int) -> Text { @chars[start..end].map(c => "{c}").join("") }

fn Model.run_start(self, end: Int, belongs: fn(Char) -> Bool) -> Int {
  var start = end
  while belongs(@at(start - 1)) { start -= 1 }
  start
}

fn Model.code(self, start: Int, end: Int) -> Text {
  word = @text(start, end).upper_ascii()
  if word == "CIV" or word == "CIVIL" { "CV" } else if word == "CRIM" { "CR" } else { word }
}

// Returns the first word going back that isn't a label, and whether a label was skipped.
fn Model.just_before(self, from: Int, office: Span?, is_on_line: Bool) -> (Span, Bool) {
  var end = from, has_label = false
  loop {
    c = @at(end - 1)
    start = @run_start(end, is_letter)
    if c == '\n' and is_on_line { return (Span { start, end }, has_label) }
    if c.is_space() or is_hyphen(c) or c is '.' | ':' | '#' {
      end -= 1
    } else if office is some(span) and span.end == end {
      end = span.start
    } else if labels.has(@code(start, end)) {
      has_label = true
      end = start
    } else {
      return (Span { start, end }, has_label)
    }
  }
}

fn Model.office_touching(self, position: Int) -> Span? {
  if @at(position - 1) != ':' or not @at(position - 2).is_digit() { return none }
  Span { start: @run_start(position - 1, c => c.is_digit()), end: position - 1 }
}

fn Model.office(self, year: Span) -> Span? {
  if @office_touching(year.start) is some(span) { return span }
  (word, _) = @just_before(year.start, none, false)
  if @wanted.has(@code(word.start, word.end)) { @office_touching(word.start) } else { none }
}

fn Model.type_after(self, sequence: Span) -> Text? {
  if not is_hyphen(@at(sequence.end)) { return none }
  var end = sequence.end + 1
  while is_letter(@at(end)) { end += 1 }
  code = @code(sequence.end + 1, end)
  if code == "CV" or code == "CR" { code } else { none }
}

fn Model.mention(self, year: Span, sequence: Span, earlier: [Mention]) -> Mention? {
  bare = docket.parse(@text(year.start, sequence.end), window) catch _ { return none }
  var office = @office(year)
  if earlier.any(other => other.is_covered and other.sequence == office) { office = none }

  (word, has_label) = @just_before(year.start, office, true)
  before = @code(word.start, word.end)
  is_neighbors =
    is_hyphen(@at(word.start - 1)) and earlier.any(other => other.sequence.end == word.start - 1)
  counts = @wanted.has(before) and not is_neighbors
  code = bare.case_type else (if counts { before } else { @type_after(sequence) }) else ""

  prefix = if office is some(span) { "{@text(span.start, span.end)}:" } else { "" }
  digits = @text(sequence.start, sequence.end)
  number = docket.parse("{prefix}{bare.year}-{code}-{digits}", window) catch _ {
    panic("misspelled")
  }

  is_covered = @listed.any(each => each.may_be_same_case(number))
  is_sought = is_covered or has_label or @wanted.has(code)
  Mention { number, office, year, sequence, is_covered, is_sought }
}

fn Model.mentions(self) -> List<Mention> {
  var runs = List<Span>()
  for end in 1..=@chars.size {
    if @at(end - 1).is_digit() and not @at(end).is_digit() {
      runs.push(Span { start: @run_start(end, c => c.is_digit()), end })
    }
  }

  var mentions = List<Mention>()
  for at in 1..runs.size {
    if @mention(runs[at - 1], runs[at], mentions) is some(mention) { mentions.push(mention) }
  }

  mentions
}

// Neither end may be inside a run of digits.
fn Model.redacted(self, start: Int, end: Int) -> Text {
  var text = "", done = start
  for mention in @mentions()
      .filter(each => each.is_covered and start <= each.sequence.start < end) {
    text.add("{@text(done, mention.sequence.start)}*****")
    done = mention.sequence.end
  }

  text + @text(done, end)
}

fn Model.excerpt(self, mention: Mention) -> Text {
  start = (mention.office else mention.year).start
  end = mention.sequence.end
  before = @redacted(0, start).split('\n').last() else panic("no line")
  after = @redacted(end, @chars.size).split('\n').first() else panic("no line")

  var chars = copy before.char_list().last_items(20)
  chars.extend(@redacted(start, end).char_list())
  chars.extend(after.char_list().first_items(20))
  chars
    .split_where(c => c.is_space())
    .filter(word => not word.is_empty())
    .map(word => Text.from_chars(word))
    .join(" ")
}

fn Mention.has_digits(self, span: Span?) -> Bool {
  span is some(run) and (@office == run or @year == run or @sequence == run)
}

// The better of two mentions has the lower rank.
fn Model.rank(self, mention: Mention) -> (Bool, Bool, Int) {
  has_blank = @chars[mention.year.end..mention.sequence.start].any(c => c.is_space())
  (not mention.is_covered, has_blank, mention.year.start)
}

fn Mention.would_show(self, other: Mention) -> Bool {
  other.is_covered and (@office == other.sequence or @year == other.sequence)
}

fn Model.is_found(self, mention: Mention, all: [Mention]) -> Bool {
  not all.any(other => {
    shares = [other.office, other.year, other.sequence].any(span => mention.has_digits(span))
    is_better = @rank(other) < @rank(mention) and not other.would_show(mention)
    mention.would_show(other)
      or (shares and is_better and (other.is_covered or @is_found(other, all)))
  })
}

fn Model.found(self) -> List<(Text, Int, Text)> {
  all = @mentions().filter(each => each.is_sought)
  var found = List<(Text, Int, Text)>()
  for mention in all.filter(each => @is_found(each, all)) {
    number = if mention.is_covered { mention.number.seal() } else { mention.number }
    line = 1 + @chars[..mention.year.start].count(c => c == '\n')
    found.push((docket.write(number), line, @excerpt(mention)))
  }

  found
}

const numerals: List<Text> = ["24", "24", "24", "45", "45", "1", "2", "2024", "045", "123"]
const cases: List<Text> = ["1:24-cv-45", "24-cr-45", "45-24", "2:24-mj-24", "45-cr-1", "24-cv-123"]

const marks = "-|-|-|-|:|:| | |\n|.|#|,|\u{2013}|\u{a0}|é|§"
const words = "cv|CR|Civ|Civil|Crim|mj|MJ|of|No|case|Action|Sealed"
const pieces: List<Text> = "{marks}|{words}".split('|').map(piece => piece)

// Few numerals and short gaps make mentions that overlap, and that the list covers.
fn random_text(edit rng: random.Rng) -> Text {
  var text = ""
  for _ in 0..rng.below(8) {
    for _ in 0..1 + rng.below(1 + rng.below(5)) { text.add(pieces[rng.below(pieces.size)]) }
    if rng.below(8) > 0 { text.add(numerals[rng.below(numerals.size)]) }
  }

  text
}

test "finding and redacting agree with the model" (seed: Int, wants_mj: Bool) {
  var rng = random.new(seed)
  listed = cases.filter(_ => rng.below(2) == 0).map(text => docket.parse(text, window))
  list = SealedCases(listed)
  other_types: List<Text> = if wants_mj { ["mJ"] } else { [] }
  wanted: List<Text> = if wants_mj { ["CV", "CR", "MJ"] } else { ["CV", "CR"] }

  for _ in 0..200 {
    text = random_text(edit rng)
    model = Model { chars: text.char_list(), listed, wanted }
    expect (text, docket.redact(text, window, list, other_types))
      == (text, model.redacted(0, model.chars.size))

    found = docket.find(text, window, list, other_types)
    expect (text, found.map(each => (docket.write(each.number), each.line, each.excerpt)))
      == (text, model.found())
  }
}
