// Finds the docket numbers that running text mentions, and redacts those of sealed cases.

import ./context { Introduction, Wanted }
import ./excerpts
import ./grammar { value }
import ./number { DocketNumber, Natural, SealedCases }
import ./reading
import ./runs { Run }
import ./text_rules { gives, gives_way, is_among, is_covered_at, masked }
import ./writing
import ./years { PivotWindow }

// A text, and what it's read with. A mention goes by the index of its sequence's run.
pub data Scan { runs: List<Run>, window: PivotWindow, cases: read SealedCases, wanted: Wanted }

pub fn Scan.new(text: Str, window: PivotWindow, cases: SealedCases, other_types: [Text]) -> Scan {
  claim result.runs == runs.split(text)
  claim result.window == window and identical(result.cases, cases)

  Scan { runs: runs.split(text), window, cases, wanted: Wanted(other_types) }
}

pub data Mention { number: DocketNumber, has_label: Bool }

// Returns none unless this run and the one before it would be read as a year and a sequence.
fn Scan.bare_number_at(self, at: Int) -> DocketNumber? {
  if at <= 0 or at >= @runs.size - 1 { return none }

  capitals = reading.plain_capitals("{@runs[at - 1].digits}{@runs[at].gap}{@runs[at].digits}")
  reading.read_number(capitals, @window) catch _ { return none }
}

// The bare number at this run, with what the text beside it adds. `follows_covered` says that the
// run before its year is a covered sequence, which is never an office.
pub fn Scan.read_mention(self, at: Size, follows_covered: Bool) -> Mention? {
  claim if result is some(mention) {
    0 < at < @runs.size - 1 and not mention.number.is_sealed and mention.number.judges.is_empty()
  }

  claim if result is some(mention) and mention.number.office is some(office) {
    at >= 2 and not follows_covered and office == value(@runs[at - 2].digits)
  }

  bare = try @bare_number_at(at)
  year = @runs[at - 1]

  // Digits that are too large for an office mustn't hide the mention, so it then has none.
  has_office = at >= 2 and not follows_covered and context.follows_office(year.gap, @wanted)
  office: Natural? = if has_office { @runs[at - 2].digits.bytes.parse_digits(10) } else { none }

  first = if office is not none and year.gap == ":" { at - 2 } else { at - 1 }
  introduction = context.read_introduction(@runs[first].gap, @wanted)
  case_type = bare.case_type
    else @type_before(first, introduction)
    else context.trailing_case_type(@runs[at + 1].gap)
  Mention {
    number: number.from_parts(office, bare.year, case_type, try bare.sequence(), []),
    has_label: introduction.has_label,
  }
}

// The type that leads up to this run, unless a hyphen joins it to an earlier mention's sequence.
fn Scan.type_before(self, at: Size, introduction: Introduction) -> Text? {
  code = try introduction.case_type
  if introduction.is_joined and @bare_number_at(at - 1) is not none { none } else { code }
}

// The flags say which of the first runs are covered sequences.
spec fn Scan.are_covered(self, flags: [Bool], count: Int) -> Bool {
  flags.size == @runs.size
    and every at, flag in flags { flag == (at < count and is_covered_at(self, at)) }
}

pub fn Scan.redact(self) -> Text {
  claim text_rules.is_redaction(self, result)

  var redacted = "", is_covered = List.filled(@runs.size, false)
  for at, run in @runs {
    invariant redacted == masked(self, at) and @are_covered(is_covered, at)

    is_covered[at] = @read_mention(at, at >= 2 and is_covered[at - 2]) is some(mention)
      and @cases.covers(mention.number)
    redacted.add(run.gap)
    redacted.add(if is_covered[at] { writing.mask } else { run.digits })
  }

  redacted
}

// A number that a text mentions, the line that its year is on, counting from 1, and the mention in
// its surroundings, as the redacted text has them.
pub data Found { number: DocketNumber, line: Int, excerpt: Text }

pub fn Scan.find(self) -> List<Found> {
  claim text_rules.is_finding(self, result)

  (all, is_covered) = @candidates()
  redacted = @redacted(is_covered)
  is_found = choose(all)
  var found = List<Found>()
  for index, candidate in all {
    if not is_found[index] { continue }
    proof @undisplaced_leaks_nothing(all, is_found, index)
    found.push(@with_excerpt(candidate, redacted))
  }

  prove every index in 0..all.size {
    if not is_found[index] {
      gives_way(self, all[index].at, found)
        and (if is_covered_at(self, all[index].at) { is_covered_at(self, all[index].at - 1) })
    }
  } by {
    @displaced_gives_way(all, is_found, index, found)
  }

  found
}

// A mention that's found unless another displaces it. It's sealed if it's covered.
data Candidate { number: DocketNumber, line: Int, at: Size, has_blank: Bool }

// They're mentions among the first runs, in order, and none that's sought is missing.
spec fn Scan.are_candidates(self, all: [Candidate], count: Int) -> Bool {
  (every each in all { each.at < count and gives(self, each.at, each.number) })
    and (every each in all { each.has_blank == text_rules.has_blank_at(self, each.at) })
    and (every later in 0..all.size {
      every earlier in 0..later { all[earlier].at < all[later].at }
    })
    and (every at in 0..count {
      if text_rules.is_sought_at(self, at) {
        any each in all { each.at == at }
      }
    })
}

// Also says which runs are covered, so that cutting excerpts needn't read each mention again.
fn Scan.candidates(self) -> (List<Candidate>, List<Bool>) {
  claim @are_candidates(result.0, @runs.size) and @are_covered(result.1, @runs.size)

  var all = List<Candidate>(), is_covered = List.filled(@runs.size, false)
  for at, run in @runs {
    invariant @are_candidates(all, at) and @are_covered(is_covered, at)

    mention = @read_mention(at, at >= 2 and is_covered[at - 2]) else continue
    marked = @cases.mark(mention.number)
    is_covered[at] = marked.is_sealed
    is_wanted = marked.case_type is some(code) and @wanted.has(code)
    if marked.is_sealed or is_wanted or mention.has_label {
      has_blank = run.gap.chars.any(c => c.is_space())
      all.push(Candidate { number: marked, line: @runs[at - 1].line, at, has_blank })
    }
  }

  (all, is_covered)
}

// The redacted text, and where each run's digits or stars are in it. Excerpts are cut from this.
// Masking one after it was cut would let a covered sequence's length decide where it stops.
data Redacted { text: Text, spans: List<Span> }
data Span { start: Size, end: Size }

// They're the redacted text of the first runs, and those runs' places in it.
spec fn Scan.is_redacted(self, text: Str, spans: [Span], count: Int) -> Bool {
  opaque

  text == masked(self, count)
    and spans.size == count
    and (every at, span in spans {
      span.start == text_rules.masked_start(self, at) and span.end == masked(self, at + 1).size
    })
    and (every span in spans {
      span.start <= span.end and text.is_boundary(span.start) and text.is_boundary(span.end)
    })
    and (every later in 0..count {
      every earlier in 0..later { spans[earlier].end <= spans[later].start }
    })
}

fn Scan.redacted(self, is_covered: [Bool]) -> Redacted {
  proved require @are_covered(is_covered, @runs.size)
  claim @is_redacted(result.text, result.spans, @runs.size)

  var text = "", spans = List<Span>()
  for at, run in @runs {
    text.add(run.gap)
    start = text.size
    text.add(if is_covered[at] { writing.mask } else { run.digits })
    spans.push(Span { start, end: text.size })
  }

  Redacted { text, spans }
}

fn Scan.with_excerpt(self, candidate: Candidate, redacted: Redacted) -> Found {
  proved require @is_redacted(redacted.text, redacted.spans, @runs.size),
    gives(self, candidate.at, candidate.number)
  claim identical(result.number, candidate.number) and excerpts.is_one_line(result.excerpt)
  claim text_rules.has_excerpt(self, candidate.at, result)

  first = candidate.at - if candidate.number.office is none { 1 } else { 2 }
  start = redacted.spans[first].start
  end = redacted.spans[candidate.at].end
  text = redacted.text
  excerpt = excerpts.cut(text[..start], text[start..end], text[end..])
  Found { number: candidate.number, line: candidate.line, excerpt }
}

// Says which candidates are found. They're settled from the best to the worst, since whether one is
// found decides whether it displaces a worse one.
fn choose(all: [Candidate]) -> List<Bool> {
  claim result.size == all.size
  claim every index in 0..all.size { result[index] != is_displaced(all, result, index) }

  var is_found = List.filled(all.size, false)
  for rank in 0..3 {
    for index, own in all {
      invariant are_settled(all, is_found, rank, index)

      if own.rank() == rank { is_found[index] = not is_displaced(all, is_found, index) }
    }
  }

  is_found
}

// Each candidate of a better rank, and each of this rank among the first ones, is found unless it's
// displaced. No other is found yet.
spec fn are_settled(all: [Candidate], is_found: [Bool], rank: Int, count: Int) -> Bool {
  is_found.size == all.size and every index, own in all {
    is_found[index]
      == ((own.rank() < rank or (own.rank() == rank and index < count))
        and not is_displaced(all, is_found, index))
  }
}

// Only the nearest on each side can share digits with it, since no mention has a colon between its
// year and its sequence.
fn is_displaced(all: [Candidate], is_found: [Bool], index: Size) -> Bool {
  proved require index < all.size, is_found.size == all.size

  own = all[index]
  loses_to_earlier = all.get(index - 1) is some(earlier)
    and (is_found[index - 1] or earlier.number.is_sealed)
    and shares_digits(earlier, own)
    and earlier.rank() <= own.rank()
  loses_to_later = all.get(index + 1) is some(later)
    and (is_found[index + 1] or later.number.is_sealed)
    and shares_digits(own, later)
    and later.rank() < own.rank()
  loses_to_earlier or loses_to_later
}

// Says whether the earlier one's sequence is the later one's year or office.
fn shares_digits(earlier: Candidate, later: Candidate) -> Bool {
  later.at - earlier.at == 1 or (later.at - earlier.at == 2 and later.number.office is not none)
}

// The lower is better, and the earlier wins a tie. Covered ones all tie, blank or not, since the
// later would show the earlier one's sequence as its year.
fn Candidate.rank(self) -> Int {
  if @number.is_sealed { 0 } else if @has_blank { 2 } else { 1 }
}

proof fn Scan.undisplaced_leaks_nothing(self, all: [Candidate], is_found: [Bool], index: Size) {
  require @are_candidates(all, @runs.size), index < all.size, is_found.size == all.size
  require not is_displaced(all, is_found, index)
  claim not text_rules.would_leak(self, all[index].at)

  // An office is never a covered sequence. If the year is one, its mention is the candidate just
  // before this, and would displace it.
  at = all[index].at
  prove if is_covered_at(self, at - 1) { index > 0 and all[index - 1].at == at - 1 }
}

proof fn Scan.displaced_gives_way(
  self,
  all: [Candidate],
  is_found: [Bool],
  index: Size,
  found: [Found],
) {
  require @are_candidates(all, @runs.size), index < all.size, is_found.size == all.size
  require every other in 0..all.size {
    if is_found[other] { is_among(self, all[other].at, found) }
  }

  spec at = all[index].at
  claim if is_displaced(all, is_found, index) { gives_way(self, at, found) }
  claim if is_displaced(all, is_found, index) and is_covered_at(self, at) {
    is_covered_at(self, at - 1)
  }
}
