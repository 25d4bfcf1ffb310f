// Finds the docket numbers that running text mentions, and redacts those of sealed cases.

import ./context { Role, Wanted }
import ./excerpts
import ./grammar { value }
import ./number { DocketNumber, Natural, SealedCases }
import ./reading
import ./runs { Run }
import ./text_rules { gives, gives_way, is_among, is_covered_at, masked }
import ./writing
import ./years { PivotWindow }

// A text, and what it's read with. A mention goes by the index of its sequence's run.
pub data Scan { runs: List<Run>, window: PivotWindow, cases: read SealedCases, wanted: Wanted }

pub fn Scan.new(text: Str, window: PivotWindow, cases: SealedCases, other_types: [Text]) -> Scan {
  claim result.runs == runs.split(text)
  claim result.window == window and identical(result.cases, cases)

  Scan { runs: runs.split(text), window, cases, wanted: Wanted(other_types) }
}

pub data Mention { number: DocketNumber, has_label: Bool }

// Returns none unless this run and the one before it would be read as a year and a sequence.
fn Scan.bare_number_at(self, at: Int) -> DocketNumber? {
  if at <= 0 or at >= @runs.size - 1 { return none }

  capitals = reading.plain_capitals("{@runs[at - 1].digits}{@runs[at].gap}{@runs[at].digits}")
  reading.read_number(capitals, @window) catch _ { return none }
}

// The bare number at a run, with what the text beside it adds. That depends on its neighbors, so
// the run is the first whose role isn't among those given.
pub fn Scan.read_mention(self, roles: [Role]) -> Mention? {
  spec at = roles.size

  claim if result is some(mention) {
    0 < at < @runs.size - 1 and not mention.number.is_sealed and mention.number.judges.is_empty()
  }

  claim if result is some(mention) and mention.number.office is some(office) {
    at >= 2 and roles[at - 2] != :covered_sequence and office == value(@runs[at - 2].digits)
  }

  bare = try @bare_number_at(roles.size)
  year_at = roles.size - 1
  office = @office_before(year_at, roles)

  // An office that touches the year comes after the words that introduce the mention.
  opening = if office is not none and @runs[year_at].gap == ":" { year_at - 1 } else { year_at }
  neighbor = roles.get(opening - 1) else :no_sequence  // The text's first digits have none.
  introduction = context.read_introduction(neighbor, @runs[opening].gap, @wanted)
  case_type = bare.case_type
    else introduction.case_type
    else context.trailing_case_type(@runs[year_at + 2].gap)
  Mention {
    number: number.from_parts(office, bare.year, case_type, try bare.sequence(), []),
    has_label: introduction.has_label,
  }
}

// Digits that are too large for an office mustn't hide the mention, so it then has none.
fn Scan.office_before(self, year_at: Size, roles: [Role]) -> Natural? {
  proved require year_at < @runs.size

  neighbor = try roles.get(year_at - 1)
  if not context.is_office(neighbor, @runs[year_at].gap, @wanted) { return none }
  @runs[year_at - 1].digits.bytes.parse_digits(10)
}

// Adds the next run's role to those of the runs before it, and returns the mention that ends there.
// This is the one place that asks the list whether a mention is covered.
pub fn Scan.read_next(self, edit roles: List<Role>) -> Mention? {
  proved require roles.size < @runs.size, roles == text_rules.roles(self, roles.size)
  claim roles.size == (old roles).size + 1 and roles == text_rules.roles(self, roles.size)
  claim identical(result, text_rules.mention_at(self, roles.size - 1))

  mention = @read_mention(roles)
  roles.push(match mention {
    none => :no_sequence
    some(own) => if @cases.covers(own.number) { :covered_sequence } else { :shown_sequence }
  })

  mention
}

pub fn Scan.redact(self) -> Text {
  claim text_rules.is_redaction(self, result)

  var roles = List<Role>()
  for at in 0..@runs.size {
    invariant roles == text_rules.roles(self, at)

    _ = @read_next(edit roles)
  }

  @masked_text(roles)
}

// It's the redacted text of the first runs, and may be cut on either side of their digits or stars.
spec fn Scan.is_masked(self, text: Str, count: Int) -> Bool {
  text == masked(self, count) and every at in 0..count {
    text.is_boundary(text_rules.masked_start(self, at))
      and text.is_boundary(masked(self, at + 1).size)
  }
}

fn Scan.masked_text(self, roles: [Role]) -> Text {
  proved require roles == text_rules.roles(self, @runs.size)
  claim @is_masked(result, @runs.size)

  var text = ""
  for at, run in @runs {
    invariant @is_masked(text, at)

    text.add(run.gap)
    text.add(shown_digits(run, roles[at]))
  }

  text
}

fn shown_digits(run: Run, role: Role) -> Str {
  if role == :covered_sequence { writing.mask } else { run.digits }
}

// A number that a text mentions, the line that its year is on, counting from 1, and the mention in
// its surroundings, as the redacted text has them.
pub data Found { number: DocketNumber, line: Int, excerpt: Text }

pub fn Scan.find(self) -> List<Found> {
  claim text_rules.is_finding(self, result)

  survey = @survey()
  all = survey.candidates
  redacted = @masked_text(survey.roles)
  spans = @spans(survey.roles)
  is_found = choose(all)
  var found = List<Found>()
  for index, candidate in all {
    if not is_found[index] { continue }
    proof @undisplaced_leaks_nothing(all, is_found, index)
    found.push(@with_excerpt(candidate, redacted, spans))
  }

  prove every index in 0..all.size {
    if not is_found[index] {
      gives_way(self, all[index].at, found)
        and (if is_covered_at(self, all[index].at) { is_covered_at(self, all[index].at - 1) })
    }
  } by {
    @displaced_gives_way(all, is_found, index, found)
  }

  found
}

// A mention that's found unless another displaces it. It's sealed if it's covered.
data Candidate { number: DocketNumber, line: Int, at: Size, has_blank: Bool }

// They're mentions among the first runs, in order, and none that's sought is missing.
spec fn Scan.are_candidates(self, all: [Candidate], count: Int) -> Bool {
  (every each in all { each.at < count and gives(self, each.at, each.number) })
    and (every each in all { each.has_blank == text_rules.has_blank_at(self, each.at) })
    and (every later in 0..all.size {
      every earlier in 0..later { all[earlier].at < all[later].at }
    })
    and (every at in 0..count {
      if text_rules.is_sought_at(self, at) {
        any each in all { each.at == at }
      }
    })
}

// A text's candidates, and the role of each of its runs.
data Survey { candidates: List<Candidate>, roles: List<Role> }

fn Scan.survey(self) -> Survey {
  claim @are_candidates(result.candidates, @runs.size)
  claim result.roles == text_rules.roles(self, @runs.size)

  var candidates = List<Candidate>(), roles = List<Role>()
  for at, run in @runs {
    invariant @are_candidates(candidates, at) and roles == text_rules.roles(self, at)

    mention = @read_next(edit roles) else continue
    is_covered = roles[at] == :covered_sequence
    is_wanted = mention.number.case_type is some(code) and @wanted.has(code)
    if is_covered or is_wanted or mention.has_label {
      number = if is_covered { mention.number.seal() } else { mention.number }
      has_blank = run.gap.chars.any(c => c.is_space())
      candidates.push(Candidate { number, line: @runs[at - 1].line, at, has_blank })
    }
  }

  Survey { candidates, roles }
}

// Where a run's digits or stars are in the redacted text.
data Span { start: Size, end: Size }

spec fn Scan.are_spans(self, spans: [Span], count: Int) -> Bool {
  spans.size == count and every at, span in spans {
    span.start == text_rules.masked_start(self, at) and span.end == masked(self, at + 1).size
  }
}

// Only excerpts need these, so redacting doesn't spend time on them.
fn Scan.spans(self, roles: [Role]) -> List<Span> {
  proved require roles == text_rules.roles(self, @runs.size)
  proved require every at in 0..@runs.size { masked(self, at + 1).size <= 1 << 56 }
  claim @are_spans(result, @runs.size)

  var spans = List<Span>(), end = 0
  for at, run in @runs {
    invariant @are_spans(spans, at) and end == masked(self, at).size

    start = end + run.gap.size
    end = start + shown_digits(run, roles[at]).size
    spans.push(Span { start, end })
  }

  spans
}

// Excerpts are cut from the redacted text. Masking one after it was cut would let a covered
// sequence's length decide where it stops.
fn Scan.with_excerpt(self, candidate: Candidate, redacted: Str, spans: [Span]) -> Found {
  proved require @is_masked(redacted, @runs.size), @are_spans(spans, @runs.size)
  proved require gives(self, candidate.at, candidate.number)
  claim identical(result.number, candidate.number) and excerpts.is_one_line(result.excerpt)
  claim text_rules.has_excerpt(self, candidate.at, result)

  first = candidate.at - if candidate.number.office is none { 1 } else { 2 }
  start = spans[first].start
  end = spans[candidate.at].end
  excerpt = excerpts.cut(redacted[..start], redacted[start..end], redacted[end..])
  Found { number: candidate.number, line: candidate.line, excerpt }
}

// Says which candidates are found. They're settled from the best to the worst, since whether one is
// found decides whether it displaces a worse one.
fn choose(all: [Candidate]) -> List<Bool> {
  claim result.size == all.size
  claim every index in 0..all.size { result[index] != is_displaced(all, result, index) }

  var is_found = List.filled(all.size, false)
  for rank in 0..3 {
    for index, own in all {
      invariant are_settled(all, is_found, rank, index)

      if own.rank() == rank { is_found[index] = not is_displaced(all, is_found, index) }
    }
  }

  is_found
}

// Each candidate of a better rank, and each of this rank among the first ones, is found unless it's
// displaced. No other is found yet.
spec fn are_settled(all: [Candidate], is_found: [Bool], rank: Int, count: Int) -> Bool {
  is_found.size == all.size and every index, own in all {
    is_found[index]
      == ((own.rank() < rank or (own.rank() == rank and index < count))
        and not is_displaced(all, is_found, index))
  }
}

// Only the nearest on each side can share digits with it, since no mention has a colon between its
// year and its sequence.
fn is_displaced(all: [Candidate], is_found: [Bool], index: Size) -> Bool {
  proved require index < all.size, is_found.size == all.size

  own = all[index]
  loses_to_earlier = all.get(index - 1) is some(earlier)
    and (is_found[index - 1] or earlier.number.is_sealed)
    and shares_digits(earlier, own)
    and earlier.rank() <= own.rank()
  loses_to_later = all.get(index + 1) is some(later)
    and (is_found[index + 1] or later.number.is_sealed)
    and shares_digits(own, later)
    and later.rank() < own.rank()
  loses_to_earlier or loses_to_later
}

// Says whether the earlier one's sequence is the later one's year or office.
fn shares_digits(earlier: Candidate, later: Candidate) -> Bool {
  later.at - earlier.at == 1 or (later.at - earlier.at == 2 and later.number.office is not none)
}

// The lower is better, and the earlier wins a tie. Covered ones all tie, blank or not, since the
// later would show the earlier one's sequence as its year.
fn Candidate.rank(self) -> Int {
  if @number.is_sealed { 0 } else if @has_blank { 2 } else { 1 }
}

proof fn Scan.undisplaced_leaks_nothing(self, all: [Candidate], is_found: [Bool], index: Size) {
  require @are_candidates(all, @runs.size), index < all.size, is_found.size == all.size
  require not is_displaced(all, is_found, index)
  claim not text_rules.would_leak(self, all[index].at)

  // An office is never a covered sequence. If the year is one, its mention is the candidate just
  // before this, and would displace it.
  at = all[index].at
  prove if is_covered_at(self, at - 1) { index > 0 and all[index - 1].at == at - 1 }
}

proof fn Scan.displaced_gives_way(
  self,
  all: [Candidate],
  is_found: [Bool],
  index: Size,
  found: [Found],
) {
  require @are_candidates(all, @runs.size), index < all.size, is_found.size == all.size
  require every other in 0..all.size {
    if is_found[other] { is_among(self, all[other].at, found) }
  }

  spec at = all[index].at
  claim if is_displaced(all, is_found, index) { gives_way(self, at, found) }
  claim if is_displaced(all, is_found, index) and is_covered_at(self, at) {
    is_covered_at(self, at - 1)
  }
}
