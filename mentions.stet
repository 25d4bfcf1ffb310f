// Finds the docket numbers that running text mentions, and redacts those of sealed cases.

import ./context { Role, Wanted }
import ./excerpts
import ./grammar { value }
import ./number { DocketNumber, Natural, SealedCases }
import ./reading
import ./runs { Run }
import ./text_rules { gives_way, is_among, is_covered_at, masked }
import ./writing
import ./years { PivotWindow }

// A text, and what it's read with. A mention goes by the index of its sequence's run.
pub data Scan { runs: List<Run>, window: PivotWindow, cases: read SealedCases, wanted: Wanted }

pub fn Scan.new(text: Str, window: PivotWindow, cases: SealedCases, other_types: [Text]) -> Scan {
  claim result.runs == runs.split(text)
  claim result.window == window and identical(result.cases, cases)

  Scan { runs: runs.split(text), window, cases, wanted: Wanted(other_types) }
}

// `at` is the run of its sequence, and `start` is that of its office, or else of its year. The
// number is never sealed, since it's the role of that sequence which says whether it's covered.
pub data Mention { number: DocketNumber, has_label: Bool, start: Size, at: Size }

// Returns none unless this run and the one before it would be read as a year and a sequence.
fn Scan.bare_number_at(self, at: Int) -> DocketNumber? {
  if at <= 0 or at >= @runs.size - 1 { return none }

  capitals = reading.plain_capitals("{@runs[at - 1].digits}{@runs[at].gap}{@runs[at].digits}")
  reading.read_number(capitals, @window) catch _ { return none }
}

// The bare number at a run, with what the text beside it adds. That depends on its neighbors, so
// the run is the first whose role isn't among those given.
pub fn Scan.read_mention(self, roles: [Role]) -> Mention? {
  claim if result is some(mention) {
    mention.at == roles.size
      and 0 < mention.at < @runs.size - 1
      and not mention.number.is_sealed
      and mention.number.judges.is_empty()
  }

  claim if result is some(mention) {
    if mention.number.office is some(office) {
      mention.start == mention.at - 2
        and roles[mention.start] != :covered_sequence
        and office == value(@runs[mention.start].digits)
    } else {
      mention.start == mention.at - 1
    }
  }

  at = roles.size
  bare = try @bare_number_at(at)
  sequence = try bare.sequence()
  office = @office_before(at - 1, roles)
  start = if office is none { at - 1 } else { at - 2 }

  // The words that introduce it stand before its year, or before an office that touches its year.
  introduced = if @runs[at - 1].gap == ":" { start } else { at - 1 }
  neighbor = roles.get(introduced - 1) else :no_sequence  // The text's first digits have none.
  introduction = context.read_introduction(neighbor, @runs[introduced].gap, @wanted)
  case_type =
    bare.case_type else introduction.case_type else context.trailing_case_type(@runs[at + 1].gap)
  Mention {
    number: number.from_parts(office, bare.year, case_type, sequence, []),
    has_label: introduction.has_label,
    start,
    at,
  }
}

// Digits that are too large for an office mustn't hide the mention, so it then has none.
fn Scan.office_before(self, year_at: Size, roles: [Role]) -> Natural? {
  proved require year_at < @runs.size

  neighbor = try roles.get(year_at - 1)
  if not context.is_office(neighbor, @runs[year_at].gap, @wanted) { return none }
  @runs[year_at - 1].digits.bytes.parse_digits(10)
}

// Adds the next run's role to those of the runs before it, and returns the mention that ends there.
// This is the one place that asks the list whether a mention is covered.
pub fn Scan.read_next(self, edit roles: List<Role>) -> Mention? {
  proved require roles.size < @runs.size, roles == text_rules.roles(self, roles.size)
  claim roles.size == (old roles).size + 1 and roles == text_rules.roles(self, roles.size)
  claim identical(result, text_rules.mention_at(self, roles.size - 1))

  mention = @read_mention(roles)
  roles.push(match mention {
    none => :no_sequence
    some(own) => if @cases.covers(own.number) { :covered_sequence } else { :shown_sequence }
  })

  mention
}

pub fn Scan.redact(self) -> Text {
  claim text_rules.is_redaction(self, result)

  var roles = List<Role>()
  for at in 0..@runs.size {
    invariant roles == text_rules.roles(self, at)

    _ = @read_next(edit roles)
  }

  @masked_text(roles)
}

// It's the redacted text of the first runs, and may be cut on either side of their digits or stars.
spec fn Scan.is_masked(self, text: Str, count: Int) -> Bool {
  text == masked(self, count) and every at in 0..count {
    text.is_boundary(text_rules.masked_start(self, at))
      and text.is_boundary(masked(self, at + 1).size)
  }
}

fn Scan.masked_text(self, roles: [Role]) -> Text {
  proved require roles == text_rules.roles(self, @runs.size)
  claim @is_masked(result, @runs.size)

  var text = ""
  for at, run in @runs {
    invariant @is_masked(text, at)

    text.add(run.gap)
    text.add(shown_digits(run, roles[at]))
  }

  text
}

fn shown_digits(run: Run, role: Role) -> Str {
  if role == :covered_sequence { writing.mask } else { run.digits }
}

// A number that a text mentions, the line that its year is on, counting from 1, and the mention in
// its surroundings, as the redacted text has them.
pub data Found { number: DocketNumber, line: Int, excerpt: Text }

pub fn Scan.find(self) -> List<Found> {
  claim text_rules.is_finding(self, result)

  survey = @survey()
  redacted = @masked_text(survey.roles)
  spans = @spans(survey.roles)
  is_found = survey.choose()
  var found = List<Found>()
  for index, Candidate { mention, .. } in survey.candidates {
    if not is_found[index] { continue }
    proof @undisplaced_leaks_nothing(survey, is_found, index)
    found.push(Found {
      number: if survey.is_covered(mention) { mention.number.seal() } else { mention.number },
      line: @runs[mention.at - 1].line,
      excerpt: @excerpt(mention, redacted, spans),
    })
  }

  prove every index, each in survey.candidates {
    if not is_found[index] {
      gives_way(self, each.mention.at, found)
        and (if is_covered_at(self, each.mention.at) { is_covered_at(self, each.mention.at - 1) })
    }
  } by {
    @displaced_gives_way(survey, is_found, index, found)
  }

  found
}

// A mention that's found unless another displaces it.
data Candidate { mention: Mention, has_blank: Bool }

// A text's candidates, and the role of each of its runs.
data Survey { candidates: List<Candidate>, roles: List<Role> }

fn Survey.is_covered(self, mention: Mention) -> Bool { @roles.get(mention.at) == :covered_sequence }

// It's of the first runs. The candidates are mentions, in order, and none that's sought is missing.
spec fn Scan.is_survey(self, survey: Survey, count: Int) -> Bool {
  all = survey.candidates
  survey.roles == text_rules.roles(self, count)
    and (every each in all {
      each.mention.at < count
        and identical(text_rules.mention_at(self, each.mention.at), each.mention)
        and each.has_blank == text_rules.has_blank_at(self, each.mention.at)
    })
    and (every later in 0..all.size {
      every earlier in 0..later { all[earlier].mention.at < all[later].mention.at }
    })
    and (every at in 0..count {
      if text_rules.is_sought_at(self, at) {
        any each in all { each.mention.at == at }
      }
    })
}

fn Scan.survey(self) -> Survey {
  claim @is_survey(result, @runs.size)

  var survey = Survey { candidates: [], roles: [] }
  for at, run in @runs {
    invariant @is_survey(survey, at)

    mention = @read_next(edit survey.roles) else continue
    is_wanted = mention.number.case_type is some(code) and @wanted.has(code)
    if survey.is_covered(mention) or is_wanted or mention.has_label {
      has_blank = run.gap.chars.any(c => c.is_space())
      survey.candidates.push(Candidate { mention, has_blank })
    }
  }

  survey
}

// Where a run's digits or stars are in the redacted text.
data Span { start: Size, end: Size }

spec fn Scan.are_spans(self, spans: [Span], count: Int) -> Bool {
  spans.size == count and every at, span in spans {
    span.start == text_rules.masked_start(self, at) and span.end == masked(self, at + 1).size
  }
}

// Only excerpts need these, so redacting doesn't spend time on them.
fn Scan.spans(self, roles: [Role]) -> List<Span> {
  proved require roles == text_rules.roles(self, @runs.size)
  proved require every at in 0..@runs.size { masked(self, at + 1).size <= 1 << 56 }
  claim @are_spans(result, @runs.size)

  var spans = List<Span>(), end = 0
  for at, run in @runs {
    invariant @are_spans(spans, at) and end == masked(self, at).size

    start = end + run.gap.size
    end = start + shown_digits(run, roles[at]).size
    spans.push(Span { start, end })
  }

  spans
}

// Excerpts are cut from the redacted text. Masking one after it was cut would let a covered
// sequence's length decide where it stops.
fn Scan.excerpt(self, mention: Mention, redacted: Str, spans: [Span]) -> Text {
  proved require @is_masked(redacted, @runs.size), @are_spans(spans, @runs.size)
  proved require identical(text_rules.mention_at(self, mention.at), mention)
  claim text_rules.is_excerpt(self, mention.at, result) and excerpts.is_one_line(result)

  start = spans[mention.start].start
  end = spans[mention.at].end
  excerpts.cut(redacted[..start], redacted[start..end], redacted[end..])
}

// From the best to the worst. The earlier mention wins a tie. Covered ones all tie, blank or not,
// since the later would show the earlier one's sequence as its year.
type Rank = covered | without_blank | with_blank

fn Survey.rank(self, candidate: Candidate) -> Rank {
  if @is_covered(candidate.mention) { return :covered }
  if candidate.has_blank { :with_blank } else { :without_blank }
}

// Says which candidates are found. They're settled from the best to the worst, since whether one is
// found decides whether it displaces a worse one.
fn Survey.choose(self) -> List<Bool> {
  claim result.size == @candidates.size
  claim every index in 0..result.size { result[index] != @is_displaced(result, index) }

  var is_found = List.filled(@candidates.size, false)
  for rank in Rank.all {
    for index, own in @candidates {
      invariant @are_settled(is_found, Int(rank), index)

      if @rank(own) == rank { is_found[index] = not @is_displaced(is_found, index) }
    }
  }

  is_found
}

// Each candidate of a better rank, and each of this rank among the first ones, is found unless it's
// displaced. No other is found yet.
spec fn Survey.are_settled(self, is_found: [Bool], rank: Int, count: Int) -> Bool {
  is_found.size == @candidates.size and every index, own in @candidates {
    is_found[index]
      == ((Int(@rank(own)) < rank or (Int(@rank(own)) == rank and index < count))
        and not @is_displaced(is_found, index))
  }
}

// Only the nearest on each side can share digits with it, since no mention has a colon between its
// year and its sequence.
fn Survey.is_displaced(self, is_found: [Bool], index: Size) -> Bool {
  proved require index < @candidates.size, is_found.size == @candidates.size

  own = @candidates[index]
  loses_to_earlier = @candidates.get(index - 1) is some(earlier)
    and shares_digits(earlier.mention, own.mention)
    and (is_found[index - 1] or @is_covered(earlier.mention))
    and Int(@rank(earlier)) <= Int(@rank(own))
  loses_to_later = @candidates.get(index + 1) is some(later)
    and shares_digits(own.mention, later.mention)
    and (is_found[index + 1] or @is_covered(later.mention))
    and Int(@rank(later)) < Int(@rank(own))
  loses_to_earlier or loses_to_later
}

fn shares_digits(earlier: Mention, later: Mention) -> Bool { later.start <= earlier.at }

proof fn Scan.undisplaced_leaks_nothing(self, survey: Survey, is_found: [Bool], index: Size) {
  spec all = survey.candidates

  require @is_survey(survey, @runs.size), index < all.size, is_found.size == all.size
  require not survey.is_displaced(is_found, index)

  claim not text_rules.would_leak(self, all[index].mention.at)

  // An office is never a covered sequence. If the year is one, its mention is the candidate just
  // before this, and would displace it.
  at = all[index].mention.at
  prove if is_covered_at(self, at - 1) { index > 0 and all[index - 1].mention.at == at - 1 }
}

proof fn Scan.displaced_gives_way(
  self,
  survey: Survey,
  is_found: [Bool],
  index: Size,
  found: [Found],
) {
  spec all = survey.candidates

  require @is_survey(survey, @runs.size), index < all.size, is_found.size == all.size
  require every other in 0..all.size {
    if is_found[other] { is_among(self, all[other].mention.at, found) }
  }

  spec at = all[index].mention.at
  claim if survey.is_displaced(is_found, index) { gives_way(self, at, found) }
  claim if survey.is_displaced(is_found, index) and is_covered_at(self, at) {
    is_covered_at(self, at - 1)
  }
}
