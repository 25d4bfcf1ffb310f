// Reads the mentions of running text from its start, and says which of them the list covers.

import ./context { Role, Wanted }
import ./grammar { value }
import ./number { DocketNumber, Natural, SealedCases }
import ./reading
import ./runs { Run }
import ./text_rules
import ./years { PivotWindow }

// A text, and what it's read with. A mention goes by the index of its sequence's run.
pub data Scan { runs: List<Run>, window: PivotWindow, cases: read SealedCases, wanted: Wanted }

pub fn Scan.new(text: Str, window: PivotWindow, cases: SealedCases, other_types: [Text]) -> Scan {
  claim result.runs == runs.split(text)
  claim result.window == window and identical(result.cases, cases)

  Scan { runs: runs.split(text), window, cases, wanted: Wanted(other_types) }
}

// `at` is the run of its sequence, and `start` is that of its office, or else of its year. The
// number is never sealed, since it's the role of that sequence which says whether it's covered.
pub data Mention { number: DocketNumber, has_label: Bool, start: Size, at: Size }

// Returns none unless this run and the one before it would be read as a year and a sequence.
fn Scan.bare_number_at(self, at: Int) -> DocketNumber? {
  if at <= 0 or at >= @runs.size - 1 { return none }

  capitals = reading.plain_capitals("{@runs[at - 1].digits}{@runs[at].gap}{@runs[at].digits}")
  reading.read_number(capitals, @window) catch _ { return none }
}

// Takes the roles of the first runs, and returns the mention that ends at the next. It's the bare
// number there, with what the text beside it adds.
pub fn Scan.read_mention(self, roles: [Role]) -> Mention? {
  claim if result is some(mention) {
    mention.at == roles.size
      and 0 < mention.at < @runs.size - 1
      and not mention.number.is_sealed
      and mention.number.judges.is_empty()
  }

  claim if result is some(mention) {
    if mention.number.office is some(office) {
      mention.start == mention.at - 2
        and roles[mention.start] != :covered_sequence
        and office == value(@runs[mention.start].digits)
    } else {
      mention.start == mention.at - 1
    }
  }

  at = roles.size
  bare = try @bare_number_at(at)
  sequence = try bare.sequence()
  office = @office_before(at - 1, roles)
  start = if office is none { at - 1 } else { at - 2 }

  // The words that introduce it stand before its year, or before an office that touches its year.
  introduced = if @runs[at - 1].gap == ":" { start } else { at - 1 }
  neighbor = roles.get(introduced - 1) else :no_sequence  // The text's first digits have none.
  introduction = context.read_introduction(neighbor, @runs[introduced].gap, @wanted)
  case_type =
    bare.case_type else introduction.case_type else context.trailing_case_type(@runs[at + 1].gap)
  Mention {
    number: number.from_parts(office, bare.year, case_type, sequence, []),
    has_label: introduction.has_label,
    start,
    at,
  }
}

// Digits that are too large for an office mustn't hide the mention, so it then has none.
fn Scan.office_before(self, year_at: Size, roles: [Role]) -> Natural? {
  proved require year_at < @runs.size

  neighbor = try roles.get(year_at - 1)
  if not context.is_office(neighbor, @runs[year_at].gap, @wanted) { return none }
  @runs[year_at - 1].digits.bytes.parse_digits(10)
}

// Adds the next run's role to those of the runs before it, and returns the mention that ends there.
// This is the one place that asks the list whether a mention is covered. It's inline for speed.
pub inline fn Scan.read_next(self, edit roles: List<Role>) -> Mention? {
  proved require roles.size < @runs.size, roles == text_rules.roles(self, roles.size)
  claim roles.size == (old roles).size + 1 and roles == text_rules.roles(self, roles.size)
  claim identical(result, text_rules.mention_at(self, roles.size - 1))

  mention = @read_mention(roles)
  roles.push(match mention {
    none => :no_sequence
    some(own) => if @cases.covers(own.number) { :covered_sequence } else { :shown_sequence }
  })

  mention
}
