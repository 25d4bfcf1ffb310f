// Chooses which mentions are found: those that are sought, less any that a better one displaces.

part proofs/choosing

import ./context { Role }
import ./finding { Found }
import ./mentions { Mention, Scan }
import ./text_rules { gives_way, is_among, is_covered_at }

// A mention that's covered, or has a wanted type or a label. It's found unless it's displaced.
pub data Candidate { mention: Mention, has_blank: Bool }

// A text's candidates, and the role of each of its runs.
pub data Survey { candidates: List<Candidate>, roles: List<Role> }

pub fn Survey.new(scan: Scan) -> Survey {
  claim is_survey(scan, result, scan.runs.size)

  var survey = Survey { candidates: [], roles: [] }
  survey.roles.reserve(scan.runs.size)
  for at, run in scan.runs {
    invariant is_survey(scan, survey, at)

    mention = scan.read_next(edit survey.roles) else continue
    is_wanted = mention.number.case_type is some(code) and scan.wanted.has(code)
    if survey.is_covered(mention) or is_wanted or mention.has_label {
      has_blank = run.gap.chars.any(c => c.is_space())
      survey.candidates.push(Candidate { mention, has_blank })
    }
  }

  survey
}

pub fn Survey.is_covered(self, mention: Mention) -> Bool {
  @roles.get(mention.at) == :covered_sequence
}

// From the best to the worst. The earlier mention wins a tie. Covered ones all tie, blank or not,
// since the later would show the earlier one's sequence as its year.
type Rank = covered | without_blank | with_blank

fn Survey.rank(self, candidate: Candidate) -> Rank {
  if @is_covered(candidate.mention) { return :covered }
  if candidate.has_blank { :with_blank } else { :without_blank }
}

// Says which candidates are found. They're settled from the best to the worst, since whether one is
// found decides whether it displaces a worse one.
pub fn Survey.choose(self) -> List<Bool> {
  claim result.size == @candidates.size
  claim every index in 0..result.size { result[index] != @is_displaced(result, index) }

  var is_found = List.filled(@candidates.size, false)
  for rank in Rank.all {
    for index, own in @candidates {
      invariant @are_settled(is_found, Int(rank), index)

      if @rank(own) == rank { is_found[index] = not @is_displaced(is_found, index) }
    }
  }

  is_found
}

// Only the nearest on each side can share digits with it, since no mention has a colon between its
// year and its sequence.
fn Survey.is_displaced(self, is_found: [Bool], index: Size) -> Bool {
  proved require index < @candidates.size, is_found.size == @candidates.size

  own = @candidates[index]
  loses_to_earlier = @candidates.get(index - 1) is some(earlier)
    and shares_digits(earlier.mention, own.mention)
    and (is_found[index - 1] or @is_covered(earlier.mention))
    and Int(@rank(earlier)) <= Int(@rank(own))
  loses_to_later = @candidates.get(index + 1) is some(later)
    and shares_digits(own.mention, later.mention)
    and (is_found[index + 1] or @is_covered(later.mention))
    and Int(@rank(later)) < Int(@rank(own))
  loses_to_earlier or loses_to_later
}

fn shares_digits(earlier: Mention, later: Mention) -> Bool { later.start <= earlier.at }
