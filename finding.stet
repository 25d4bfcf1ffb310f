// Gives the numbers that running text mentions, each with its line and an excerpt.

import ./choosing { Survey }
import ./excerpts
import ./mentions { Mention, Scan }
import ./number { DocketNumber }
import ./redacting { Span }
import ./text_rules { gives_way, is_covered_at }

// A number that a text mentions, the line that its year is on, counting from 1, and the mention in
// its surroundings, as the redacted text has them.
pub data Found { number: DocketNumber, line: Int, excerpt: Text }

pub fn find(scan: Scan) -> List<Found> {
  claim text_rules.is_finding(scan, result)

  survey = Survey(scan)
  redacted = redacting.masked_text(scan, survey.roles)
  spans = redacting.spans_of(scan, survey.roles)
  is_found = survey.choose()
  proof text_rules.roles_say_what_is_covered(scan, scan.runs.size)
  var found = List<Found>()
  for index, candidate in survey.candidates {
    invariant text_rules.are_safe_mentions(scan, found)
    invariant every each in found { excerpts.is_one_line(each.excerpt) }
    invariant every done in 0..index {
      if is_found[done] {
        text_rules.is_among(scan, survey.candidates[done].mention.at, found)
      }
    }

    if not is_found[index] { continue }
    proof choosing.undisplaced_leaks_nothing(scan, survey, is_found, index)
    mention = candidate.mention
    found.push(Found {
      number: if survey.is_covered(mention) { mention.number.seal() } else { mention.number },
      line: scan.runs[mention.at - 1].line,
      excerpt: excerpt(scan, mention, redacted, spans),
    })

    prove text_rules.gives(scan, mention.at, found[found.size - 1].number)
  }

  prove every index, each in survey.candidates {
    if not is_found[index] {
      gives_way(scan, each.mention.at, found)
        and (if is_covered_at(scan, each.mention.at) { is_covered_at(scan, each.mention.at - 1) })
    }
  } by {
    choosing.displaced_gives_way(scan, survey, is_found, index, found)
  }

  found
}

// Excerpts are cut from the redacted text. Masking one after it was cut would let a covered
// sequence's length decide where it stops.
fn excerpt(scan: Scan, mention: Mention, redacted: Str, spans: [Span]) -> Text {
  proved require redacting.is_masked(scan, redacted, scan.runs.size),
    redacting.are_spans(scan, spans, scan.runs.size)
  proved require identical(text_rules.mention_at(scan, mention.at), mention)
  claim text_rules.is_excerpt(scan, mention.at, result) and excerpts.is_one_line(result)

  start = spans[mention.start].start
  end = spans[mention.at].end
  excerpts.cut(redacted[..start], redacted[start..end], redacted[end..])
}
