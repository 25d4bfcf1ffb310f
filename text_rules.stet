// The rules for running text, for the claims to refer to. None of this runs. It's kept apart from
// the code that redacts and finds, so that one slip can't change both. A mention goes by the index
// of its sequence's run.

import ./context { Role }
import ./excerpts
import ./finding { Found }
import ./mentions { Mention, Scan }
import ./number { DocketNumber }

// What `redact` promises.
pub spec fn is_redaction(scan: Scan, text: [u8]) -> Bool { text == masked(scan, scan.runs.size) }

// What `find` promises.
pub spec fn is_finding(scan: Scan, found: [Found]) -> Bool {
  are_safe_mentions(scan, found)
    and has_each_covered(scan, found)
    and has_each_sought(scan, found)
    and every each in found { excerpts.is_one_line(each.excerpt) }
}

// Each has the number and the excerpt of a mention that shows no covered sequence.
pub spec fn are_safe_mentions(scan: Scan, found: [Found]) -> Bool {
  every each in found {
    any at in 0..scan.runs.size {
      gives(scan, at, each.number)
        and not would_leak(scan, at)
        and is_excerpt(scan, at, each.excerpt)
    }
  }
}

// A covered mention is found, unless its year is a covered sequence.
pub spec fn has_each_covered(scan: Scan, found: [Found]) -> Bool {
  every at in 0..scan.runs.size {
    if is_covered_at(scan, at) and not is_covered_at(scan, at - 1) { is_among(scan, at, found) }
  }
}

// A mention that's sought is found, unless it gives way to a better one.
pub spec fn has_each_sought(scan: Scan, found: [Found]) -> Bool {
  every at in 0..scan.runs.size {
    if is_sought_at(scan, at) { is_among(scan, at, found) or gives_way(scan, at, found) }
  }
}

// The roles of the first runs. Each depends on those before it, so a text is read from its start.
pub spec fn roles(scan: Scan, count: Int) -> [Role] {
  decreases count
  claim result.size == if 0 <= count <= scan.runs.size { count } else { 0 }

  if count <= 0 or count > scan.runs.size { return [] }
  earlier = roles(scan, count - 1)
  mention = scan.read_mention(earlier) else return earlier + [:no_sequence]
  earlier + [if scan.cases.covers(mention.number) { :covered_sequence } else { :shown_sequence }]
}

// The mention whose sequence is this run, if there is one.
pub spec fn mention_at(scan: Scan, at: Int) -> Mention? { scan.read_mention(roles(scan, at)) }

// This run is the sequence of a mention that the list covers.
pub spec fn is_covered_at(scan: Scan, at: Int) -> Bool {
  mention_at(scan, at) is some(mention) and scan.cases.covers(mention.number)
}

// The roles say which runs are covered, however far the text has been read.
pub proof fn roles_say_what_is_covered(scan: Scan, count: Int) {
  require 0 <= count <= scan.runs.size
  decreases count
  claim every at in 0..count {
    (roles(scan, count)[at] == :covered_sequence) == is_covered_at(scan, at)
  }

  if count > 0 { roles_say_what_is_covered(scan, count - 1) }
}

// The text of the first runs, with five stars for each covered sequence.
pub spec fn masked(scan: Scan, count: Int) -> [u8] {
  decreases count

  run = scan.runs.get(count - 1) else return []
  shown = if is_covered_at(scan, count - 1) { "*****".bytes } else { run.digits.bytes }
  masked(scan, count - 1) + run.gap.bytes + shown
}

// Where this run's digits or stars start in the redacted text.
pub spec fn masked_start(scan: Scan, at: Int) -> Int {
  run = scan.runs.get(at) else return 0
  masked(scan, at).size + run.gap.size
}

// The mention at this run is covered, or has a wanted type or a label.
pub spec fn is_sought_at(scan: Scan, at: Size) -> Bool {
  mention_at(scan, at) is some(mention)
    and (is_covered_at(scan, at)
      or mention.has_label
      or (mention.number.case_type is some(code) and scan.wanted.has(code)))
}

// The number is that of the mention at this run, without judges, and is sealed just if it's
// covered.
pub spec fn gives(scan: Scan, at: Size, number: DocketNumber) -> Bool {
  mention_at(scan, at) is some(mention)
    and number == mention.number
    and number.judges.is_empty()
    and number.is_sealed == is_covered_at(scan, at)
}

// The number of the mention at this run is found.
pub spec fn is_among(scan: Scan, at: Size, found: [Found]) -> Bool {
  any each in found { gives(scan, at, each.number) }
}

// The mention at this run has a covered sequence for its year or its office.
pub spec fn would_leak(scan: Scan, at: Size) -> Bool {
  mention_at(scan, at) is some(mention)
    and (is_covered_at(scan, at - 1)
      or (mention.number.office is not none and is_covered_at(scan, at - 2)))
}

// The excerpt is cut from the redacted text, around all from the office or year to this sequence.
pub spec fn is_excerpt(scan: Scan, at: Size, excerpt: Str) -> Bool {
  opaque

  mention = mention_at(scan, at) else return false
  start = masked_start(scan, if mention.number.office is none { at - 1 } else { at - 2 })
  end = masked(scan, at + 1).size
  any text: Str {
    text == masked(scan, scan.runs.size)
      and start <= end
      and text.is_boundary(start)
      and text.is_boundary(end)
      and excerpt == excerpts.cut(text[..start], text[start..end], text[end..])
  }
}

// The later mention's year or office is the earlier one's sequence.
pub spec fn overlaps(scan: Scan, earlier: Size, later: Size) -> Bool {
  mention_at(scan, later) is some(mention)
    and (earlier == later - 1 or (earlier == later - 2 and mention.number.office is not none))
}

// The mention at this run has white space between its year and its sequence.
pub spec fn has_blank_at(scan: Scan, at: Size) -> Bool {
  scan.runs.get(at) is some(run) and run.gap.chars.any(c => c.is_space())
}

// A covered mention is better, then one with no blank, then the earlier. Of two covered ones it's
// always the earlier.
pub spec fn is_better(scan: Scan, at: Size, other: Size) -> Bool {
  if is_covered_at(scan, at) != is_covered_at(scan, other) { return is_covered_at(scan, at) }
  if is_covered_at(scan, at) or has_blank_at(scan, at) == has_blank_at(scan, other) {
    return at < other
  }

  has_blank_at(scan, other)
}

// The mention at this run shares digits with a better one that's found or covered.
pub spec fn gives_way(scan: Scan, at: Size, found: [Found]) -> Bool {
  any other in 0..scan.runs.size {
    (overlaps(scan, other, at) or overlaps(scan, at, other))
      and is_better(scan, other, at)
      and (is_covered_at(scan, other) or is_among(scan, other, found))
  }
}
