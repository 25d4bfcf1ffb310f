// Puts five stars in place of each covered sequence.

import ./context { Role }
import ./mentions { Scan }
import ./runs { Run }
import ./text_rules { masked, masked_start }
import ./writing

pub fn redact(scan: Scan) -> Text {
  claim text_rules.is_redaction(scan, result)

  var roles = List<Role>()
  roles.reserve(scan.runs.size)
  for at in 0..scan.runs.size {
    invariant roles == text_rules.roles(scan, at)

    _ = scan.read_next(edit roles)
  }

  masked_text(scan, roles)
}

// It's inline for speed.
pub inline fn masked_text(scan: Scan, roles: [Role]) -> Text {
  proved require roles == text_rules.roles(scan, scan.runs.size)
  claim is_masked(scan, result, scan.runs.size)

  var text = ""
  for at, run in scan.runs {
    invariant is_masked(scan, text, at)

    text.add(run.gap)
    text.add(shown_digits(run, roles[at]))
  }

  text
}

fn shown_digits(run: Run, role: Role) -> Str {
  if role == :covered_sequence { writing.mask } else { run.digits }
}

// Where a run's digits or stars are in the redacted text.
pub data Span { start: Size, end: Size }

// Only excerpts need these, so redacting doesn't spend time on them.
pub fn spans_of(scan: Scan, roles: [Role]) -> List<Span> {
  proved require roles == text_rules.roles(scan, scan.runs.size)
  proved require every at in 0..scan.runs.size { masked(scan, at + 1).size <= 1 << 56 }
  claim are_spans(scan, result, scan.runs.size)

  var spans = List<Span>(), end = 0
  spans.reserve(scan.runs.size)
  for at, run in scan.runs {
    invariant are_spans(scan, spans, at) and end == masked(scan, at).size

    start = end + run.gap.size
    end = start + shown_digits(run, roles[at]).size
    spans.push(Span { start, end })
  }

  spans
}

// It's the redacted text of the first runs, and may be cut on either side of their digits or stars.
pub spec fn is_masked(scan: Scan, text: Str, count: Int) -> Bool {
  text == masked(scan, count) and every at in 0..count {
    text.is_boundary(masked_start(scan, at)) and text.is_boundary(masked(scan, at + 1).size)
  }
}

pub spec fn are_spans(scan: Scan, spans: [Span], count: Int) -> Bool {
  spans.size == count and every at, span in spans {
    span.start == masked_start(scan, at) and span.end == masked(scan, at + 1).size
  }
}
