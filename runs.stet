// Cuts any text into its whole runs of digits, and the gaps around them:
//
//     See No.   1       :     24      -cv-   00123   -ABC.
//     gap       digits  gap   digits  gap    digits  gap

import ./grammar { is_digits }

const digits = ascii_set("0123456789")

// A run of digits, the gap that comes before it, and the line that the digits are on. A text's last
// run has no digits, and just holds what follows the others.
pub data Run { gap: Str, digits: Str, line: Int }

pub spec fn joined(runs: [Run]) -> [u8] { runs.flat_map(run => run.gap.bytes + run.digits.bytes) }

// No digit is left in a gap, and no run of them is cut in two.
pub spec fn are_whole(runs: [Run]) -> Bool {
  every at, run in runs {
    is_digits(run.digits)
      and (every c in run.gap.bytes { not ('0' <= c <= '9') })
      and (at == 0 or run.gap.size > 0 or run.digits.size == 0)
  }
}

pub fn split(text: Str) -> List<Run> {
  claim joined(result) == text and are_whole(result)
  claim result.size > 0
  claim every at, run in result { (run.digits.size == 0) == (at == result.size - 1) }

  var runs = List<Run>(), rest = text, line = 1
  loop {
    invariant joined(runs) + rest.bytes == text and are_whole(runs)
    invariant every run in runs { run.digits.size > 0 }
    invariant runs.size == 0 or rest.size == 0 or not digits.has(rest.bytes[0])
    invariant 1 <= line <= 1 + text.size - rest.size
    decreases rest.size

    start = rest.bytes.find_in_or_end(digits)
    end = rest.bytes.skip(start, digits)
    gap = rest[..start]
    line += gap.bytes.count(c => c == '\n')
    runs.push(Run { gap, digits: rest[start..end], line })
    if start == end { return runs }
    rest = rest[end..]
  }
}
