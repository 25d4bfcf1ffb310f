// Cuts any text into its whole runs of digits, and the gaps around them:
//
//     See No.   1       :     24      -cv-   00123   -ABC.
//     gap       digits  gap   digits  gap    digits  gap

const digits = ascii_set("0123456789")

// A run of digits, and the gap that comes before it. A text's last run has no digits, and just
// holds what follows the others.
pub data Run { gap: Str, digits: Str }

pub fn split(text: Str) -> List<Run> {
  var runs = List<Run>(), rest = text
  loop {
    decreases rest.size

    start = rest.bytes.find_in_or_end(digits)
    end = rest.bytes.skip(start, digits)
    runs.push(Run { gap: rest[..start], digits: rest[start..end] })
    if start == end { return runs }
    rest = rest[end..]
  }
}
