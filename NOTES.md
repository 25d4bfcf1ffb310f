# Notes

## Rules that must always hold
1. The package never shows a sealed case's sequence, whether in a written number, in an error or from a list of sealed cases. That list covers every number that may be the same case as one on it. In running text, neither finding nor redacting shows a covered mention's sequence or its length, even as another number's year or office, or in an excerpt. The owner accepts the limits that README.md gives. Among them are a number whose sequence comes first and can pass for a year, and the hint that a covered sequence can pass for one.
2. Judge suffixes, letter case and leading zeros never make one case look like two. A word that README.md's rule reads as a case type isn't a judge.
3. Two different cases are never taken for one, within the limits on reading that README.md gives. A civil number never equals a criminal one. That covers a case type before the sequence, and one straight after it only where no type comes before it.
4. Sealing a number doesn't change what it matches, or where it sorts.
5. Sorting never loses or invents a number, and puts the numbers of one case together.
6. An unsealed number that's written in any style reads back as the same number, with all its parts.
7. A two-digit year always lands in the caller's pivot window. Every year, and so every window, lies within 1900 to 2199.
8. Redacting changes nothing but the sequences of covered mentions.
9. Finding leaves out a mention that's covered, or has a wanted type or a label, only if it shares digits with a better one that's found or covered.
10. An excerpt always fits on one line, and never has part of a character.
11. Finding and redacting never fail, and their time grows with the size of the text plus that of the list, even on one long chain of numbers.

## Other rules
These are about a single number:
- Two different case types before the sequence are refused.
- Civ and Civil mean CV, and Crim and Criminal mean CR. No other codes are merged.
- Only letters, blanks and the marks `- . , / ( )` may follow the sequence, so `24-123 [cv]` is refused.
- A hyphen or a case type has to stand between the year and the sequence, so `12.50`, `24 123` and `24 No. 123` are refused.
- An office is digits, and office 0 isn't the same as none. An office or a sequence may be anything from 0 to 2^63 - 1.
- A four-digit year needn't be in the window. Years aren't padded or trimmed, so `4` and `0024` are refused.
- The typeset dashes are U+2010 to U+2015, and the minus sign U+2212. So a full-width hyphen is refused, like an invisible character.

These are about running text:
- A mention's office counts among its digits, so finding gives only `1:2024-cv-00777` for `9:30 CV 1:24-cv-777`.
- The type that an office touches needn't be on the year's line. So `3:CV-` at the end of one line, and `24-123` on the next, is office 3 with no case type.
- Digits that are too large for an office aren't one, so the mention after them has none.
- Beside a mention, a type or a label has to be a whole word. An accented Latin letter or a ligature is part of its word, so `24-123-Crémieux` isn't a criminal case. Any other character that isn't an ASCII letter ends a word.
- A name among the wanted types that couldn't be a case type, such as `No` or `m.c.`, matches nothing.
- An excerpt's white space is all that Unicode calls so.
