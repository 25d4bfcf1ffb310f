# Notes

## Open questions about the spec
1. **Which of two covered mentions should finding give, if they share digits?** The ticket prefers one with no blank. But with both `24-cr-45` and `45-cr-2` on the list, `24 Cr. 45-2` would then give `2045-cr-*****`, whose year is the first one's sequence. Rule 8 comes first, so today the earlier is always given. The alternative is to give neither.
2. **Should the type that an office touches have to be on the year's line?** The ticket says "on its line" of a mention's type and label, but not of its office. So today `3:CV-` at the end of one line, and `24-123` on the next, is office 3 with no case type. The alternative is no office, which more of the list would cover.
3. **Should a covered sequence be able to serve as the next mention's year?** By the ticket's rules it does. That mention is never found, but it can be masked, or displace a third, as in README.md's `24-cr-45-24-cv-7`. Someone who studies the results could then tell that the sequence can pass for a year, and so has two or four digits. The alternative is that such a pair is no mention, which could leave a covered sequence unmasked.

## Rules that must always hold
1. A sealed case's sequence never shows up in anything that the package writes, errors included. A number with its sequence first is refused, unless that part can pass for a year. In running text, this covers what's read as a covered mention.
2. Sealing a number doesn't change what it matches, or where it sorts.
3. Judge suffixes, letter case and leading zeros never make one case look like two. A word that README.md's rule reads as a case type isn't a judge.
4. Two different cases are never taken for one, within the limits on reading that README.md gives. A civil number never equals a criminal one. That covers a case type before the sequence, and one straight after it only where no type comes before it.
5. An unsealed number that I write in any style reads back as the same number, with all its parts.
6. A two-digit year always lands in my pivot window. Every year, and so every window, lies within 1900 to 2199.
7. Sorting never loses or invents a number, and puts the numbers of one case together.
8. Neither finding nor redacting ever shows a covered mention's sequence, or its length. That includes showing it as another number's year or office.
9. Redacting changes nothing but the sequences of covered mentions.
10. A list of sealed cases covers every number that may be the same case as one on it, and never gives out a sequence.
11. Finding and redacting never fail, and their time grows with the size of the text plus that of the list.

## Other rules
- A redacted form doesn't read back. `parse` refuses it.
- The court that a redacted form keeps is the office. It keeps the case type too, and leaves out the judges.
- A number without an office or a case type isn't the same case as one with it, though it may be.
- The canonical styles include the judges.
- A sealed number may be compared with any number.
- Two different case types before the sequence are refused.
- Civ and Civil mean CV, and Crim and Criminal mean CR. No other codes are merged, so `24 C 1` isn't `24-cv-1`.
- Only letters, blanks and the marks `- . , / ( )` may follow the sequence. So the defendant's number of `24-cr-123-2` is refused, and so is `24-123 [cv]`.
- A hyphen or a case type has to stand between the year and the sequence, so `12.50`, `24 123`, `24 No. 123` and `24/123` are refused.
- An office is digits, and office 0 isn't the same as none. An office or a sequence may be anything from 0 to 2^63 - 1.
- A four-digit year needn't be in the window. Years aren't padded or trimmed, so `4` and `0024` are refused.
- Typeset dashes (U+2010 to U+2015, and the minus sign U+2212) and Unicode's white space are read as plain hyphens and spaces. Any other character that isn't ASCII is refused, even an invisible one or a full-width digit or hyphen.
- A mention's office counts among its digits, so finding gives only `1:2024-cv-00777` for `9:30 CV 1:24-cv-777`.
- A mention that finding leaves out still displaces a worse one that shares its digits.
- Digits that are too large for an office aren't one, so the mention after them has none.
- Beside a mention, a type or a label has to be a whole word. An accented Latin letter or a ligature is part of its word, so `24-123-Crémieux` isn't a criminal case. Any other character that isn't an ASCII letter ends a word.
- A name among the wanted types that couldn't be a case type, such as `No` or `m.c.`, matches nothing.
