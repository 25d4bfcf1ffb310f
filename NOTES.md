# Notes

## Open questions about the spec
1. **Should a word be the neighbor's when that neighbor's year is a covered sequence?** With `24-cr-45` listed, `24-cr-45-2-CR 24-7` has the mention `45-2`, so the CR is joined to its sequence, and `24-7` has no type and isn't found. After a sequence that couldn't pass for a year, it would be. Today the ticket's rule is followed, and this counts as the hint that's an accepted limit of rule 8. The alternative is to take any digits after a covered sequence and a hyphen for a mention's, just for this rule.

## Rules that must always hold
1. A sealed case's sequence never shows up in anything that the package writes, errors included. A number with its sequence first is refused, unless that part can pass for a year. In running text, this covers what's read as a covered mention.
2. Sealing a number doesn't change what it matches, or where it sorts.
3. Judge suffixes, letter case and leading zeros never make one case look like two. A word that README.md's rule reads as a case type isn't a judge.
4. Two different cases are never taken for one, within the limits on reading that README.md gives. A civil number never equals a criminal one. That covers a case type before the sequence, and one straight after it only where no type comes before it.
5. An unsealed number that I write in any style reads back as the same number, with all its parts.
6. A two-digit year always lands in my pivot window. Every year, and so every window, lies within 1900 to 2199.
7. Sorting never loses or invents a number, and puts the numbers of one case together.
8. Neither finding nor redacting ever shows a covered mention's sequence, or its length. That includes showing it as another number's year or office, or in an excerpt.
9. Redacting changes nothing but the sequences of covered mentions.
10. A list of sealed cases covers every number that may be the same case as one on it, and never gives out a sequence.
11. Finding and redacting never fail, and their time grows with the size of the text plus that of the list, even on one long chain of numbers.
12. An excerpt always fits on one line, and never has part of a character.
13. A mention that's covered, or has a wanted type or a label, is left out only if it shares digits with a better one that's found or covered.

## Other rules
- A redacted form doesn't read back. `parse` refuses it.
- The court that a redacted form keeps is the office. It keeps the case type too, and leaves out the judges.
- A number without an office or a case type isn't the same case as one with it, though it may be.
- The canonical styles include the judges.
- A sealed number may be compared with any number.
- Two different case types before the sequence are refused.
- Civ and Civil mean CV, and Crim and Criminal mean CR. No other codes are merged, so `24 C 1` isn't `24-cv-1`.
- Only letters, blanks and the marks `- . , / ( )` may follow the sequence. So the defendant's number of `24-cr-123-2` is refused, and so is `24-123 [cv]`.
- A hyphen or a case type has to stand between the year and the sequence, so `12.50`, `24 123`, `24 No. 123` and `24/123` are refused.
- An office is digits, and office 0 isn't the same as none. An office or a sequence may be anything from 0 to 2^63 - 1.
- A four-digit year needn't be in the window. Years aren't padded or trimmed, so `4` and `0024` are refused.
- Typeset dashes (U+2010 to U+2015, and the minus sign U+2212) and Unicode's white space are read as plain hyphens and spaces. Any other character that isn't ASCII is refused, even an invisible one or a full-width digit or hyphen.
- A mention's office counts among its digits, so finding gives only `1:2024-cv-00777` for `9:30 CV 1:24-cv-777`.
- Of two covered mentions that share digits, finding gives the earlier, even if only the later has no blank. So with both on the list, `24 Cr. 45-2` gives just `2024-cr-*****`.
- The type that an office touches needn't be on the year's line. So `3:CV-` at the end of one line, and `24-123` on the next, is office 3 with no case type.
- A covered sequence can serve as the next mention's year. That mention is never found. But if it's covered, it's masked and can displace a third, and a word that's joined to its own sequence is no later mention's type. The hint that this gives, that the sequence can pass for a year, is an accepted limit of rule 8.
- A word is joined to a sequence only if one hyphen is all that stands between them. So the CR of `24-45-ABC-CR 24-123` or `24-45 CR 24-123` is still the second number's type.
- Digits that are too large for an office aren't one, so the mention after them has none.
- Beside a mention, a type or a label has to be a whole word. An accented Latin letter or a ligature is part of its word, so `24-123-Crémieux` isn't a criminal case. Any other character that isn't an ASCII letter ends a word.
- A name among the wanted types that couldn't be a case type, such as `No` or `m.c.`, matches nothing.
- An excerpt is cut from the redacted text, so a covered sequence in it is five stars, and a side may stop among them.
- An excerpt's white space is all that Unicode calls so. Only a line feed stops a side, and any other character is kept as it is, even a control character.
