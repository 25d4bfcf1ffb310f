# Notes

## Open questions about the spec
1. **Should a word that's neither a label nor a known case type be refused?** Today any such word before the sequence is the case type, so that each court's own codes work. That can break rules 3 and 4. `Claim No. 24-1-cv` equals `Claim No. 24-1-cr`. Maryland puts the judge first, and `JKB-24-123` differs from `RDB-24-123`. A sealed `Doe 24-123` is written `2024-doe-*****`. The alternative is a list of case types, from you or from the caller.
2. **Should more case types count after the sequence?** Today only the civil and criminal ones do, as you decided, so the different cases `24-2345-MJ` and `24-2345-MC` are equal, and so are `24-1234 (ABC) (Civ.)` and `24-1234 (ABC) (Crim.)`. Each type that's added can no longer be a judge's initials there.
3. **Should letters that touch the sequence be refused?** Today they're a judge, as `4:19cv123RH` needs. So `24-cv-123A` equals `24-cv-123B`, and both the mistyped `24-cv-12O` and the hand-masked `24-cv-12XXX` are read as case 12.
4. **Should a text be refused if its last part could be the year?** Today the year comes first, as you decided. So Pennsylvania's `45 MAP 2024`, which is case 45, is written `2045-map-*****` when it's sealed, and the date `12 Jan 2024` passes for a number. Refusing those would also refuse a real `24 Civ. 2024`.
5. **Should these common forms be read?** Today they're refused: `Civ. A. No. 24-123` and `C.A. No. 24-123`, a division's letters as in `Civil Action No. H-24-123`, a defendant's number as in `24-cr-123-2`, a judge such as `O'Brien` or `Muñoz`, a number in parentheses, and one after a file's byte order mark.

## Rules that must always hold
1. A sealed case's sequence never shows up in anything that the package writes, errors included. A number with its sequence first is refused, unless that part can pass for a year.
2. Sealing a number doesn't change what it matches, or where it sorts.
3. Judge suffixes, letter case and leading zeros never make one case look like two. A word that README.md's rule reads as a case type isn't a judge.
4. Two different cases are never taken for one. A civil number never equals a criminal one, whether its case type comes before the sequence or straight after it.
5. An unsealed number that I write in any style reads back as the same number, with all its parts.
6. A two-digit year always lands in my pivot window. Every year, and so every window, lies within 1900 to 2199.
7. Sorting never loses or invents a number, and puts the numbers of one case together.

## Other rules
- A redacted form doesn't read back. `parse` refuses it.
- The court that a redacted form keeps is the office. It keeps the case type too, and leaves out the judges.
- A number without an office or a case type isn't the same case as one with it, though it may be.
- The canonical styles include the judges.
- A sealed number may be compared with any number.
- Two different case types before the sequence are refused.
- Civ and Civil mean CV, and Crim and Criminal mean CR. No other codes are merged, so `24 C 1` isn't `24-cv-1`.
- Only letters, blanks and the marks `- . , / ( )` may follow the sequence. So the defendant's number of `24-cr-123-2` is refused, and so is `24-123 [cv]`.
- A hyphen or a case type has to stand between the year and the sequence, so `12.50`, `24 123`, `24 No. 123` and `24/123` are refused.
- An office is digits, and office 0 isn't the same as none. An office or a sequence may be anything from 0 to 2^63 - 1.
- A four-digit year needn't be in the window. Years aren't padded or trimmed, so `4` and `0024` are refused.
- Typeset dashes (U+2010 to U+2015, and the minus sign U+2212) and Unicode's white space are read as plain hyphens and spaces. Any other character that isn't ASCII is refused, even an invisible one or a full-width digit or hyphen.
