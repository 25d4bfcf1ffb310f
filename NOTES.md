# Notes

## Open questions about the spec
- **Should a sealed number read back?** The spec says that a written number parses back, and also that a sealed sequence is never written. Secrecy wins: a redacted form is refused when it's parsed.
- **What is "the court" that a redacted form keeps?** The office prefix is the only part of a number that names a court, so that's what is kept. The case type stays too, and the judges are left out. Numbers from two different court systems can't be told apart.
- **Is `24-cv-123` the same case as `1:24-cv-123`?** Not here, since it would then also be the same as `2:24-cv-123`, which is another case. The same goes for a missing case type.

## Rules that must always hold
1. A sealed case's sequence never shows up in anything that the package writes, errors included.
2. Sealing a number doesn't change what it matches, or where it sorts.
3. Judge suffixes, letter case and leading zeros never make one case look like two.
4. Two different cases are never taken for one.
5. An unsealed number that I write in any style reads back as the same number.
6. A two-digit year always lands in my pivot window.
7. Sorting never loses or invents a number, and puts the numbers of one case together.
