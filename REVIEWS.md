# Reviews

## 2027-01-07, at 470bd16
**No bug found.** Every answer that I saw follows README.md and NOTES.md.

### What I tried
All of it went through a caller's own project.
- About 100 texts by hand: filing headers, calendars, lookalikes, broken and typeset numbers, control characters, text that's already redacted, and the ticket's cases. Also the edges of windows, offices and sequences in each style, and `trace` of a list and of what's found.
- 150,000 random texts and lists, against a separate model of the documented rules. The redacted texts, numbers, lines and excerpts all agreed.
- 50,000 pairs of texts that differ only in their covered sequences, one digit against eleven. Each pair gave the same results.
- Lines of 200,000 mentions (under 1 s) and of 800,000 (under 5 s), lists as large, and 200,000 short texts against a list that grows from 100,000 cases (1 s).

### For the owner to decide
These follow the rules as they're written, but could hurt a user. The worst come first. The window starts in 1970, and only civil and criminal are wanted.

1. **Should a mention's own `-cv` lose to the word before it?** With `24-123-cv` on the list, `24-45-cr 24-123-cv` isn't redacted, and finding gives the sealed case in full, as `2024-cr-00123`. The first number's type is taken for the second's. A tab does the same, as in a row from a spreadsheet, but a comma doesn't.
2. **Should a text be redacted if it's the very one that was listed?** With `MJ 24-123-CR` on the list, that same text isn't, and is found as `2024-cr-00123`. `parse` takes its type from before the year, and a mention takes it from after the sequence, unless `mj` is wanted. So it is with `Misc. No. 24-123-CR` and `JKB-24-123-CR`.
3. **Should a guessed type or office be enough to publish a listed year and sequence?** With `1:24-cv-123` on the list, none of these is redacted, and each is found unsealed:
   - `The matter is not criminal. No. 24-123 is sealed.`
   - `notes.txt:17:24-cv-123 hearing`, as a search prints it.
   - `Motions, Criminal`, a lone carriage return, and `24-123 hearing`. With a line feed it's masked.
4. **Should a caller be warned of what nearly matches the list?** With `1:24-cv-123` on it, these keep their `123`: `24-cv-122, -123`, `24_cv_123.pdf`, `124cv00123.pdf`, `24 CV #123`, and `24-cv-123` with a soft hyphen or a zero-width space before the sequence, which a reader can't see. So does `1:24-cv-` at the end of a line, before a numbered line `12   123, hearing`, which is found as case 12. Excerpts now carry such sequences into a report that's meant to be passed on: `No. 24-cv-9, see 24_cv_123.pdf` and `Nos. 24-cv-122, -123 (Doe)` are examples. This is NOTES.md's second question.
5. **Should a date be masked?** Masking what a reader can guess gives the sequence away. With `24-cr-12` on the list, a December calendar's `2024-12-05 hearing in 24-cr-12` becomes `2024-*****-05 hearing in 24-cr-*****`, and the date is found as a sealed number. That goes for any sequence up to 12. README.md says that too much can be masked, but not that this can tell the sequence.
6. **Should a lookalike displace a real number that has blanks in it?** Nothing tells the caller that one was left out. The list is empty here.
   - `Filed January 5, 2024`, a blank line, and `Civil Action No. 24 Civ. 777` gives only `2024-cv-00024`.
   - `9:30 CR 24 CR 777` gives only `9:2030-cr-00024`.
   - `Civil No. 24 Civ. 45`, and `Civil No. 24 Civ. 46` on the next line, gives only the first. With 145 and 146 it gives both. If the first is sealed, that's the hint which NOTES.md accepts.
7. **Should an excerpt keep control characters?** An escape, a NUL, a right-to-left override and U+001C all stay in it. So a filing can clear the screen that shows a report, or reverse its text, and some tools end a line at U+001C.
