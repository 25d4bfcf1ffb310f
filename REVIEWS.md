# Reviews

## 2027-01-07, at 470bd16
**No bug found.** Every answer that I saw follows README.md and NOTES.md.

### What I tried
All of it went through a caller's own project.
- About 100 texts by hand: filing headers, calendars, lookalikes, broken and typeset numbers, control characters, text that's already redacted, and the ticket's cases. Also the edges of windows, offices and sequences in each style, and `trace` of a list and of what's found.
- 150,000 random texts and lists, against a separate model of the documented rules. The redacted texts, numbers, lines and excerpts all agreed.
- 50,000 pairs of texts that differ only in their covered sequences, one digit against eleven. Each pair gave the same results.
- Lines of 200,000 mentions (under 1 s) and of 800,000 (under 5 s), lists as large, and 200,000 short texts against a list that grows from 100,000 cases (1 s).

### For the owner to decide
These follow the rules as they're written, but could hurt a user. The worst come first. The window starts in 1970, and only civil and criminal are wanted.

1. **Should a mention's own `-cv` lose to the word before it?** With `24-123-cv` on the list, `24-45-cr 24-123-cv` isn't redacted, and finding gives the sealed case in full, as `2024-cr-00123`. The first number's type is taken for the second's. A tab does the same, as in a row from a spreadsheet, but a comma doesn't.
2. **Should a text be redacted if it's the very one that was listed?** With `MJ 24-123-CR` on the list, that same text isn't, and is found as `2024-cr-00123`. `parse` takes its type from before the year, and a mention takes it from after the sequence, unless `mj` is wanted. So it is with `Misc. No. 24-123-CR` and `JKB-24-123-CR`.
3. **Should a guessed type or office be enough to publish a listed year and sequence?** With `1:24-cv-123` on the list, none of these is redacted, and each is found unsealed:
   - `The matter is not criminal. No. 24-123 is sealed.`
   - `notes.txt:17:24-cv-123 hearing`, as a search prints it.
   - `Motions, Criminal`, a lone carriage return, and `24-123 hearing`. With a line feed it's masked.
4. **Should a caller be warned of what nearly matches the list?** With `1:24-cv-123` on it, these keep their `123`: `24-cv-122, -123`, `24_cv_123.pdf`, `124cv00123.pdf`, `24 CV #123`, and `24-cv-123` with a soft hyphen or a zero-width space before the sequence, which a reader can't see. So does `1:24-cv-` at the end of a line, before a numbered line `12   123, hearing`, which is found as case 12. Excerpts now carry such sequences into a report that's meant to be passed on: `No. 24-cv-9, see 24_cv_123.pdf` and `Nos. 24-cv-122, -123 (Doe)` are examples. This is NOTES.md's second question.
5. **Should a date be masked?** Masking what a reader can guess gives the sequence away. With `24-cr-12` on the list, a December calendar's `2024-12-05 hearing in 24-cr-12` becomes `2024-*****-05 hearing in 24-cr-*****`, and the date is found as a sealed number. That goes for any sequence up to 12. README.md says that too much can be masked, but not that this can tell the sequence.
6. **Should a lookalike displace a real number that has blanks in it?** Nothing tells the caller that one was left out. The list is empty here.
   - `Filed January 5, 2024`, a blank line, and `Civil Action No. 24 Civ. 777` gives only `2024-cv-00024`.
   - `9:30 CR 24 CR 777` gives only `9:2030-cr-00024`.
   - `Civil No. 24 Civ. 45`, and `Civil No. 24 Civ. 46` on the next line, gives only the first. With 145 and 146 it gives both. If the first is sealed, that's the hint which NOTES.md accepts.
7. **Should an excerpt keep control characters?** An escape, a NUL, a right-to-left override and U+001C all stay in it. So a filing can clear the screen that shows a report, or reverse its text, and some tools end a line at U+001C.

## 2027-01-07, at 3611ae7
**No bug found in the package, and one small one in the demo.** This review looked where the last one didn't.

### The bug
**The demo runs a long number into its count, so it reads as another case.** The demo's own seven records don't show it, but callers copy that code.

    stet eval demo/main.stet 'case_list([Record { number: "Bankruptcy No. 24-10123" }], PivotWindow(1970))'

- The right answer is `24-bankruptcy-10123`, a blank, and `1 record`, since there's one record, of case 10123.
- It gave `24-bankruptcy-101231 record`. Likewise, `10:1969-cv-123` gave `10:1969-cv-001231 record`.

### What I tried
Apart from the demo, it all went through a caller's own project.
- Other ways to a sealed sequence: bytes, CSV, printing or encoding a `Found`, Set keys, `is Ordered`, a caught panic, and the private modules. None gave it.
- Releasing a caller, sharing one list among tasks and cores, and a JavaScript build, with sequences above 2^53. All worked.
- About 100 texts by hand, with state and appellate courts' numbers, page headers, and text from URLs, mail and HTML.
- 64,800 texts built from two known numbers, in 12 spellings and with 18 separators. The wrong answers came with a colon (11 below), or were displaced numbers (6 above, and 10 below). Letter case, the list's order and repeats on it changed nothing, and a longer list never masked less.
- One run of digits, word, gap or string of labels of up to 16 MB (each under 1 s), and a filing of 100 MB (4 s, and 1.2 GB at the peak). Also listing, sorting and marking 300,000 numbers that tie, or differ only in office, type or high bits (under 1 s).

### For the owner to decide
As before, these follow the written rules but could hurt a user. The window starts in 1970, and only civil and criminal are wanted.

8. **Should the list take any word for a case type?** With `Sealed Case No. 24-55` on it, `1:24-cv-55` isn't redacted, since the listed type is SEALED. The demo prints it in full too. So it is with `JKB-24-777` and `1:24-cv-777-JKB`, with `Misc. No. 24-9` and `24-mc-9`, and with `Bankruptcy No. 24-10123` and `1:24-bk-10123`. README.md says to take names and initials off first, but nothing warns a caller who doesn't, and here the price is a published case.
9. **Should finding give a number that `parse` refuses as some other number?** Where a court's code comes first, it's taken for the year, and the real sequence is lost. Different cases then come out equal. The list is empty here.
   - Texas's `No. 01-24-00123-CV` and `No. 01-24-00456-CR` both give only `2001-00024`.
   - Minnesota's `27-CV-24-1234` and `27-CV-24-5678` both give only `2027-cv-00024`.
   - Florida's `Case No. 50-2024-CA-001234` gives only `2050-02024`, even with `ca` wanted.
10. **Should a dash between two numbers lose the second?** With an empty list, `Nos. 24-cv-45–24-cv-47` gives only the first, and so does `24-cv-45—2:24-cv-777`. `Nos. 24-cv-145–24-cv-147` gives both. Unlike 6, no blank is needed, and README.md gives this limit only for a covered sequence.
11. **Should a masked sequence count as the next mention's office?** With `1:24-cv-123` on the list, `1:24-cv-123:24-cv-123 hearing` becomes `1:24-cv-*****:24-cv-123 hearing`, and so does its excerpt. A search prints that when a file is named for its case. Redacting the result again masks the second one too. Unlike 3, the reader sees no other office, and rule 8's accepted limit names only the year.
12. **Should wanting a type ever unmask a case?** With `24-cr-45` on the list, `Hearing before Smith, MJ 24-45` is masked. With `mj` wanted it isn't, and it's found as `2024-mj-00045`. A caller may expect `other_types` only to find more.
13. **Should the demo print a sealed case in its sorted place?** It lists `1:24-cv-00122`, `1:24-cv-*****` and `1:24-cv-00124`, which gives the sequence away. README.md warns of this, but also points to the demo as the way to publish.
14. **Should README.md warn that removing repeats can drop a seal?** `dedup` and `push_unique` keep the first of two equal numbers. If that's the unsealed one, the case is then written in full. Marking with the list afterward avoids it.
15. **Should a listed case with no type cover every word?** With `24-1` on the list, a page's header becomes `Case 24-***** Filed 01/05/24 Page ***** of 3`, and finding gives `2024-page-*****`. Like the dates in 5, the masked page number tells the sequence.
16. **Is a star after a number a sign of redaction?** `parse` refuses `1:24-cv-00123-ABC *SEALED*` with "a redacted docket number can't be read", though its sequence is there. A caller who skips that error as harmless leaves the case off the list.

## What became of them
The owner has settled all 16 questions. Questions 1, 10 and 11, the word Sealed in 8, the last example in 6 and the demo's bug were fixed. The other answers stay as they are.
