# docket

A Stet package that parses, compares, sorts and writes court docket numbers, and finds and redacts them in running text. The numbers of sealed cases compare as usual, but are only ever written in redacted form.

Add it to your project with `stet add PATH/TO/THIS/FOLDER courts/docket`, and then:

```stet
import courts/docket { PivotWindow, Style }

fn main() {
  window = PivotWindow(1970)  // Two-digit years mean 1970 to 2069.
  filing = docket.parse("1:24-cv-00123-ABC", window)
  calendar = docket.parse("Case No. 1:2024CV123 (XYZ)", window).seal()

  Console.print("{filing == calendar}")                             // true
  Console.print(docket.write(calendar))                             // 1:2024-cv-*****

  other = docket.parse("98 Crim. 45 (JSR)", window)
  Console.print(docket.write(other))                                // 1998-cr-00045-JSR
  Console.print(docket.write(other, Style { short_years: window })) // 98-cr-00045-JSR
}
```

**Sealing marks one value, and not the case.** Above, `filing` would still be written in full. So would `24-cv-123`, which has no office and so doesn't even equal it. Put the sealed cases on a `SealedCases` list, `mark` every number with it, and publish nothing if a sealed case's text is refused. demo/main.stet does both while it merges some records into a sorted list of cases.
- Removing repeats can drop a seal, since it may keep the unsealed one of two equal numbers. So mark the numbers afterward.
- A number followed by `*SEALED*` is refused as redacted, and still needs listing. Take that mark off and list it.

**Comparing can give a sealed sequence away.** A sealed number may be compared with any number. So someone who can try guesses, on it or on a list of sealed cases, can find its sequence, and its neighbors in a sorted list show what it lies between.

**Numbers with the sequence first aren't supported,** such as the Tax Court's `5678-24` or New Jersey's `L-1234-24`. Those two are refused. But one whose first part can pass for a year, such as `2024-24`, is read year first, so its redacted form, `2024-*****`, shows that part. Any two digits can pass for a year, and so can any four from 1900 to 2199.

| Call | What it does |
|-|-|
| `docket.parse(text, window)` | Returns a `DocketNumber`, or fails with a `ParseError`, which repeats none of the text. |
| `docket.write(number, style)` | Returns its text. A sealed number has `*****` for its sequence, and no judges. |
| `docket.redact(text, window, cases, other_types)` | Returns the text with `*****` for the sequence of each mention that the list covers. |
| `docket.find(text, window, cases, other_types)` | Returns a `Found` for each number that the text mentions, with its `number`, its `line` and an `excerpt`. |
| `SealedCases(numbers)`, `cases.add(number)` | Makes a list of sealed cases, or adds to it. The numbers may be sealed or not, and the list never gives out a sequence. |
| `cases.covers(number)` | Says whether the number may be the same case as one on the list. |
| `cases.mark(number)` | Returns the number sealed if it's covered, and otherwise as it was. |
| `docket.sort(edit numbers)` | Sorts by office, year, case type and sequence. A missing part comes first, and ties keep their order. |
| `a == b`, `a.is_same_case(b)` | Says whether the office, year, case type and sequence all match. |
| `a.may_be_same_case(b)` | The same, except that a missing office or case type matches any. |
| `a.comes_before(b)` | The order that `sort` uses. |
| `number.seal()` | Returns the number, marked as sealed. There's no way back. |
| `number.without_judges()` | Returns it without judges, so that an unsealed case has just one text in each style. |
| `number.sequence()` | Returns the sequence, or none if it's sealed. |
| `.office`, `.year`, `.case_type`, `.judges`, `.is_sealed` | The other parts. Letters are in capitals. |
| `PivotWindow(first_year)` | The hundred years that two digits can mean. The first is from 1900 to 2100. Check a year from outside with `FirstYear.of(n)`. |

A `DocketNumber` can't be put in a string, a log or JSON, or be a Map's key. Use `write`, and match lists by sorting them. A debug print, a panic or a failed test never shows the sequence that a number holds, though `trace` and `panic` show its other parts, judges included.

## Finding and redacting
```stet
import courts/docket { PivotWindow, SealedCases }

fn main() {
  window = PivotWindow(1970)
  cases = SealedCases([docket.parse("1:24-cv-123", window)])
  text = "See 24-cv-00123-ABC, and 21-mc-7."

  Console.print(docket.redact(text, window, cases, ["mc"])) // See 24-cv-*****-ABC, and 21-mc-7.

  found = docket.find(text, window, cases, ["mc"])
  Console.print(found.map(each => docket.write(each.number)).join(" ")) // 2024-cv-***** 2021-mc-00007
  Console.print("{found.map(each => each.line)}")                       // [1, 1]
  Console.print(found[1].excerpt)                                       // 4-cv-*****-ABC, and 21-mc-7.
}
```

Both take any text, and neither fails. The *wanted* case types are civil, criminal and any `other_types` that you name, in either letter case. Time grows with the size of the text plus that of the list.

**A mention** is two whole runs of digits that `parse` would read, with what's between them, as a year and a sequence. It may break across lines, and no character around it hides it.
- Its office is digits and a colon that touch its year, or touch a wanted type just before its year, as in `3:CV-05-1234`. A covered sequence is never an office, so the mention after it has none.
- Its case type is the one between its year and its sequence. Failing that, it's a wanted type just before it on its line, and then a civil or criminal type that a hyphen joins to its sequence. Otherwise it has none.
- "Just before" skips blanks, periods, hyphens, colons, `#`, labels and the mention's office.
- A word that a hyphen joins to one mention's sequence never counts as a type just before a later mention. So `24-45-cr 24-123-cv` is a criminal case and a civil one. A word is joined only by one hyphen straight after the sequence, so the CR of `24-45-ABC-CR 24-123` or `24-45 CR 24-123` is the second number's type.

**Redacting** replaces the sequence of each covered mention, leading zeros included. All else stays byte for byte, even judges' initials, which `write` would leave out.

**Finding** gives numbers without judges, in the text's order, with repeats. Each has the line that its year is on, and lines count from 1 and end at line feeds. It gives each covered mention, sealed, and each other one that has a wanted type, or a label just before it on its line. But it leaves out any of those that shares digits with a better one that's found or covered, as in `9:30 CV 24-777`. A covered one is better, then one with no blank between its year and its sequence, then the earlier. Of two covered ones it's always the earlier, since the later would show the earlier's sequence.

**An excerpt** shows a found number in its surroundings, so you can weed out a lookalike such as `ECF No. 12-3` without opening the text.
- It's cut from the redacted text, and otherwise has the text's own spelling. So each covered sequence is `*****`, and counts as five characters.
- It has the whole mention, even across lines, from its office, or its year if it has none, to the end of its sequence.
- It has up to 20 characters on each side. A character is a Unicode code point. A side stops early at a line feed, or at the text's start or end, and may stop in the middle of a word, a number or the stars.
- Once it's cut, each run of white space, line breaks included, becomes one space, and any at its ends is dropped.

**Limits.** Read a redacted text before you publish it, and excerpts before you pass them on.
- **An excerpt hides no more than redacting does.** It can show a sealed case's judges and parties, and any sequence that the limits below leave unmasked.
- **Shorthand isn't a mention.** In `24-cv-122, -123`, the `123` is neither found nor redacted. Nor is a number that `parse` wouldn't read from its year to its sequence, such as `24/123`, or one that a page's header or a line's number breaks in two.
- **Other spellings of a type aren't matched.** With `2:23-mj-4567` and `1:24-cv-123` on the list, `23 Mag. 4567` and `24 C 123` aren't redacted, so list each spelling.
- **Wanting a type can change what's masked, either way.** With `MJ 24-123-CR` on the list, that same text is masked only if `mj` is wanted. With `24-cr-45` on it, `Smith, MJ 24-45` is masked only if `mj` isn't.
- **A nearby word or number can be misread.** With `1:24-cv-123` on the list, `Criminal 24-123` and `9:24-cv-123` are other cases, even if that word was a heading and that digit an item's number. So they aren't redacted. It can go the other way too: with `24-cr-45` on the list, `pages 24-45` is.
- **A masked date or page number tells the sequence,** since a reader can guess it. With `24-cr-12` on the list, a December calendar's `2024-12-05` becomes `2024-*****-05`.
- **A covered sequence can be read as the year of the next mention,** which hints at it. With `24-cr-45` on the list, `24-cr-45-24-cv-7` has the mention `45-24`, which is never found. If that's listed too, the `24` is masked and `24-cv-7` isn't found. Nor is the `24-7` of `24-cr-45-2-CR 24-7`, since the CR is joined to the mention `45-2`. Both would be found after a sequence that couldn't pass for a year.
- **A number with a court's code first is found as another number.** `27-CV-24-1234` gives `2027-cv-00024`.
- **A lookalike can displace a real number.** `9:30 CR 24 CR 777` gives only `9:2030-cr-00024`.
- **An excerpt keeps control characters,** such as an escape, unless they're white space.
- **A found number may have fewer parts than `parse` would give.** `No. 24-7 (Crim.)` has no case type here.

## Styles
It reads an optional office and colon, a year of two or four digits, a sequence and then any judges' initials. An optional case type goes before or after the year, or straight after the sequence. A year is from 1900 to 2199, and a text with any other is refused.

    1:24-cv-00123-ABC-DEF    1:2024cv00123    24 Civ. 123 (ABC)(DEF)
    CV 24-123-ABC (DEFx)     3:CV-05-1234     No. 24-1234
    24-20123-CIV-ABC         24-1234-cv(L)    24-1234 (Crim.)

**Labels.** Before the sequence, these words are skipped: Sealed, Case, Action, Appeal, Cause, Matter, Docket, Dkt, File, Index, No, Nos, Num, Number and Numbers. The word Sealed seals nothing. Any other word there is read as the case type, even a party's name or a judge's initials, so take those off first.

**A case type after the sequence.** If a number names no case type before its sequence, and the first word after the sequence is CV, CIV, CIVIL, CR, CRIM or CRIMINAL, then that word is its case type and isn't a judge. Letter case and the punctuation around the word make no difference. Every other word after the sequence is a judge, so `24-1234-mj` equals `24-1234`, and `1:24-cv-123-CR` is a civil case with the judge CR. The rule has a limit: a judge CR, named first on a number with no case type, is read as a case type, and so is a judge CV.

**Limits of reading.** Courts' own codes, and forms such as `C24-123RSM` and `2024AP123-CR`, have to be read. That has a price:
- Any word before the sequence that isn't a label is the case type. So `Claim No. 24-1-cv` equals `Claim No. 24-1-cr`, `JKB-24-123` differs from `RDB-24-123`, and a sealed `Doe 24-123` is written `2024-doe-*****`.
- Only a civil or criminal type counts after the sequence, and only as the first word there. So `24-2345-MJ` equals `24-2345-MC`, and `24-1234 (ABC) (Civ.)` equals `24-1234 (ABC) (Crim.)`.
- Letters that touch the sequence are read like any word after it, usually as a judge. So `24-cv-123A` equals `24-cv-123B`, and both the mistyped `24-cv-12O` and the hand-masked `24-cv-12XXX` are case 12.
- The year always comes first. So Pennsylvania's `45 MAP 2024`, which is case 45, is written `2045-map-*****` when it's sealed, and the date `12 Jan 2024` passes for a number.
- `parse` refuses some common forms: `Civ. A. No. 24-123` and `C.A. No. 24-123`, a division's letters as in `Civil Action No. H-24-123`, a defendant's number as in `24-cr-123-2`, a judge such as `O'Brien` or `Muñoz`, a number in parentheses, and one after a file's byte order mark.

A `Style` has three settings for writing:

| Setting | Default | Others |
|-|-|-|
| `form` | `:hyphenated`, as in `1:2024-cv-00123` | `:compact`, as in `1:2024cv00123`, and `:type_first`, as in `1:CV-2024-00123` |
| `short_years` | none, for four digits | A window. Years in it get two digits, and others keep four. |
| `min_digits` | 5 | How many digits the sequence is padded to, up to 255. |

## What's proved
Most of these are in proved.stet, grammar.stet defines a valid number, and text_rules.stet has the rules for running text.
- **Parsing.** A text is accepted exactly when it's a valid number, and gives the parts that it spells. Typeset dashes and all white space count as hyphens and spaces, and a text with any other character that isn't ASCII, such as a full-width digit, is refused. Changing its judges or letter case, or adding zeros before its office or sequence, gives an equal number, unless the change adds, removes or replaces a word that's read as its case type.
- **Years.** A two-digit year becomes the one year in your window that ends in those digits. A number is refused if the digits in its year's place can't pass for a year.
- **Comparing.** Numbers are equal exactly when their office, year, case type and sequence are. Sealing one changes no comparison. A civil number never matches a criminal one, even by `may_be_same_case`. That includes a type straight after the sequence, as long as any words before the sequence are labels. So `Claim No. 24-1-cv` does equal `Claim No. 24-1-cr`.
- **Sorting.** The result is in order, has the same numbers, and keeps each case's numbers together and in the order that they had.
- **Writing.** An unsealed number reads back from every style with all its parts, judges included. If the style shortens years, that's with the same window.
- **Sealed numbers.** A sealed number is written the same whatever its sequence and judges are. That text keeps its office, year and case type, and `parse` refuses it. The number's `sequence()` is none, and it's still sealed after `without_judges` or `sort`.
- **The list.** It covers exactly the numbers that may be the same case as one that it was given. Marking seals those, and changes nothing else.
- **Errors.** If a text has a number's layout as far as its sequence, it gets the same error whatever that sequence is, unless the sequence is too large for an Int. The types ensure that an error holds nothing of its input.
- **Crashes.** No call panics or runs forever. That doesn't cover running out of memory.

In running text, **it isn't proved that a sealed case is hidden wherever it appears.** These rules are about mentions, so they say nothing of a spelling that isn't one, such as `24_cv_123`. And whether a mention is covered can depend on an office or a type that's read from beside it, as in `CV 24-123`. That reading is only tested.
- **Mentions.** Two neighboring runs of digits are a mention exactly when `parse` reads them with what's between them. The mention has the year, the sequence and any case type that `parse` gives.
- **Listed cases.** A mention of a listed case is always covered if its type stands between its year and its sequence, as in `1:24-cv-123`. If the case is listed with an office, that's only proved where the last digits before the year, if any, are that office or are masked.
- **Redacting.** The result is the text with five stars for each covered mention's sequence, and no other change.
- **Finding.** Each found number is that of a mention, has no judges, and is sealed exactly when it's covered. None takes its year or its office from a covered mention's sequence. A covered mention's number is found at least once, unless its year is a covered sequence. So is that of any other mention with a wanted type or a label, unless it shares digits with a better one that's found or covered.
- **Excerpts.** Each is worked out from nothing but the redacted text and the place of a mention of its number, so it tells no more of a covered sequence than redacting does. It never has part of a character, a line break, or any white space but plain spaces. Which characters it keeps is only tested.

The proofs stop at the package's calls. They can't show that grammar.stet matches what courts write, or that you seal the right numbers, and they don't cover what you do with a number's original text.

## What's checked at run time
A year that you pass to `PivotWindow` is checked in your own code, which panics if it's out of range. So are the digits that you pass to a window's `resolve`. `FirstYear.of(n)` and `TwoDigits.of(n)` return none instead.

## What's only tested
- Which error a bad text gets, and how its message is worded. For a text that goes wrong before its sequence, that the error doesn't depend on the sequence.
- That `write` uses the form and the short years that you chose, which letters it puts in lower case, and a `Style`'s defaults.
- That a caller has no other way to a sealed sequence. Only number.stet can open the seal, and test/no_way_in.sh holds it to a list of what it may offer. That script also tries to read the sequence, to unseal a number, and to put one in a string, a log, JSON, a failure or a Map's key, and to read or print a list of sealed cases, and expects the compiler to refuse each.
- That `trace`, a panic, a failed test and `stet eval` show nothing of a sealed sequence. test/debug_output.sh compares what they print for two different ones.
- Which types are wanted, and which office, case type and label a mention gets from the text beside it. That no other uncovered mention is found, and the order, the repeats and the lines of what's found. tests/model.tests compares these with a slow model, and tests/rows.tests expects numbers that stand side by side to be read as they would be alone.
- How an excerpt is cut: that it has the whole mention, where its sides stop, and that its white space is merged and trimmed. The same model checks that.
- The time that finding and redacting take. test/large.stet runs 200,000 lines against 100,000 cases, one line of 200,000 mentions, and chains of as many that colons or hyphens join.
- That demo/main.stet redacts every record of a sealed case, and keeps each number apart from its count.
- The examples on this page, which test/readme.sh runs in a project of its own.
