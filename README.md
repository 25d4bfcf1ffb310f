# docket

This Stet package works with court docket numbers, and keeps those of sealed cases out of what you publish. It's for clerks, litigation support staff and researchers whose programs match cases across filings, calendars and spreadsheets.

Courts write the same number in many ways, such as `1:24-cv-00123-ABC` and `1:2024CV123`. Both are office 1, year 2024, case type CV (civil) and *sequence* 123, and ABC is a judge's initials. The package reads such numbers, tells you whether they name the same case, sorts them and writes them in one style. A sealed case's number compares as usual, but it's written with `*****` for its sequence.

## Getting started
Add the package to your project with `stet add PATH/TO/THIS/FOLDER courts/docket`. This program does its main job:

```stet
import courts/docket { PivotWindow, SealedCases }

fn main() {
  window = PivotWindow(1970)  // Two-digit years mean 1970 to 2069.

  // List the sealed cases. If one can't be read, `parse` fails and nothing is printed.
  cases = SealedCases([docket.parse("1:24-cv-123", window)])

  // Mark every number that you read, which seals it if the list covers it.
  filing = cases.mark(docket.parse("1:24-cv-00123-ABC", window))
  calendar = cases.mark(docket.parse("Case No. 1:2024CV123 (XYZ)", window))
  other = cases.mark(docket.parse("98 Crim. 45 (JSR)", window))

  // Match them, and write them.
  Console.print("{filing == calendar}")  // true
  Console.print(docket.write(filing))    // 1:2024-cv-*****
  Console.print(docket.write(other))     // 1998-cr-00045-JSR

  // Redact any text.
  text = "See 24-cv-00123-ABC, and 24-cv-7."
  Console.print(docket.redact(text, window, cases))  // See 24-cv-*****-ABC, and 24-cv-7.
}
```

The list *covers* any number that may be the same case as one on it, even if one of them leaves out the office or the case type. A number in running text is called a *mention*.

For a longer example, demo/main.stet merges some records into a sorted list of cases. Read [Before you publish](#before-you-publish) before you rely on either, since there are ways for a sealed case to slip through.

## What's proved, and what's only tested
The compiler proves these for every input:
- A text is accepted exactly when it's a valid number, and gives the parts that it spells. A two-digit year becomes the one year in your window that ends in those digits.
- Numbers are equal exactly when their office, year, case type and sequence are. Sealing one changes no comparison.
- Sorting gives the same numbers in order, and keeps those of one case together, in the order that they had.
- An unsealed number reads back from every style with all its parts, if any short year is read with the same window. A sealed one is written the same whatever its sequence and judges are.
- A list of sealed cases covers exactly the numbers that may be the same case as one on it. Marking seals those, and changes nothing else.
- Redacting masks the sequence of each mention that the list covers, and changes nothing else.
- No call panics or runs forever, as long as memory lasts.

**It isn't proved that a sealed case is hidden wherever it appears in a text.** The proofs say nothing of a spelling that the package doesn't take for a mention. And how it reads an office or a case type from beside a number, as in `CV 24-123`, is only tested. So are its speed, its messages, and that no debug print or other call shows a sealed sequence. [The last section](#more-on-the-proofs-and-tests) has the rest.

## Before you publish
Read a redacted text before you publish it, and excerpts before you pass them on.

### Limits that can expose a sealed case
These apply to the numbers that you list, compare and write:
- **Sealing marks one value, and not the case.** After `number.seal()`, an equal number is still written in full. So is `24-cv-123`, which has no office and so doesn't even equal `1:24-cv-123`. Put the sealed cases on a list, and `mark` every number with it.
- **A case that can't be read isn't on the list.** Publish nothing if a sealed case's text is refused. A number followed by `*SEALED*` is refused as redacted, and still needs listing, so take that mark off and list it.
- **Removing repeats can drop a seal,** since it may keep the unsealed one of two equal numbers. So mark the numbers afterward.
- **Comparing can give a sealed sequence away.** A sealed number may be compared with any number. So someone who can try guesses, on it or on a list of sealed cases, can find its sequence, and its neighbors in a sorted list show what it lies between.
- **Numbers with the sequence first aren't supported.** The Tax Court's `5678-24` and New Jersey's `L-1234-24` are refused. But if the first part can pass for a year, it's read as one, and is shown. So a sealed `2024-24` is written `2024-*****`, and Pennsylvania's `45 MAP 2024`, which is case 45, is written `2045-map-*****`. Any two digits can pass for a year, and so can any four from 1900 to 2199.
- **Any word before the sequence is the case type,** unless it's a label such as `No.`. That goes even for a party's name or a judge's initials, so take those off first. A sealed `Doe 24-123` is written `2024-doe-*****`.

These apply to running text:
- **Shorthand isn't a mention.** In `24-cv-122, -123`, the `123` is neither found nor redacted. Nor is a number that `parse` wouldn't read from its year to its sequence, such as `24/123` or `24_cv_123`, or one that a page's header or a line's number breaks in two.
- **Other spellings of a type aren't matched.** With `2:23-mj-4567` and `1:24-cv-123` on the list, `23 Mag. 4567` and `24 C 123` aren't redacted, so list each spelling.
- **A nearby word or number can be misread.** With `1:24-cv-123` on the list, `Criminal 24-123` and `9:24-cv-123` are other cases, even if that word was a heading and that digit an item's number. So they aren't redacted. It can go the other way too: with `24-cr-45` on the list, `pages 24-45` is.
- **Wanting a type can change what's masked, either way.** With `MJ 24-123-CR` on the list, that same text is masked only if you name `mj` among the other types. With `24-cr-45` on it, `Smith, MJ 24-45` is masked only if you don't.
- **A masked date or page number tells the sequence,** since a reader can guess it. With `24-cr-12` on the list, a December calendar's `2024-12-05` becomes `2024-*****-05`.
- **A covered sequence can be read as the year of the next mention,** which hints at it. With `24-cr-45` on the list, `24-cr-45-24-cv-7` has the mention `45-24`, which is never found. If that's listed too, the `24` is masked and `24-cv-7` isn't found. Nor is the `24-7` of `24-cr-45-2-CR 24-7`, since the CR is joined to the mention `45-2`. Both would be found after a sequence that couldn't pass for a year.
- **An excerpt hides no more than redacting does.** Either can show a sealed case's judges and parties, and any sequence that these limits leave unmasked.

### Limits that can give a wrong match, or none
The package has to read courts' own codes, and forms such as `C24-123RSM` and `2024AP123-CR`. That has a price:
- Since any word before the sequence that isn't a label is the case type, `Claim No. 24-1-cv` equals `Claim No. 24-1-cr`, and `JKB-24-123` differs from `RDB-24-123`.
- Only a civil or criminal type counts after the sequence, and only as the first word there. So `24-2345-MJ` equals `24-2345-MC`, and `24-1234 (ABC) (Civ.)` equals `24-1234 (ABC) (Crim.)`.
- A judge whose initials are CR or CV is read as a case type, if they're named first on a number that has no case type.
- Letters that touch the sequence are read like any word after it, usually as a judge. So `24-cv-123A` equals `24-cv-123B`, and both the mistyped `24-cv-12O` and the hand-masked `24-cv-12XXX` are case 12.
- The date `12 Jan 2024` passes for a number.
- `parse` refuses some common forms: `Civ. A. No. 24-123` and `C.A. No. 24-123`, a division's letters as in `Civil Action No. H-24-123`, a defendant's number as in `24-cr-123-2`, a judge such as `O'Brien` or `Muñoz`, a number in parentheses, and one after a file's byte order mark.

Finding has a few more:
- A number with a court's code first is found as another number, so `27-CV-24-1234` gives `2027-cv-00024`.
- A lookalike can displace a real number, so `9:30 CR 24 CR 777` gives only `9:2030-cr-00024`.
- A found number may have fewer parts than `parse` would give, so `No. 24-7 (Crim.)` has no case type.
- An excerpt keeps control characters, such as an escape, unless they're white space.

## The calls
| Call | What it does |
|-|-|
| `docket.parse(text, window)` | Returns a `DocketNumber`, or fails with a `ParseError`, which repeats none of the text. |
| `docket.write(number, style)` | Returns its text. A sealed number has `*****` for its sequence, and no judges. |
| `docket.redact(text, window, cases, other_types)` | Returns the text with `*****` for the sequence of each mention that the list covers. |
| `docket.find(text, window, cases, other_types)` | Returns a `Found` for each number that the text mentions, with its `number`, its `line` and an `excerpt`. |
| `SealedCases(numbers)`, `cases.add(number)` | Makes a list of sealed cases, or adds to it. The numbers may be sealed or not, and the list never gives out a sequence. |
| `cases.covers(number)` | Says whether the number may be the same case as one on the list. |
| `cases.mark(number)` | Returns the number sealed if it's covered, and otherwise as it was. |
| `docket.sort(edit numbers)` | Sorts by office, year, case type and sequence. A missing part comes first, and ties keep their order. |
| `a == b`, `a.is_same_case(b)` | Says whether the office, year, case type and sequence all match. |
| `a.may_be_same_case(b)` | The same, except that a missing office or case type matches any. |
| `a.comes_before(b)` | The order that `sort` uses. |
| `number.seal()` | Returns the number, marked as sealed. There's no way back. |
| `number.without_judges()` | Returns it without judges, so that an unsealed case has just one text in each style. |
| `number.sequence()` | Returns the sequence, or none if it's sealed. |
| `.office`, `.year`, `.case_type`, `.judges`, `.is_sealed` | The other parts. Letters are in capitals. |
| `PivotWindow(first_year)` | The hundred years that two digits can mean. The first is from 1900 to 2100. |

A `DocketNumber` can't be put in a string, a log or JSON, or be a Map's key. Use `write`, and match lists by sorting them. A debug print, a panic or a failed test never shows the sequence that a number holds, though `trace` and `panic` show its other parts, judges included.

A year that you pass to `PivotWindow` is checked as your own code runs, which panics if it's out of range. So are the digits that you pass to a window's `resolve`. `FirstYear.of(n)` and `TwoDigits.of(n)` return none instead, so use them on a number from outside.

## Reading and writing a number
`parse` reads an optional office and colon, a year of two or four digits, a sequence and then any judges' initials. An optional case type goes before or after the year, or straight after the sequence. A year is from 1900 to 2199, and a text with any other is refused.

    1:24-cv-00123-ABC-DEF    1:2024cv00123    24 Civ. 123 (ABC)(DEF)
    CV 24-123-ABC (DEFx)     3:CV-05-1234     No. 24-1234
    24-20123-CIV-ABC         24-1234-cv(L)    24-1234 (Crim.)

Before the sequence, these *labels* are skipped: Sealed, Case, Action, Appeal, Cause, Matter, Docket, Dkt, File, Index, No, Nos, Num, Number and Numbers. The word Sealed seals nothing. Any other word there is the case type.

If a number names no case type before its sequence, and the first word after the sequence is CV, CIV, CIVIL, CR, CRIM or CRIMINAL, then that word is its case type and isn't a judge. Letter case and the punctuation around the word make no difference. Every other word after the sequence is a judge, so `24-1234-mj` equals `24-1234`, and `1:24-cv-123-CR` is a civil case with the judge CR.

`write` may be given a `Style`, as in `docket.write(number, Style { short_years: window })`. It has three settings:

| Setting | Default | Others |
|-|-|-|
| `form` | `:hyphenated`, as in `1:2024-cv-00123` | `:compact`, as in `1:2024cv00123`, and `:type_first`, as in `1:CV-2024-00123` |
| `short_years` | none, for four digits | A window. Years in it get two digits, and others keep four. |
| `min_digits` | 5 | How many digits the sequence is padded to, up to 255. |

## Finding and redacting
`find` lists the numbers that a text mentions, and `redact` masks those that your list covers.

```stet
import courts/docket { PivotWindow, SealedCases }

fn main() {
  window = PivotWindow(1970)
  cases = SealedCases([docket.parse("1:24-cv-123", window)])
  text = "See 24-cv-00123-ABC, and 21-mc-7."

  found = docket.find(text, window, cases, ["mc"])
  Console.print(found.map(each => docket.write(each.number)).join(" ")) // 2024-cv-***** 2021-mc-00007
  Console.print("{found.map(each => each.line)}")                       // [1, 1]
  Console.print(found[1].excerpt)                                       // 4-cv-*****-ABC, and 21-mc-7.
}
```

Both take any text, and neither fails. The *wanted* case types are civil, criminal and any `other_types` that you name, in either letter case. Time grows with the size of the text plus that of the list.

**A mention** is two whole runs of digits that `parse` would read, with what's between them, as a year and a sequence. It may break across lines, and no character around it hides it.
- Its office is digits and a colon that touch its year, or touch a wanted type just before its year, as in `3:CV-05-1234`. A covered sequence is never an office, so the mention after it has none.
- Its case type is the one between its year and its sequence. Failing that, it's a wanted type just before it on its line, and then a civil or criminal type that a hyphen joins to its sequence. Otherwise it has none.
- "Just before" skips blanks, periods, hyphens, colons, `#`, labels and the mention's office.
- A word that's joined to one mention's sequence, by one hyphen straight after it, never counts as a type just before a later mention. So `24-45-cr 24-123-cv` is a criminal case and a civil one, but the CR of `24-45-ABC-CR 24-123` or `24-45 CR 24-123` is the second number's type.

**Redacting** replaces the sequence of each covered mention, leading zeros included. All else stays byte for byte, even judges' initials, which `write` would leave out.

**Finding** gives numbers without judges, in the text's order, with repeats. Each has the line that its year is on, and lines count from 1 and end at line feeds. It gives each covered mention, sealed, and each other one that has a wanted type, or a label just before it on its line. But it leaves out any of those that shares digits with a better one that's found or covered, as in `9:30 CV 24-777`. A covered one is better, then one with no blank between its year and its sequence, then the earlier. Of two covered ones it's always the earlier, since the later would show the earlier's sequence.

**An excerpt** shows a found number in its surroundings, so you can weed out a lookalike such as `ECF No. 12-3` without opening the text.
- It's cut from the redacted text, and otherwise has the text's own spelling. So each covered sequence is `*****`, and counts as five characters.
- It has the whole mention, even across lines, from its office, or its year if it has none, to the end of its sequence.
- It has up to 20 characters on each side. A character is a Unicode code point. A side stops early at a line feed, or at the text's start or end, and may stop in the middle of a word, a number or the stars.
- Once it's cut, each run of white space, line breaks included, becomes one space, and any at its ends is dropped.

## More on the proofs and tests
Most of the proofs are in proved.stet. grammar.stet defines a valid number, and text_rules.stet has the rules for running text. The proofs can't show that the grammar matches what courts write, or that you seal the right numbers, and they don't cover what you do with a number's original text.

These are proved too:
- **Parsing.** Typeset dashes and all white space count as hyphens and spaces, and any other character that isn't ASCII, such as a full-width digit, is refused. So are digits in the year's place that can't pass for a year.
- **Matching.** Changing a number's judges or letter case, or adding zeros before its office or sequence, gives an equal number, unless that adds, removes or replaces a word that's read as its case type. A civil number never matches a criminal one, even by `may_be_same_case`. That includes a type straight after the sequence, as long as any words before the sequence are labels.
- **Sealed numbers.** The redacted form keeps the office, year and case type, and `parse` refuses it. The number's `sequence()` is none, and it's still sealed after `without_judges` or `sort`.
- **Errors.** If a text has a number's layout as far as its sequence, it gets the same error whatever that sequence is, unless it's too large for an Int. The types ensure that an error holds nothing of its input.
- **Mentions.** Two neighboring runs of digits are a mention exactly when `parse` reads them with what's between them. The mention has the year, the sequence and any case type that `parse` gives.
- **Listed cases.** A mention of a listed case is always covered if its type stands between its year and its sequence, as in `1:24-cv-123`. If the case is listed with an office, that's only proved where the last digits before the year, if any, are that office or are masked.
- **Finding.** Each found number is that of a mention, has no judges, and is sealed exactly when it's covered. None takes its year or its office from a covered sequence. A covered mention's number is found at least once, unless its year is a covered sequence. So is that of any other mention with a wanted type or a label, unless it shares digits with a better one that's found or covered.
- **Excerpts.** Each is worked out from nothing but the redacted text and the place of a mention of its number, so it tells no more of a covered sequence than redacting does. It never has part of a character, a line break, or any white space but plain spaces.

The rest is only tested:
- Examples check which error a bad text gets, and how it's worded. If a text goes wrong before its sequence, they check that the error doesn't depend on the sequence.
- They also check that `write` uses the form and the short years that you chose, which letters it puts in lower case, and a `Style`'s defaults.
- Only number.stet can open the seal, and test/no_way_in.sh holds it to a list of what it may offer. That script also expects the compiler to refuse a caller who reads a sealed sequence, unseals or prints a number, or reads or prints the list.
- test/debug_output.sh checks that `trace`, a panic, a failed test and `stet eval` show nothing of a sealed sequence.
- tests/model.tests compares finding and redacting with a slow model. That checks which types are wanted, and which office, type and label a mention gets from beside it. It checks that nothing else is found, the order, repeats and lines of what is, and how each excerpt is cut. tests/rows.tests expects numbers that stand side by side to be read as they would be alone.
- test/large.stet tries the speed on 200,000 lines against 100,000 cases, and on lines and chains of 200,000 mentions.
- The demo's tests check that it redacts every record of a sealed case, and keeps each number apart from its count. test/readme.sh runs this page's examples.
