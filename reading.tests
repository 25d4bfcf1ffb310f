import unicode

import ./docket { parse }

const window = PivotWindow(1970)

// Gives the office, year, case type, sequence and judges, with _ for one that's missing.
fn parts(text: Str) -> Text {
  parsed = parse(text, window)
  office = if parsed.office is some(office) { "{office}" } else { "_" }
  sequence = parsed.sequence() else panic("a number isn't sealed until it's marked")
  "{office} {parsed.year} {parsed.case_type else "_"} {sequence} {parsed.judges.join(",")}".trim()
}

test "reads the federal district styles" {
  expect parts("1:24-cv-00123") == "1 2024 CV 123"
  expect parts("1:24-cv-00123-ABC-DEF") == "1 2024 CV 123 ABC,DEF"
  expect parts("1:24-cv-00123 (ABC)(DEF)") == "1 2024 CV 123 ABC,DEF"
  expect parts("0:98-cr-00007 (JRT/HB)") == "0 1998 CR 7 JRT,HB"
  expect parts("1:2024cv00123") == "1 2024 CV 123"
  expect parts("4:19cv123RH") == "4 2019 CV 123 RH"
  expect parts("24 Civ. 1234 (JSR)") == "_ 2024 CV 1234 JSR"
  expect parts("24 C 1234") == "_ 2024 C 1234"
}

test "reads numbers whose case type comes first, or that have none" {
  expect parts("CV 24-1234-JAK (PLAx)") == "_ 2024 CV 1234 JAK,PLAX"
  expect parts("3:CV-05-1234") == "3 2005 CV 1234"
  expect parts("CR2024-001234") == "_ 2024 CR 1234"
  expect parts("24-1234") == "_ 2024 _ 1234"
  expect parts("24-10123-mg") == "_ 2024 _ 10123 MG"
}

test "reads a court's own codes" {
  expect parts("C24-123RSM") == "_ 2024 C 123 RSM"
  expect parts("2024AP123-CR") == "_ 2024 AP 123 CR"
}

test "reading has the limits that README.md gives" {
  expect parts("Claim No. 24-1-cv") == "_ 2024 CLAIM 1 CV"
  expect parts("JKB-24-123") == "_ 2024 JKB 123"
  expect parts("24-2345-MJ") == "_ 2024 _ 2345 MJ"
  expect parts("24-1234 (ABC) (Civ.)") == "_ 2024 _ 1234 ABC,CIV"
  expect parts("24-cv-12O") == "_ 2024 CV 12 O"
  expect parts("45 MAP 2024") == "_ 2045 MAP 2024"
  expect parse(
    each("Civ. A. No. 24-123", "C.A. No. 24-123", "Civil Action No. H-24-123"),
    window,
  ) fails :conflicting_case_types
  expect parse(each("24-cv-1 (O'Brien)", "24-cv-1 (Muñoz)"), window) fails :trailing_text
  expect parse("1:24-cv-00123-ABC *SEALED*", window) fails :redacted
}

test "a civil and a criminal case differ when their types follow the sequence" {
  civil = parse("24-20123-CIV-ABC", window)
  criminal = parse("24-20123-CR-ABC", window)
  expect civil != criminal and not civil.may_be_same_case(criminal)
  expect criminal.comes_before(civil)
  expect civil == parse("24-cv-20123", window)
  expect docket.write(civil) == "2024-cv-20123-ABC"
  expect docket.write(criminal) == "2024-cr-20123-ABC"
}

test "a case type after the sequence may have any letter case and punctuation" {
  form = each("-@", "@", " @", " (@.)", ", @/", "\u{2013}@\u{a0}")
  expect parts("24-1234{form.replace("@", each("CV", "cv", "Civ", "CIVIL"))}") == "_ 2024 CV 1234"
  expect parts("24-1234{form.replace("@", each("CR", "cr", "Crim", "CRIMINAL"))}")
    == "_ 2024 CR 1234"
}

test "a case type after the sequence counts like any other" {
  appeal = parse("No. 24-1234-cv(L)", window)
  expect docket.write(appeal) == "2024-cv-01234-L"
  expect docket.write(appeal.seal()) == "2024-cv-*****"
  expect appeal != parse("24-1234", window) and appeal.may_be_same_case(parse("24-1234", window))
  expect docket.write(parse("24-1234 (Crim.)", window)) == "2024-cr-01234"
}

test "once a number has a case type, every word after its sequence is a judge" {
  expect parts("1:24-cv-123-CR") == "1 2024 CV 123 CR"
  expect parse("1:24-cv-123-CR", window) == parse("1:24-cv-123", window)
  expect docket.write(parse("Civil Action No. 24-123 (CR)", window)) == "2024-cv-00123-CR"
  expect parts("24-mj-123-CIVIL") == "_ 2024 MJ 123 CIVIL"
  expect parts("24-1234-cr-CV") == "_ 2024 CR 1234 CV"
}

test "any other word after the sequence is a judge" {
  bare = parse(each("24-1234-ABC-CV", "24-1234-CVX", "24-1234-mg", "24-1234 No. CV"), window)
  expect bare.case_type is none and bare == parse("24-1234", window)
  expect docket.write(parse("24-1234-ABC-CV", window)) == "2024-01234-ABC-CV"
}

test "skips labels and blanks" {
  expect parts("No. 24-1234") == "_ 2024 _ 1234"
  expect parts("Docket #24-1234") == "_ 2024 _ 1234"
  expect parts("\tCase No.: 1:24-cv-123\r\n") == "1 2024 CV 123"
  expect parts("Civil Action No. 24-1234") == "_ 2024 CV 1234"
  expect parts("Civil Action No. 1:24-cv-123") == "1 2024 CV 123"
}

test "a civil and a criminal case differ, whatever label introduces them" {
  label = each("Docket No.", "Dkt. No.", "Docket Nos.", "Cause No.", "Appeal No.", "File No.")
  civil = parse("{label} 24-1234-cv", window)
  expect civil != parse("{label} 24-1234-cr", window)
  expect civil == parse("24-cv-1234", window)
}

test "a label changes nothing of the number after it" {
  noun = each("", "Case", "Action", "Appeal", "Cause", "Matter", "Docket", "Dkt.", "File", "Index")
  sign = each("", "#", "No.", "Nos.", "Num.", "Number", "Numbers:")
  text = each("24-1234", "24-1234-cr(L)", "1:24-cv-123-ABC", "MJ 24-123", "Criminal No. 24-123")
  expect parts("{noun} {sign} {text}") == parts(text)
}

test "the word Sealed isn't a case type, and seals nothing" {
  expect docket.write(parse("Sealed Case No. 24-55", window)) == "2024-00055"
  expect docket.write(parse("SEALED 1:24-cv-123", window)) == "1:2024-cv-00123"
}

test "a label doesn't stand in for the hyphen or the case type after a year" {
  expect parse(
    each("Docket 12 No. 5", "Vol. 24 No. 3", "24No123", "1:24 Case Number 123"),
    window,
  ) fails :missing_sequence
  expect parts("24 Civ. No. 123") == "_ 2024 CV 123" and parts("24-No. 123") == "_ 2024 _ 123"
}

test "reads the dashes and spaces of typeset text" {
  expect parts("1:24\u{2013}cv\u{2011}00123\u{2014}abc") == "1 2024 CV 123 ABC"
  expect parts("No.\u{a0}24\u{2009}Civ.\u{202f}123") == "_ 2024 CV 123"
}

test "reads the page breaks and line breaks of exported text" {
  expect parts("\u{c}Case 1:24-cv-00123-ABC") == "1 2024 CV 123 ABC"
  expect parts("24 Civ.\u{b}123\u{b}(ABC)") == "_ 2024 CV 123 ABC"
}

test "every typeset dash is read as a hyphen" {
  dash = each("\u{2010}\u{2011}\u{2012}\u{2013}\u{2014}\u{2015}\u{2212}".char_list())
  expect parts("24{dash}123{dash}abc") == "_ 2024 _ 123 ABC"
}

test "typeset text is refused for the same reasons as plain text" {
  // A space doesn't join digits, nor does it stand for the hyphen after a year.
  expect parse("24-cv-1\u{202f}234", window) fails :trailing_text
  expect parse("24\u{a0}123", window) fails :missing_sequence
  expect parse("24\u{2013}cr\u{2013}123\u{2013}2", window) fails :trailing_text
  expect parse("1:24\u{2013}cv\u{2013}*****", window) fails :redacted
}

test "a character that only looks like part of a number is refused, wherever it stands" {
  stranger = each(
    "\u{ff13}",  // A full-width 3.
    "\u{b2}",    // A raised 2, as of a footnote.
    "\u{663}",   // An Arabic-Indic 3.
    "\u{441}",   // A Cyrillic letter that looks like c.
    "\u{131}",   // A dotless i, whose capital is I, and whose low byte is the digit 1.
    "\u{ff1a}",  // A full-width colon.
    "\u{301}",   // A combining accent.
    "\u{ad}",    // A soft hyphen.
    "\u{200b}",  // A zero-width space.
    "\u{202e}",  // A mark that shows what follows from right to left.
  )

  text = "No. 1:24-cv-12 (AB)"
  for at in 0..=text.size {
    expect parse("{text[..at]}{stranger}{text[at..]}", window) fails _
  }
}

// Any other character there would be dropped, and the text might then name another case.
test "in all of Unicode, only a space or a dash is read after a sequence" {
  for code in 128..=0x10_ffff {
    c = Char.of(u32(code)) else continue
    category = unicode.category(c)
    is_space =
      category is :space_separator | :line_separator | :paragraph_separator or c == '\u{85}'
    is_dash = category is :dash_punctuation or c == '\u{2212}'

    parsed = parse("1:24-cv-12{c}", window) catch _ {
      expect not is_space
      continue
    }

    expect (is_space or is_dash) and parsed.sequence() == 12
  }
}

test "only a two-digit year depends on the window" {
  expect parts("69-cv-1") == "_ 2069 CV 1" and parts("70-cv-1") == "_ 1970 CV 1"
  expect parts("1950-cv-1") == "_ 1950 CV 1"
  expect parse("24-cv-1", PivotWindow(1900)).year == 1924
  expect parse("00-cv-1", PivotWindow(1900)).year == 1900
  expect parse("99-cv-1", PivotWindow(2100)).year == 2199
}

test "a sequence that comes first isn't taken for a year" {
  expect parse(
    each("5678-24", "1234-24S", "L-1234-24", "5678\u{2013}24"),
    window,
  ) fails :invalid_year
}

test "a four-digit year is from 1900 to 2199" {
  expect parse(each("1899-cv-1", "2200-cv-1"), window) fails :invalid_year
  expect docket.write(parse("1900-cv-1", window)) == "1900-cv-00001"
  expect docket.write(parse("2199-cv-1", window)) == "2199-cv-00001"
  expect docket.write(parse("CJ-2024-12", window)) == "2024-cj-00012"
}

test "judges, letter case and leading zeros don't matter" {
  other = each("1:24-CV-123", "01:24-cv-000123", "1:2024Cv123-abc", "1:24-cv-123 (XYZ)")
  expect parse(other, window) == parse("1:24-cv-123-ABC", window)
  expect parts("24-{"0".repeat(100)}7") == "_ 2024 _ 7"
}

test "says why a text isn't a docket number" {
  expect parse(each("", "  ", "cv", "1:", "1:cv", "(24-123)", "é24-1"), window) fails :missing_year
  expect parse(each("4-cv-1", "124-cv-1", "0024-cv-1", "20240-cv-1"), window) fails :invalid_year
  expect parse("{"9".repeat(30)}-cv-1", window) fails :invalid_year
  expect parse(
    each("24", "24-cv", "1:24-cv-", "1:24:123", "24/123"),
    window,
  ) fails :missing_sequence
  expect parse(each("12.50", "24 123"), window) fails :missing_sequence
  expect parse(
    each("2024-01-07", "24-cr-123-2", "24-cv-1!", "24-cv-1é"),
    window,
  ) fails :trailing_text
  expect parse(each("CR 24-cv-1", "24-cv-cr-1", "In re 24-1"), window) fails :conflicting_case_types
  expect parse("1:24-cv-*****", window) fails :redacted
}

test "an office or a sequence may be as large as an Int" {
  expect parts("9223372036854775807:24-9223372036854775807")
    == "9223372036854775807 2024 _ 9223372036854775807"
  expect parse(each("9223372036854775808:24-1", "24-9223372036854775808"), window) fails :too_large
}

test "each error's message names its cause" {
  cause = each(ParseError.all)
  phrase = match cause {
    :missing_year => "needs a year"
    :invalid_year => "have two digits"
    :missing_sequence => "needs a hyphen or a case type"
    :redacted => "redacted"
    :trailing_text => "may follow"
    :conflicting_case_types => "two case types"
    :too_large => "too large"
  }

  expect ParseError.all.filter(problem => "{problem}".contains(phrase)) == [cause]
}

test "the refusal of stray text names all that may follow a sequence" {
  expect parse("24-123 [x]", window) fails :trailing_text
  expect "{ParseError.trailing_text}"
    == "only judges' initials or a civil or criminal case type may follow a docket number's sequence"
}

test "no error repeats any of the number" {
  problem = each(ParseError.all)
  expect not "{problem}".chars.any(c => c.is_digit())
}

test "a mistake gets the same error whatever the sequence is" {
  sequence = each("0", "7", "00123", "86753091", "9223372036854775807")
  expect parse("224-cv-{sequence}", window) fails :invalid_year
  expect parse("24 {sequence}", window) fails :missing_sequence
  expect parse("24-cr-{sequence}-2", window) fails :trailing_text
  expect parse("CR 24-cv-{sequence}", window) fails :conflicting_case_types
}

// The law on errors leaves these out, since they don't have a number's layout.
test "a text that goes wrong before its sequence gets the same error whatever that is" {
  sequence = each("0", "7", "00123", "86753091", "9".repeat(100))
  expect parse("(1:24-cv-{sequence})", window) fails :missing_year
  expect parse("\u{feff}24-cv-{sequence}", window) fails :missing_year
  expect parse("4/{sequence}", window) fails :invalid_year
  expect parse("24/{sequence}", window) fails :missing_sequence
  expect parse("24-cv-*{sequence}", window) fails :redacted
}
