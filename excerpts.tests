test "each side has up to 20 characters, however many bytes they take" {
  c = each("x", "7", "é", "\u{301}", "\u{2013}", "\u{1f512}")
  count = each(0, 1, 19, 20, 21, 100)
  side = c.repeat(min(count, 20))
  expect cut(c.repeat(count), "24-7", c.repeat(count)) == "{side}24-7{side}"
}

test "a side stops at the nearest line feed, and at no other line break" {
  expect cut("a\nb\nc ", "24-7", " d\ne\nf") == "c 24-7 d"
  expect cut("a\n", "24-7", "\nb") == "24-7"

  c = each("\r", "\u{b}", "\u{c}", "\u{85}", "\u{2028}", "\u{2029}")
  expect cut("a{c}", "24-7", "{c}b") == "a 24-7 b"
}

test "the mention is given whole, however long it is" {
  zeros = "0".repeat(100)
  expect cut("a ", "24\n\ncv-\r\n{zeros}7", " b") == "a 24 cv- {zeros}7 b"
}

test "white space counts in full, and then each run is one space, or none at an end" {
  expect cut("abc{" ".repeat(19)}", "24-7", "{"\t".repeat(18)}def") == "c 24-7 de"
  expect cut(" \u{a0}a\t\u{3000} ", "24 \u{202f}cv 7", " \r\n") == "a 24 cv 7"
  expect cut("a{" ".repeat(20)}", "24-7", "{" ".repeat(20)}b") == "24-7"
}

test "any other character is kept" {
  c = each("\u{0}", "\u{1b}", "\u{200b}", "\u{feff}")
  expect cut(c, "24-7", c) == "{c}24-7{c}"
}
