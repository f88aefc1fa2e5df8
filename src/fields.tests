test "a name field's size is counted in characters" {
  expect name_field("CAFÉ MÜLLERYORK", 11) == "CAFÉ MÜLLER"
  expect name_field("CAFE\u{301} MYORK", 7) == "CAFE\u{301} M"
  expect name_field("JOES", each(4, 5, Int.max_value())) == "JOES"
  expect name_field("", 1) == ""
}

test "an accent stays with its letter, but doesn't lengthen padding" {
  expect name_field("PHO\u{31b}\u{309}YORK", each(3, 4, 5)) == "PHO\u{31b}\u{309}"
  expect name_field("CAFE\u{301}YORK", 3) == "CAF"
  expect name_field("JOES  \u{301}YORK", 6) == "JOES  "
}

test "a code is two or three letters from A to Z, or five digits" {
  expect before_codes("JOES {each("US", "usa", "Wa", "98101")}", 1) == "JOES "

  text =
    "JOES {each("U", "YORK", "U5", "123", "9810", "981011", "9810A", "É", "ÉU", "U.S", "ＵＳ")}"
  expect before_codes(text, 1) == text
}

test "spaces come before each code, and only spaces after the last" {
  space = each(" ", "   ", "\t", "\u{a0}")
  expect before_codes("JOES,{space}WA{space}US{space}", 2) == "JOES,{space}"

  text = each("JOES WA US.", "JOES WA US *", "JOES WA, US", "JOES,WA US", "JOES WA US\u{301}")
  expect before_codes(text, 2) == text
}

test "just the last codes are taken, and none unless there are enough" {
  expect before_codes("JOES BAR WA US", 2) == "JOES BAR "
  expect before_codes("JOES YORK US", each(2, Int.max_value())) == "JOES YORK US"
}

test "the first word is never a code" {
  text = each("BP US", "  BP US", "* BP US", "US", " ", "")
  expect before_codes(text, 2) == text
  expect before_codes("BP US", 1) == "BP "
}
