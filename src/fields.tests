test "a code is two or three letters from A to Z, or five digits" {
  expect before_codes("JOES {each("US", "usa", "Wa", "98101")}", 1) == "JOES "

  text =
    "JOES {each("U", "YORK", "U5", "123", "9810", "981011", "9810A", "É", "ÉU", "U.S", "ＵＳ")}"
  expect before_codes(text, 1) == text
}

test "spaces come before each code, and only spaces after the last" {
  space = each(" ", "   ", "\t", "\u{a0}")
  expect before_codes("JOES,{space}WA{space}US{space}", 2) == "JOES,{space}"

  text = each("JOES WA US.", "JOES WA US *", "JOES WA, US", "JOES,WA US", "JOES WA US\u{301}")
  expect before_codes(text, 2) == text
}

test "just the last codes are taken, and none unless there are enough" {
  expect before_codes("JOES BAR WA US", 2) == "JOES BAR "
  expect before_codes("JOES YORK US", each(2, Int.max_value())) == "JOES YORK US"
}

test "the first word is never a code" {
  text = each("BP US", "  BP US", "* BP US", "US", " ", "")
  expect before_codes(text, 2) == text
  expect before_codes("BP US", 1) == "BP "
}
