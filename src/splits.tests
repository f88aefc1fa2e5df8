import ./pieces
import ./samples { outline, sample_lists }

fn best(text: Str) -> Text {
  description = Spelling(text)
  splits = possible_splits(description, sample_lists(), 6)
  split = splits.max_by(split => split.weight()) else panic("there's always a split")
  outline(pieces.cut(description, split.cuts))
}

test "a listed prefix is the intermediary, however it's spaced" {
  expect best(each("SQ *JOES", "SQ*JOES", " SQ * JOES")) == "SQ|JOES||"
  expect best(each("SumUp JOES", "SumUp  *JOES", "SumUp_JOES")) == "SumUp|JOES||"
  expect best("PAYPAL *") == "PAYPAL|||"
}

test "a prefix needs its mark, and has to end a word" {
  expect best("SP PLUS PARKING") == "|SP PLUS PARKING||"
  expect best("SPAR *LOCAL") == "|SPAR *LOCAL||"
  expect best("SUMUPTOWN") == "|SUMUPTOWN||"
}

test "prefixes can be stacked, and the longest is taken" {
  expect best("PAYPAL *SQ *JOES") == "PAYPAL *SQ|JOES||"
  expect best("PAYPAL *EBAY *JOES") == "PAYPAL *EBAY|JOES||"
}

test "the longest listed town at the end is the town" {
  expect best("JOES YORK") == "|JOES||YORK"
  expect best("JOES NEW YORK NY") == "|JOES||NEW YORK NY"
  expect best("LONDON DELI ZURICH") == "|LONDON DELI||ZURICH"
  expect best("SQ *LONDON") == "SQ|||LONDON"
}

test "a town may be cut off" {
  expect best("JOES SAN FRANC") == "|JOES||SAN FRANC"
  expect best("JOES SEATTLE W") == "|JOES||SEATTLE W"
  expect best("JOES FISH") == "|JOES FISH||"
}

test "a long name may run into the town" {
  expect best("JOES PIZZERLONDON") == "|JOES PIZZER||LONDON"
  expect best("JOES PIZZANEW YORK") == "|JOES PIZZA||NEW YORK"
  expect best("SABBATH") == "|SABBATH||"
  expect best("SIMPLY LOVELY") == "|SIMPLY LOVELY||"
}

test "a description may have no letters" { expect best(each("", "  ", "***")) == "|||" }
