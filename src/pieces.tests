test "each piece has the separator that comes before it" {
  pieces = cut(Spelling(" SQ *CAFÉ #12 ZÜRICH. "), Cuts { merchant: 2, branch: 6, town: 8 })
  expect pieces.cells() == [" ", "SQ", " *", "CAFÉ", " #", "12", " ", "ZÜRICH", ". "]
  expect pieces.cells().size == column_names.size
}

test "a missing piece has no separator" {
  expect cut(Spelling("*AB CD"), Cuts { merchant: 0, branch: 2, town: 2 }).cells()
    == ["", "", "*", "AB", "", "", " ", "CD", ""]
  expect cut(Spelling(" * "), Cuts { merchant: 0, branch: 0, town: 0 }).cells()
    == ["", "", "", "", "", "", "", "", " * "]
}

test "any cuts give back the text" (text: Text, picks: [u8; 3]) {
  description = Spelling(text)
  at = picks.map(pick => Int(pick) % (description.size() + 1)).sorted()
  expect cut(description, Cuts { merchant: at[0], branch: at[1], town: at[2] }).cells().join("")
    == text
}
