test "case, accents, spaces and punctuation make no difference to a key" {
  expect key_of("McDonald's") == "mcdonalds"
  expect key_of("MC DONALDʼS™") == "mcdonalds"
  expect key_of("Café Zürich") == "cafezurich"
  expect key_of("Cafe\u{301} Straße") == "cafestrasse"
  expect key_of("７-Eleven") == "7eleven"
  expect key_of("ｶﾞｽﾄ 東京") == "ガスト東京"
  expect key_of(" *#- ").is_empty()
}

test "positions count letters, whatever their size in bytes" {
  spelling = Spelling("(Süß) *1 ")
  expect spelling.size() == 4
  expect spelling.key_between(1, 3) == "uss"
  expect [0, 1, 3, 4].map(at => "{spelling.gap_before(at)}") == ["(", "", ") *", " "]
  expect spelling.is_digit(3) and not spelling.is_digit(2)
}

test "an apostrophe doesn't end a word" {
  spelling = Spelling("AL'S B-Q")
  expect [0, 1, 2, 3, 4, 5].filter(at => spelling.is_word_edge(at)) == [0, 3, 4, 5]
}

test "a run of letters has the same key by itself as it has in its text" (text: Text) {
  spelling = Spelling(text)
  for at in 0..spelling.size() {
    expect key_of(text[spelling.start_of(at)..]) == spelling.key_between(at, spelling.size())
    expect key_of(text[..spelling.end_before(at)]) == spelling.key_between(0, at)
  }
}
