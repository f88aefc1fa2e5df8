// The parts from which tests generate names and descriptions.

// Few words, which overlap with each other, the prefixes and the towns.
pub type Word = blue | bluebell | bot | bottle | pay | paypal | sq | york | shire
pub type Name = List<Word> where 1 <= it.size <= 3

// Another few, which also spell codes and the starts of towns.
pub type ShortWord = blue | bluebell | san | f | lo | london | us | paypal | sumup
pub type ShortName = List<ShortWord> where 1 <= it.size <= 3

// How much of a name is left once it's cut off.
pub type Letters = Int where 6 <= it <= 20
pub type Width = Int where 1 <= it <= 30

pub fn spaced<W: Shown>(words: [W]) -> Text { words.map(word => "{word}").join(" ") }

pub fn unspaced(name: Name) -> Text { name.map(word => word.name.upper_ascii()).join("") }

pub table Opening  | text: Str {
  direct           | ""
  square           | "SQ *"
  stacked          | "PAYPAL *SQ*"
  unpunctuated     | "SUMUP "
  lost_punctuation | "PAYPAL GOOGLE "
}

// Prefixes that have lost their punctuation stay in the merchant piece.
pub type IntermediaryText = Opening where it is not :lost_punctuation

// No town here is a `Word`, which would make it some generated partner's full name.
pub table Ending  | text: Str {
  bare            | ""
  town            | " SEATTLE"
  short_town      | " BATH"
  run_in          | "LONDON"
  run_in_region   | "SEATTLE WA"
  run_in_number   | "1234LONDON"
  branch          | " #12 BATH"
  branch_and_city | " #12 SAN FRANCISCO"
}

pub table Oddity | text: Str {
  prefix         | "SQ *"
  padding        | "    "
  branch         | " #12"
  zip_code       | " 98101"
  accent         | "\u{301}"
  voicing        | "ﾞ"        // an accent that counts as a letter
  prepended      | "\u{600}"  // It combines with the character after it.
  sharp_s        | "ß"
}

pub type Fragment<W> =
  | text(Text)
  | word(W)
  | number(u16)
  | opening(Opening)
  | ending(Ending)
  | oddity(Oddity)

pub type Fragments = List<Fragment<ShortWord>> where it.size <= 8

pub fn joined<W: Shown>(fragments: [Fragment<W>]) -> Text {
  fragments
    .map(fragment => match fragment {
      :text(anything) => anything
      :word(word) => " {word}"
      :number(number) => "{number}"
      :opening(opening) => opening.text
      :ending(ending) => ending.text
      :oddity(oddity) => oddity.text
    })
    .join("")
}

expect spaced([Word.blue, :bot]) == "blue bot"
