// Recognizes branch numbers: 1234, #12, STORE 12, T-1234, 555-0199, and references such as *2K3LM1.

import ./spelling { Spelling }

const marker_words: List<Text> = ["store", "str", "branch", "unit", "no", "nr"]
const min_long_digits = 3

// A branch that `is_clear` ends the merchant's name even if more words follow it.
pub table Kind | points: Int | is_clear: Bool {
  attached     | -4          | false  // CAFE24 is more likely to be a name.
  short        | 4           | false
  long         | 40          | true
  marked       | 41          | true
}

pub data Branch { start: Size, kind: Kind }

// The letters from `start` to `end` are digits, and don't begin partway through a number.
pub spec fn is_number(description: Spelling, start: Int, end: Int) -> Bool {
  0 <= start < end <= description.size()
    and (description.is_word_edge(start) or not description.is_digit(start - 1))
    and every at in start..end { description.is_digit(at) }
}

// Returns each branch that could end just before the letter `end`. Only a plain number may start at
// `merchant`, and so leave no name.
pub fn ending_at(description: Spelling, merchant: Size, end: Size) -> List<Branch> {
  claim every number in merchant..end {
    if is_number(description, number, end) {
      any branch in result { branch.start == number }
    }
  }

  var branches = List<Branch>(), start = end
  while start > merchant and description.is_digit(start - 1) {
    start -= 1
    if description.runs_into(start) { continue }
    branches.push(Branch { start, kind: kind_of_number(description, start, end) })
  }

  if start < end and label_before(description, merchant, start, end) is some(labeled) {
    branches.push(labeled)
  }

  if reference_ending_at(description, merchant, end) is some(reference) { branches.push(reference) }
  branches
}

// Returns each clear branch that ends a word just before the letter `end`, and follows a name.
pub fn clear_ending_at(description: Spelling, merchant: Size, end: Size) -> List<Branch> {
  if not description.is_word_edge(end) { return [] }
  ending_at(description, merchant, end)
    .filter(branch => branch.kind.is_clear and branch.start > merchant)
}

// Returns where the last of those ends, up to the letter `limit`.
pub fn last_clear_end(description: Spelling, merchant: Size, limit: Size) -> Size? {
  for end in reverse merchant + 1..limit + 1 {
    if not clear_ending_at(description, merchant, end).is_empty() { return end }
  }

  none
}

fn kind_of_number(description: Spelling, start: Size, end: Size) -> Kind {
  if description.gap_before(start).has('#') { return :marked }
  if end - start >= min_long_digits { return :long }
  if description.is_word_edge(start) { :short } else { :attached }
}

// Extends the number at `number` to take in a marker word, or a single letter that's joined to it.
fn label_before(description: Spelling, merchant: Size, number: Size, end: Size) -> Branch? {
  start = try word_start(description, merchant, number)
  word = description.key_between(start, number)
  if marker_words.any(marker => marker.bytes == word) { return Branch { start, kind: :marked } }
  if number - start > 1 or description.gap_before(number) is not ("" | "-") { return none }
  Branch { start, kind: if end - number >= min_long_digits { :long } else { :short } }
}

// A reference is a word that has a digit and follows a * or a #.
fn reference_ending_at(description: Spelling, merchant: Size, end: Size) -> Branch? {
  start = try word_start(description, merchant, end)
  gap = description.gap_before(start)
  if not (gap.has('*') or gap.has('#')) { return none }
  for at in start..end {
    if description.is_digit(at) { return Branch { start, kind: :marked } }
  }

  none
}

// Returns the start of the word that ends at `end`, unless that's the merchant's first word.
fn word_start(description: Spelling, merchant: Size, end: Size) -> Size? {
  for start in reverse merchant + 1..end {
    if description.is_word_edge(start) { return start }
  }

  none
}
