// Recognizes branch numbers: 1234, #12, STORE 12, T-1234, 555-0199, and references such as *2K3LM1.

import ./spelling { Spelling }

const marker_words: List<Text> = ["store", "str", "branch", "unit", "no", "nr"]
const min_long_digits = 3
const min_phone_digits = 7

// A branch that `is_clear` ends the merchant's name even if more words follow it.
pub table Kind | points: Int | is_clear: Bool {
  attached     | -4          | false  // CAFE24 is more likely to be a name.
  short        | 4           | false
  long         | 40          | true
  marked       | 1000        | true  // It outweighs any town that the words after it run into.
}

pub data Branch { start: Size, end: Size, kind: Kind }

// The letters from `start` to `end` are digits, and don't begin partway through a number.
pub spec fn is_number(description: Spelling, start: Int, end: Int) -> Bool {
  0 <= start < end <= description.size()
    and (description.is_word_edge(start) or not description.is_digit(start - 1))
    and every at in start..end { description.is_digit(at) }
}

// The letters from `start` to `end` are one word that may mark a branch, whole or cut off.
pub spec fn is_start_of_marker(description: Spelling, start: Int, end: Int) -> Bool {
  markers: [Str] = ["store", "str", "branch", "unit", "no", "nr"]
  0 <= start < end <= description.size()
    and description.is_word_edge(start)
    and (every at in start + 1..end { not description.is_word_edge(at) })
    and any marker in markers {
      marker.bytes.starts_with(description.key_between(start, end))
    }
}

// Returns where the word that ends at `end` starts, if it's such a word and follows a name.
pub fn marker_start(description: Spelling, merchant: Size, end: Size) -> Size? {
  require end <= description.size()
  claim every start in 0..end {
    (result == start) == (start > merchant and is_start_of_marker(description, start, end))
  }

  claim if result is some(start) { start < end }

  start = try word_start(description, merchant, end)
  word = description.key_between(start, end)
  if marker_words.any(marker => marker.bytes.starts_with(word)) { start } else { none }
}

// Returns each branch that could end just before the letter `end`. Only a plain number may start at
// `merchant`, and so leave no name.
pub fn ending_at(description: Spelling, merchant: Size, end: Size) -> List<Branch> {
  claim every number in merchant..end {
    if is_number(description, number, end) {
      any branch in result { branch.start == number }
    }
  }

  var branches = List<Branch>(), start = end
  while start > merchant and description.is_digit(start - 1) {
    start -= 1
    if description.runs_into(start) { continue }
    branches.push(Branch { start, end, kind: kind_of_number(description, start, end) })
  }

  if start < end and with_marker_or_letter(description, merchant, start, end) is some(longer) {
    branches.push(longer)
  }

  if reference_ending_at(description, merchant, end) is some(reference) { branches.push(reference) }
  branches
}

// Returns the branches that may end a name, though an address follows them up to the letter
// `limit`. Those are the last clear branch and the last marked one.
pub fn before_address(description: Spelling, merchant: Size, limit: Size) -> List<Branch> {
  clear = last_clear(description, merchant, limit)
  var found = clear.filter(branch => branch.end < limit)
  if clear.is_empty() or clear.any(branch => branch.kind is :marked) { return found }

  for marked in last_marked(description, merchant, clear[0].end) {
    is_last = clear.any(branch => branch.start == marked.start)
    found.push(Branch { ..marked, end: number_end(description, marked, is_last) })
  }

  found
}

// Returns where a branch ends with the digits that go straight on from it, as in *800-555-0199. If
// those make the last clear branch, it takes them all. If another comes later, only a plain number
// goes on, and it needs a phone number's digits to cross a space: *12 34 HWY 101 has the branch 12.
fn number_end(description: Spelling, branch: Branch, is_last: Bool) -> Size {
  if not (is_last or is_all_digits(description, branch)) { return branch.end }

  var end = branch.end, has_space = false
  for at in branch.end..description.size() {
    if not description.is_digit(at) { break }
    may_cross_space = is_last or at + 1 - branch.start >= min_phone_digits
    if not may_cross_space and description.gap_before(at).chars.any(c => c.is_space()) {
      has_space = true
    }

    if (may_cross_space or not has_space) and description.is_word_edge(at + 1) { end = at + 1 }
  }

  end
}

fn is_all_digits(description: Spelling, branch: Branch) -> Bool {
  for at in branch.start..branch.end {
    if not description.is_digit(at) { return false }
  }

  true
}

// Returns each way to read the last clear branch. It ends a word, unless `limit` is inside one.
fn last_clear(description: Spelling, merchant: Size, limit: Size) -> List<Branch> {
  if not description.is_word_edge(limit) { return clear_ending_at(description, merchant, limit) }
  for end in reverse merchant + 1..limit + 1 {
    if not description.is_word_edge(end) { continue }
    clear = clear_ending_at(description, merchant, end)
    if not clear.is_empty() { return clear }
  }

  []
}

// Returns each way to read the last marked branch that ends a word. STORE 123 may be just 123, so
// that it can follow Apple Store.
fn last_marked(description: Spelling, merchant: Size, limit: Size) -> List<Branch> {
  var unmarked_from = limit
  for end in reverse merchant + 1..limit + 1 {
    if not description.is_word_edge(end) { continue }

    // Reading a long run of numbers again from each of its words would take quadratic time.
    if end > unmarked_from and reference_ending_at(description, merchant, end) is none { continue }
    clear = clear_ending_at(description, merchant, end)
    marked = clear.filter(branch => branch.kind is :marked)
    if first_start(marked) is some(start) { return clear.filter(branch => branch.start >= start) }
    unmarked_from = first_start(clear) else end
  }

  []
}

fn first_start(branches: [Branch]) -> Size? { branches.map(branch => branch.start).min() }

// Returns each clear branch that ends just before the letter `end`, and follows a name.
fn clear_ending_at(description: Spelling, merchant: Size, end: Size) -> List<Branch> {
  ending_at(description, merchant, end)
    .filter(branch => branch.kind.is_clear and branch.start > merchant)
}

fn kind_of_number(description: Spelling, start: Size, end: Size) -> Kind {
  if description.gap_before(start).has('#') { return :marked }
  if end - start >= min_long_digits { return :long }
  if description.is_word_edge(start) { :short } else { :attached }
}

// Extends the number at `number` to take in a marker word, or a single letter that's joined to it.
fn with_marker_or_letter(
  description: Spelling,
  merchant: Size,
  number: Size,
  end: Size,
) -> Branch? {
  start = try word_start(description, merchant, number)
  word = description.key_between(start, number)
  if marker_words.any(marker => marker.bytes == word) {
    return Branch { start, end, kind: :marked }
  }

  if number - start > 1 or description.gap_before(number) is not ("" | "-") { return none }
  Branch { start, end, kind: if end - number >= min_long_digits { :long } else { :short } }
}

// A reference is a word that has a digit and follows a * or a #.
fn reference_ending_at(description: Spelling, merchant: Size, end: Size) -> Branch? {
  start = try word_start(description, merchant, end)
  gap = description.gap_before(start)
  if not (gap.has('*') or gap.has('#')) { return none }
  for at in start..end {
    if description.is_digit(at) { return Branch { start, end, kind: :marked } }
  }

  none
}

// Returns the start of the word that ends at `end`, unless that's the merchant's first word.
fn word_start(description: Spelling, merchant: Size, end: Size) -> Size? {
  for start in reverse merchant + 1..end {
    if description.is_word_edge(start) { return start }
  }

  none
}
