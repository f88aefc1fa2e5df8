// Finds the part of a description that's judged. What follows it only ever joins the town piece.

import unicode
import ./cutoff { Count }
import ./spelling { key_of }

// Returns the first `size` characters, and any more accents of a letter that ends them.
pub fn name_field(description: Str, size: Count) -> Str {
  claim description.starts_with(result)

  // Whatever follows, it's just those characters, unless the next one combines with them.
  claim {
    first = description.first_chars(size)
    if unicode.grapheme_start(description, first.size) == first.size { result == first }
  }

  field = description.first_chars(size)
  start = unicode.grapheme_start(description, field.size)

  // An accent on the padding would make the field look full.
  if key_of(field[start..]).is_empty() { return field }
  description[..start + unicode.first_graphemes(description[start..], 1).size]
}

// The bytes from `start` to `end` are a code, as README.md defines it.
spec fn spells_code(text: [u8], start: Int, end: Int) -> Bool {
  0 <= start <= end <= text.size
    and ((2 <= end - start <= 3 and every at in start..end { text[at] is 'A'..='Z' | 'a'..='z' })
      or (end - start == 5 and every at in start..end { text[at] is '0'..='9' }))
}

// A code starts at `start`, after a plain space, and only those follow it up to `limit`.
spec fn ends_in_code(text: [u8], start: Int, limit: Int) -> Bool {
  0 < start < limit <= text.size and text[start - 1] == ' ' and any end in start..=limit {
    spells_code(text, start, end) and every at in end..limit { text[at] == ' ' }
  }
}

// The bytes from `start` to `limit` are `count` such codes.
spec fn ends_in_codes(text: [u8], start: Int, limit: Int, count: Int) -> Bool {
  decreases max(count, 0)

  if count <= 0 { return start == limit }
  any last in 0..limit {
    ends_in_code(text, last, limit) and ends_in_codes(text, start, last, count - 1)
  }
}

// Returns what comes before the last `count` codes, or all of a description that has fewer.
pub fn before_codes(description: Str, count: Count) -> Str {
  claim description.starts_with(result)

  // Whichever codes they are, it's just what comes before them.
  claim every start in 0..=description.size {
    if ends_in_codes(description, start, description.size, count)
        and description.is_boundary(start)
        and not key_of(description[..start]).is_empty() {
      result == description[..start]
    }
  }

  var end: Size = description.size
  for taken in 0..count {
    invariant every start in 0..=description.size {
      if ends_in_codes(description, start, description.size, count) {
        ends_in_codes(description, start, end, count - taken)
      }
    }

    end = last_code_start(description, end) else return description
  }

  rest = description[..end]

  // The first word is never a code.
  if key_of(rest).is_empty() { description } else { rest }
}

fn last_code_start(description: Str, limit: Size) -> Size? {
  claim if result is some(found) { found <= limit }
  claim every code in 0..limit {
    if ends_in_code(description, code, limit) { result is some(found) and found == code }
  }

  end = run_start(description, limit, of_spaces: true)
  start = run_start(description, end, of_spaces: false)
  if is_code(description[start..end]) { start } else { none }
}

// Returns the start of the run of spaces, or of other characters, that ends at the byte `end`.
fn run_start(text: Str, end: Size, of_spaces: Bool) -> Size {
  require end <= text.size
  claim result <= end and every at in result..end {
    if text[at] < 128 { Char(text[at]).is_space() == of_spaces }
  }

  claim if result > 0 and text[result - 1] < 128 { Char(text[result - 1]).is_space() != of_spaces }

  var rest = text[..end], start = end
  while rest.next_back() is some(last) and last.is_space() == of_spaces {
    invariant start <= end and rest.bytes == text.bytes[..start]

    start = rest.size
  }

  start
}

fn is_code(word: Str) -> Bool {
  match word.size {
    2 | 3 => word.bytes.all(byte => byte.is_letter())
    5 => word.bytes.all(byte => byte.is_digit())
    else => false
  }
}
