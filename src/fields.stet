// Finds the part of a description that's judged. What follows it only ever joins the town piece.

import unicode
import ./cutoff { Count }
import ./spelling { key_of }

// Returns the first `size` characters, and any more accents of a letter that ends them.
pub fn name_field(description: Str, size: Count) -> Str {
  field = description.first_chars(size)
  start = unicode.grapheme_start(description, field.size)

  // An accent on the padding would make the field look full.
  if key_of(field[start..]).is_empty() { return field }
  description[..start + unicode.first_graphemes(description[start..], 1).size]
}

// Returns what comes before the last `count` codes, or all of a description that has fewer.
pub fn before_codes(description: Str, count: Count) -> Str {
  var rest = description
  for _ in 0..count { rest = before_last_code(rest) else return description }

  // The first word is never a code.
  if key_of(rest).is_empty() { description } else { rest }
}

fn before_last_code(text: Str) -> Str? {
  (trimmed, _) = unicode.split_suffix_where(text, c => c.is_space())
  (rest, word) = unicode.split_suffix_where(trimmed, c => not c.is_space())
  if is_code(word) { rest } else { none }
}

fn is_code(word: Str) -> Bool {
  match word.size {
    2 | 3 => word.bytes.all(byte => byte.is_letter())
    5 => word.bytes.all(byte => byte.is_digit())
    else => false
  }
}
