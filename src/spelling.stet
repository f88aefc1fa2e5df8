// Reduces text to its letters and digits, so that names can be compared however they're typed.

import text_search
import unicode

// The letters and digits of a name, in lower case and without accents.
pub type Key = List<u8>

// A letter or a digit, with its accents. `start` and `end` are offsets in the original text.
data Letter { start: Size, end: Size, key_start: Size }

// A text and its letters. Methods take positions that count letters, from 0 to `size()`.
pub type Spelling { pub readonly text: Str, pub readonly key: Key, letters: List<Letter> }
  claim every letter in @letters {
    letter.start <= letter.end and @text.is_boundary(letter.start) and @text.is_boundary(letter.end)
  }
  // The letters are in order, and each has at least one byte of the key.
  claim every i in 0..@letters.size {
    @letters[i].key_start + (@letters.size - i) <= @key.size and every j in i + 1..@letters.size {
      @letters[i].end <= @letters[j].start
        and @letters[i].key_start + (j - i) <= @letters[j].key_start
    }
  }

pub fn Spelling.new(text: Str) -> Spelling {
  claim result.text == text

  var key = List<u8>(), letters = List<Letter>(), start = 0
  for grapheme in unicode.graphemes(text) {
    end = start + grapheme.size
    key_start = key.size
    add_folded(edit key, text[start..end])
    if key.size > key_start { letters.push(Letter { start, end, key_start }) }
    start = end
  }

  Spelling { text, key, letters }
}

pub fn key_of(text: Str) -> Key { Spelling(text).key }

// Adds nothing for a space, a punctuation mark or a symbol.
fn add_folded(edit key: Key, grapheme: Str) {
  if grapheme.bytes is [byte] {
    if byte.is_letter() or byte.is_digit() { key.push(byte.lower_ascii()) }
  } else if has_letter(grapheme) {
    // Some letters fold to punctuation, as the apostrophe U+02BC does.
    folded = text_search.fold(unicode.nfkc(grapheme))
    if has_letter(folded) { key.extend(folded) }
  }
}

fn has_letter(text: Str) -> Bool {
  text.chars.any(c => unicode.is_letter(c) or unicode.is_digit(c))
}

pub fn Spelling.size(self) -> Size { @letters.size }

// The offset in the text at which a letter starts, or the text's size after the last letter.
pub fn Spelling.start_of(self, at: Size) -> Size {
  if at == @size() { @text.size } else { @letters[at].start }
}

// The offset in the text at which the previous letter ends, or 0 before the first letter.
pub fn Spelling.end_before(self, at: Size) -> Size {
  if at == 0 { 0 } else { @letters[at - 1].end }
}

// The spaces and punctuation between a letter and the previous one.
pub fn Spelling.gap_before(self, at: Size) -> Str { @text[@end_before(at)..@start_of(at)] }

// The same without its spaces.
pub fn Spelling.punctuation_before(self, at: Size) -> Text {
  unicode.words(@gap_before(at)).join("")
}

// The text from the letter `start` up to but not including `end`, without the gaps around it.
pub fn Spelling.text_between(self, start: Size, end: Size) -> Str {
  if start == end { "" } else { @text[@start_of(start)..@end_before(end)] }
}

// An apostrophe doesn't divide a word, so that JOE'S is one.
pub fn Spelling.is_word_edge(self, at: Size) -> Bool {
  at == 0 or at == @size() or @gap_before(at) is not ("" | "'" | "’" | "ʼ")
}

// Returns the end of the word that the letter `at` is in, or none if there's no such letter.
pub fn Spelling.word_end(self, at: Size) -> Size? {
  for end in at + 1..@size() + 1 {
    if @is_word_edge(end) { return end }
  }

  none
}

// Returns true if nothing shows that a word ends before this letter: there's no separator, and no
// change between letters and digits.
pub fn Spelling.runs_into(self, at: Size) -> Bool {
  not @is_word_edge(at) and @is_digit(at - 1) == @is_digit(at)
}

pub fn Spelling.is_digit(self, at: Size) -> Bool { @key[@letters[at].key_start].is_digit() }

// The key of the letters from `start` up to but not including `end`.
pub fn Spelling.key_between(self, start: Size, end: Size) -> [u8] {
  claim result.size >= end - start

  @key[@key_offset(start)..@key_offset(end)]
}

fn Spelling.key_offset(self, at: Size) -> Size {
  if at == @size() { @key.size } else { @letters[at].key_start }
}
