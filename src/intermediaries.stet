// Finds the listed prefixes at the start of a description.

import ./lists { Lists }
import ./pieces { Cuts }
import ./spelling { Spelling }

// The letters from `start` to `end` are a listed prefix that ends a word. If it's listed with
// punctuation, that follows it.
pub spec fn is_prefix_as_listed(description: Spelling, start: Int, end: Int, lists: Lists) -> Bool {
  0 <= start < end <= description.size()
    and description.is_word_edge(end)
    and any prefix in lists.prefixes.entries {
      prefix.key == description.key_between(start, end)
        and description.punctuation_before(end).starts_with(prefix.value)
    }
}

// The letters before `end` are such prefixes, one after another, or there are none.
pub spec fn is_intermediary(description: Spelling, end: Int, lists: Lists) -> Bool {
  decreases max(end, 0)

  end == 0 or any start in 0..end {
    is_prefix_as_listed(description, start, end, lists)
      and is_intermediary(description, start, lists)
  }
}

// Where the last prefix starts, and where it ends. Both are 0 if there's no intermediary.
pub data Intermediary { last_prefix: Size, end: Size }

// Finds the listed prefixes at the start. One intermediary may pass a payment to another, so there
// can be several.
pub fn find(description: Spelling, lists: Lists) -> Intermediary {
  // The intermediary is nothing but prefixes, and none is left at the start of what follows it.
  claim result.end <= description.size() and is_intermediary(description, result.end, lists)
  claim every next in result.end..=description.size() {
    not is_prefix_as_listed(description, result.end, next, lists)
  }

  claim is_intermediary(description, result.last_prefix, lists)
    and (result.end == 0 or is_prefix_as_listed(description, result.last_prefix, result.end, lists))

  var last_prefix: Size = 0, end: Size = 0
  while end_as_listed(description, end, lists) is some(next) {
    invariant end <= description.size() and is_intermediary(description, end, lists)
    invariant is_intermediary(description, last_prefix, lists)
    invariant end == 0 or is_prefix_as_listed(description, last_prefix, end, lists)

    last_prefix = end
    end = next
  }

  Intermediary { last_prefix, end }
}

fn end_as_listed(description: Spelling, start: Size, lists: Lists) -> Size? {
  claim if result is some(end) { is_prefix_as_listed(description, start, end, lists) }
  claim every longer in (result else start) + 1..=description.size() {
    not is_prefix_as_listed(description, start, longer, lists)
  }

  longest_prefix_end(
    description,
    start,
    lists,
    end => description.is_word_edge(end),
    (end, punctuation) => description.punctuation_before(end).starts_with(punctuation),
  )
}

// A prefix that's listed with punctuation begins at `start`, and has that punctuation.
pub spec fn has_punctuated_prefix(description: Spelling, start: Int, lists: Lists) -> Bool {
  0 <= start and any end in start + 1..=description.size() {
    description.is_word_edge(end) and any prefix in lists.prefixes.entries {
      prefix.key == description.key_between(start, end)
        and prefix.value.size > 0
        and description.punctuation_before(end).starts_with(prefix.value)
    }
  }
}

// Returns true if the prefix at `start` may be the first word of a name. If CLOVER is listed
// both with a * and without, it may in CLOVER FOOD LAB, but not in CLOVER *FOOD LAB.
pub fn may_begin_name(description: Spelling, start: Size, lists: Lists) -> Bool {
  claim result == not has_punctuated_prefix(description, start, lists)

  punctuated_end = longest_prefix_end(
    description,
    start,
    lists,
    end => description.is_word_edge(end),
    (end, punctuation) => not punctuation.is_empty()
      and description.punctuation_before(end).starts_with(punctuation),
  )
  punctuated_end is none
}

// The letters before `end` are listed prefixes, with their punctuation or without, that each end a
// word.
pub spec fn is_opening(description: Spelling, end: Int, lists: Lists) -> Bool {
  decreases max(end, 0)

  0 < end <= description.size() and description.is_word_edge(end) and any start in 0..end {
    (start == 0 or is_opening(description, start, lists))
      and any prefix in lists.prefixes.entries { prefix.key == description.key_between(start, end) }
  }
}

// Returns where the prefixes that open a description end, with their punctuation or without. Any of
// them may lead on to the next, since a longer one can hide the start of another.
pub fn opening_end(description: Spelling, lists: Lists) -> Size {
  claim result == 0 or is_opening(description, result, lists)
  claim every end in 0..=description.size() {
    if is_opening(description, end, lists) { end <= result }
  }

  var ends = Set<Size>(), reach: Size = 0, end: Size = 0
  while end < min(description.size(), reach + lists.prefixes.longest_key) {
    invariant reach <= end <= description.size()
    invariant reach == 0 or is_opening(description, reach, lists)
    invariant every done: Size {
      ends.has(done) == (done <= end and is_opening(description, done, lists))
    }

    invariant every done in 0..=end {
      if is_opening(description, done, lists) { done <= reach }
    }

    spec reach_before = reach
    end += 1
    if not description.is_word_edge(end) { continue }
    for start in max(0, end - lists.prefixes.longest_key)..end {
      invariant reach == reach_before or (reach == end and is_opening(description, end, lists))
      invariant every done in 0..start {
        every prefix in lists.prefixes.entries {
          if (done == 0 or is_opening(description, done, lists))
              and prefix.key == description.key_between(done, end) {
            reach == end
          }
        }
      }

      if (start == 0 or ends.has(start))
          and not lists.prefixes.named(description.key_between(start, end)).is_empty() {
        reach = end
      }
    }

    prove (reach == end) == is_opening(description, end, lists)
    if reach == end { ends.add(end) }
  }

  reach
}

// The letters from `start` to `end` are a listed prefix, with its punctuation or without. Each of
// its ends is between two words or two pieces.
pub spec fn is_prefix(
  description: Spelling,
  cuts: Cuts,
  start: Int,
  end: Int,
  lists: Lists,
) -> Bool {
  0 <= start < end <= description.size()
    and (description.is_word_edge(start)
      or start == cuts.merchant
      or start == cuts.branch
      or start == cuts.town)
    and (description.is_word_edge(end)
      or end == cuts.merchant
      or end == cuts.branch
      or end == cuts.town)
    and any prefix in lists.prefixes.entries { prefix.key == description.key_between(start, end) }
}

// The letters before `end` are such prefixes, one after another, or the intermediary and then
// those.
pub spec fn is_only_prefixes(description: Spelling, cuts: Cuts, end: Int, lists: Lists) -> Bool {
  decreases max(end, 0)

  end == 0 or end == cuts.merchant or any start in 0..end {
    is_prefix(description, cuts, start, end, lists)
      and is_only_prefixes(description, cuts, start, lists)
  }
}

// No prefix, even one without its punctuation, reaches into the merchant piece from its start or
// before.
pub spec fn is_clear_of_prefixes(description: Spelling, cuts: Cuts, lists: Lists) -> Bool {
  every start in 0..=cuts.merchant {
    every end in cuts.merchant + 1..=description.size() {
      not is_prefix(description, cuts, start, end, lists)
    }
  }
}

// A prefix without its punctuation stays in the merchant piece, since it may begin a name such as
// SP Plus, but it's no evidence of one. Returns where the letters that are evidence start, which
// may be past the end of that piece.
pub fn evidence_start(description: Spelling, cuts: Cuts, lists: Lists) -> Size {
  claim result >= cuts.merchant
  claim if is_clear_of_prefixes(description, cuts, lists) { result == cuts.merchant }
  claim every end in 0..=description.size() {
    if is_only_prefixes(description, cuts, end, lists) { end <= result }
  }

  // This starts at the very beginning, as the longest prefix can hide one that overlaps it.
  var reach = cuts.merchant, start: Size = 0
  while start <= reach {
    invariant reach >= cuts.merchant
    invariant if is_clear_of_prefixes(description, cuts, lists) { reach == cuts.merchant }
    invariant every done in 0..start {
      every end in 0..=description.size() {
        if is_prefix(description, cuts, done, end, lists) { end <= reach }
      }
    }

    if prefix_end(description, cuts, start, lists) is some(end) { reach = max(reach, end) }
    start += 1
  }

  reach
}

fn prefix_end(description: Spelling, cuts: Cuts, start: Size, lists: Lists) -> Size? {
  claim if result is some(end) { is_prefix(description, cuts, start, end, lists) }
  claim every longer in (result else start) + 1..=description.size() {
    not is_prefix(description, cuts, start, longer, lists)
  }

  if not is_edge(description, cuts, start) { return none }
  longest_prefix_end(
    description,
    start,
    lists,
    end => is_edge(description, cuts, end),
    (_, _) => true,
  )
}

// A prefix can run into a branch or a town, as a name can.
pub fn is_edge(description: Spelling, cuts: Cuts, at: Size) -> Bool {
  at == cuts.merchant or at == cuts.branch or at == cuts.town or description.is_word_edge(at)
}

// The letters from `merchant` to `end` are a listed prefix, and then any more prefixes and digits.
// Nothing has to separate them.
pub spec fn is_run_of_prefixes(
  description: Spelling,
  merchant: Int,
  end: Int,
  lists: Lists,
) -> Bool {
  decreases max(end, 0)

  0 <= merchant < end <= description.size()
    and ((description.is_digit(end - 1)
        and is_run_of_prefixes(description, merchant, end - 1, lists))
      or any start in merchant..end {
        (start == merchant or is_run_of_prefixes(description, merchant, start, lists))
          and any prefix in lists.prefixes.entries {
            prefix.key == description.key_between(start, end)
          }
      })
}

// Returns each place in the merchant piece where such a run ends.
pub fn run_ends(description: Spelling, cuts: Cuts, lists: Lists) -> Set<Size> {
  require cuts.branch <= description.size()
  claim every end: Size {
    result.has(end)
      == (end <= cuts.branch and is_run_of_prefixes(description, cuts.merchant, end, lists))
  }

  var ends = Set<Size>()
  for end in cuts.merchant + 1..cuts.branch + 1 {
    invariant every done: Size {
      ends.has(done) == (done < end and is_run_of_prefixes(description, cuts.merchant, done, lists))
    }

    var is_end = description.is_digit(end - 1) and ends.has(end - 1)
    for start in max(cuts.merchant, end - lists.prefixes.longest_key)..end {
      invariant if is_end { is_run_of_prefixes(description, cuts.merchant, end, lists) }
      invariant if description.is_digit(end - 1) and ends.has(end - 1) { is_end }
      invariant every done in cuts.merchant..start {
        every prefix in lists.prefixes.entries {
          if (done == cuts.merchant or is_run_of_prefixes(description, cuts.merchant, done, lists))
              and prefix.key == description.key_between(done, end) {
            is_end
          }
        }
      }

      if (start == cuts.merchant or ends.has(start))
          and not lists.prefixes.named(description.key_between(start, end)).is_empty() {
        is_end = true
      }
    }

    prove is_end == is_run_of_prefixes(description, cuts.merchant, end, lists)
    if is_end { ends.add(end) }
  }

  ends
}

// Returns the end of the longest prefix at `start` that ends where it `may_end`, and whose listed
// punctuation `is_accepted` there.
fn longest_prefix_end(
  description: Spelling,
  start: Size,
  lists: Lists,
  may_end: fn(Size) -> Bool,
  is_accepted: fn(Size, Str) -> Bool,
) -> Size? {
  last = min(description.size(), start + lists.prefixes.longest_key)
  for end in reverse start + 1..last + 1 {
    if not may_end(end) { continue }
    for prefix in lists.prefixes.named(description.key_between(start, end)) {
      if is_accepted(end, prefix.value) { return end }
    }
  }

  none
}
