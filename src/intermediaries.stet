// Finds the listed prefixes at the start of a description.
//
// The rules need four kinds of run of prefixes. The strictest is labeled as the intermediary. The
// looser ones keep a prefix that has been mangled from earning a match.
//
//   Run               Punctuation  A prefix ends              Starts at           Found by
//   is_intermediary   as listed    a word                     the start           find
//   is_opening        optional     a word                     the start           opening_end
//   is_only_prefixes  optional     a word or a piece          the start, or the   evidence_start
//                                                             merchant piece
//   is_run_together   optional     anywhere, or with digits   the merchant piece  ends_run_together
//
// - The intermediary is the piece of that name: the PAYPAL *SQ of PAYPAL *SQ *JOES.
// - No code starts inside the opening, so the PAY of AMAZON PAY isn't one.
// - Letters that are only prefixes don't count toward a match, as in PAYPAL GOOGLE1234.
// - Prefixes that are run together aren't a shortened name, as in PAYPALGOOGLE or PAYPAL24.

import ./lists { Lists }
import ./pieces { Cuts }
import ./spelling { Spelling }

// The letters before `end` are prefixes as listed, one after another, or there are none.
pub spec fn is_intermediary(description: Spelling, end: Int, lists: Lists) -> Bool {
  decreases max(end, 0)

  end == 0 or any start in 0..end {
    is_prefix_as_listed(description, start, end, lists)
      and is_intermediary(description, start, lists)
  }
}

// The letters before `end` are listed prefixes, with their punctuation or without, that each end a
// word.
pub spec fn is_opening(description: Spelling, end: Int, lists: Lists) -> Bool {
  decreases max(end, 0)

  0 < end <= description.size() and description.is_word_edge(end) and any start in 0..end {
    (start == 0 or is_opening(description, start, lists))
      and any prefix in lists.prefixes.entries { prefix.key == description.key_between(start, end) }
  }
}

// The letters before `end` are prefixes that each end a word or a piece, or the intermediary and
// then those.
pub spec fn is_only_prefixes(description: Spelling, cuts: Cuts, end: Int, lists: Lists) -> Bool {
  decreases max(end, 0)

  end == 0 or end == cuts.merchant or any start in 0..end {
    is_prefix(description, cuts, start, end, lists)
      and is_only_prefixes(description, cuts, start, lists)
  }
}

// The letters from `merchant` to `end` are a listed prefix, and then any more prefixes and digits.
// Nothing has to separate them.
pub spec fn is_run_together(description: Spelling, merchant: Int, end: Int, lists: Lists) -> Bool {
  decreases max(end, 0)

  0 <= merchant < end <= description.size()
    and ((description.is_digit(end - 1) and is_run_together(description, merchant, end - 1, lists))
      or any start in merchant..end {
        (start == merchant or is_run_together(description, merchant, start, lists))
          and any prefix in lists.prefixes.entries {
            prefix.key == description.key_between(start, end)
          }
      })
}

// The letters from `start` to `end` are a listed prefix that ends a word. If it's listed with
// punctuation, that follows it.
pub spec fn is_prefix_as_listed(description: Spelling, start: Int, end: Int, lists: Lists) -> Bool {
  0 <= start < end <= description.size()
    and description.is_word_edge(end)
    and any prefix in lists.prefixes.entries {
      prefix.key == description.key_between(start, end)
        and description.punctuation_before(end).starts_with(prefix.value)
    }
}

// No such prefix goes from `start` to beyond `limit`.
pub spec fn is_none_longer(description: Spelling, start: Int, limit: Int, lists: Lists) -> Bool {
  every end in limit + 1..=description.size() {
    not is_prefix_as_listed(description, start, end, lists)
  }
}

// A prefix that's listed with punctuation begins at `start`, and has that punctuation.
pub spec fn has_punctuated_prefix(description: Spelling, start: Int, lists: Lists) -> Bool {
  0 <= start and any end in start + 1..=description.size() {
    description.is_word_edge(end) and any prefix in lists.prefixes.entries {
      prefix.key == description.key_between(start, end)
        and prefix.value.size > 0
        and description.punctuation_before(end).starts_with(prefix.value)
    }
  }
}

// The letters from `start` to `end` are a listed prefix, with its punctuation or without. Each of
// its ends is between two words or two pieces.
pub spec fn is_prefix(
  description: Spelling,
  cuts: Cuts,
  start: Int,
  end: Int,
  lists: Lists,
) -> Bool {
  0 <= start < end <= description.size()
    and (description.is_word_edge(start)
      or start == cuts.merchant
      or start == cuts.branch
      or start == cuts.town)
    and (description.is_word_edge(end)
      or end == cuts.merchant
      or end == cuts.branch
      or end == cuts.town)
    and any prefix in lists.prefixes.entries { prefix.key == description.key_between(start, end) }
}

// No prefix, even one without its punctuation, reaches into the merchant piece from its start or
// before.
pub spec fn is_clear_of_prefixes(description: Spelling, cuts: Cuts, lists: Lists) -> Bool {
  every start in 0..=cuts.merchant {
    every end in cuts.merchant + 1..=description.size() {
      not is_prefix(description, cuts, start, end, lists)
    }
  }
}

// Where the last prefix starts, and where it ends. Both are 0 if there's no intermediary.
pub data Intermediary { last_prefix: Size, end: Size }

pub spec fn Intermediary.has_last_prefix_in(self, description: Spelling, lists: Lists) -> Bool {
  is_intermediary(description, @last_prefix, lists)
    and (@end == 0
      or (is_prefix_as_listed(description, @last_prefix, @end, lists)
        and is_none_longer(description, @last_prefix, @end, lists)))
}

// Finds the listed prefixes at the start. One intermediary may pass a payment to another, so there
// can be several.
pub fn find(description: Spelling, lists: Lists) -> Intermediary {
  // The intermediary is nothing but prefixes, and none is left at the start of what follows it.
  claim result.end <= description.size() and is_intermediary(description, result.end, lists)
  claim every next in result.end..=description.size() {
    not is_prefix_as_listed(description, result.end, next, lists)
  }

  claim result.has_last_prefix_in(description, lists)

  var last_prefix: Size = 0, end: Size = 0
  while end_as_listed(description, end, lists) is some(next) {
    invariant end <= description.size() and is_intermediary(description, end, lists)
    invariant is_intermediary(description, last_prefix, lists)
    invariant end == 0 or is_prefix_as_listed(description, last_prefix, end, lists)
    invariant end == 0 or is_none_longer(description, last_prefix, end, lists)

    last_prefix = end
    end = next
  }

  Intermediary { last_prefix, end }
}

fn end_as_listed(description: Spelling, start: Size, lists: Lists) -> Size? {
  claim if result is some(end) { is_prefix_as_listed(description, start, end, lists) }
  claim every longer in (result else start) + 1..=description.size() {
    not is_prefix_as_listed(description, start, longer, lists)
  }

  longest_prefix_end(
    description,
    start,
    description.size(),
    lists,
    end => description.is_word_edge(end),
    (end, punctuation) => description.punctuation_before(end).starts_with(punctuation),
  )
}

// Returns true if the prefix at `start` may be the first word of a name. If CLOVER is listed
// both with a * and without, it may in CLOVER FOOD LAB, but not in CLOVER *FOOD LAB. The
// `limit` only saves looking for longer ones.
pub fn may_begin_name(description: Spelling, start: Size, limit: Size, lists: Lists) -> Bool {
  require limit <= description.size()
  proved require is_none_longer(description, start, limit, lists)
  claim result == not has_punctuated_prefix(description, start, lists)

  punctuated_end = longest_prefix_end(
    description,
    start,
    limit,
    lists,
    end => description.is_word_edge(end),
    (end, punctuation) => not punctuation.is_empty()
      and description.punctuation_before(end).starts_with(punctuation),
  )

  punctuated_end is none
}

// Returns where the prefixes that open a description end, with their punctuation or without.
pub fn opening_end(description: Spelling, lists: Lists) -> Size {
  claim result == 0 or is_opening(description, result, lists)
  claim every end in 0..=description.size() {
    if is_opening(description, end, lists) { end <= result }
  }

  run_ends(description, 0, description.size(), :opening, lists).furthest
}

// A prefix without its punctuation stays in the merchant piece, since it may begin a name such as
// SP Plus, but it's no evidence of one. Returns where the letters that are evidence start, which
// may be past the end of that piece.
pub fn evidence_start(description: Spelling, cuts: Cuts, lists: Lists) -> Size {
  claim result >= cuts.merchant
  claim if is_clear_of_prefixes(description, cuts, lists) { result == cuts.merchant }
  claim every end in 0..=description.size() {
    if is_only_prefixes(description, cuts, end, lists) { end <= result }
  }

  // This starts at the very beginning, as the longest prefix can hide one that overlaps it.
  var reach = cuts.merchant, start: Size = 0
  while start <= reach {
    invariant reach >= cuts.merchant
    invariant if is_clear_of_prefixes(description, cuts, lists) { reach == cuts.merchant }
    invariant every done in 0..start {
      every end in 0..=description.size() {
        if is_prefix(description, cuts, done, end, lists) { end <= reach }
      }
    }

    if prefix_end(description, cuts, start, lists) is some(end) { reach = max(reach, end) }
    start += 1
  }

  reach
}

fn prefix_end(description: Spelling, cuts: Cuts, start: Size, lists: Lists) -> Size? {
  claim if result is some(end) { is_prefix(description, cuts, start, end, lists) }
  claim every longer in (result else start) + 1..=description.size() {
    not is_prefix(description, cuts, start, longer, lists)
  }

  if not is_edge(description, cuts, start) { return none }
  longest_prefix_end(
    description,
    start,
    description.size(),
    lists,
    end => is_edge(description, cuts, end),
    (_, _) => true,
  )
}

// A prefix can run into a branch or a town, as a name can.
pub fn is_edge(description: Spelling, cuts: Cuts, at: Size) -> Bool {
  at == cuts.merchant or at == cuts.branch or at == cuts.town or description.is_word_edge(at)
}

// Returns each place in the merchant piece where prefixes that are run together end.
pub fn ends_run_together(description: Spelling, cuts: Cuts, lists: Lists) -> Set<Size> {
  require cuts.branch <= description.size()
  claim every end: Size {
    result.has(end)
      == (end <= cuts.branch and is_run_together(description, cuts.merchant, end, lists))
  }

  run_ends(description, cuts.merchant, cuts.branch, :together, lists).ends
}

// Returns the end of the longest prefix between `start` and `limit` that ends where it `may_end`,
// and whose listed punctuation `is_accepted` there.
fn longest_prefix_end(
  description: Spelling,
  start: Size,
  limit: Size,
  lists: Lists,
  may_end: fn(Size) -> Bool,
  is_accepted: fn(Size, Str) -> Bool,
) -> Size? {
  require limit <= description.size()
  claim if result is some(end) {
    start < end <= limit and may_end(end) and any prefix in lists.prefixes.entries {
      prefix.key == description.key_between(start, end) and is_accepted(end, prefix.value)
    }
  }

  claim every longer in (result else start) + 1..=limit {
    every prefix in lists.prefixes.entries {
      not (may_end(longer)
        and prefix.key == description.key_between(start, longer)
        and is_accepted(longer, prefix.value))
    }
  }

  last = min(limit, start + lists.prefixes.longest_key)
  for end in reverse start + 1..last + 1 {
    if not may_end(end) { continue }
    for prefix in lists.prefixes.named(description.key_between(start, end)) {
      if is_accepted(end, prefix.value) { return end }
    }
  }

  none
}

type Run = opening | together

spec fn is_run(description: Spelling, first: Int, end: Int, run: Run, lists: Lists) -> Bool {
  match run {
    :opening => is_opening(description, end, lists)
    :together => is_run_together(description, first, end, lists)
  }
}

// `furthest` is where the search began if there are no ends.
data RunEnds { ends: Set<Size>, furthest: Size }

// Returns each place up to `limit` where a run from the letter `first` ends. Any of them may lead
// on to the next prefix, since a longer one can hide the start of another.
fn run_ends(description: Spelling, first: Size, limit: Size, run: Run, lists: Lists) -> RunEnds {
  require first <= limit <= description.size(), run is :together or first == 0
  claim result.furthest == first or is_run(description, first, result.furthest, run, lists)
  claim every end in 0..=limit {
    if is_run(description, first, end, run, lists) { end <= result.furthest }
  }

  claim every end: Size {
    result.ends.has(end) == (end <= limit and is_run(description, first, end, run, lists))
  }

  var ends = Set<Size>(), furthest = first, end = first
  while end < min(limit, furthest + lists.prefixes.longest_key) {
    invariant first <= furthest <= end <= limit
    invariant furthest == first or is_run(description, first, furthest, run, lists)
    invariant every done: Size {
      ends.has(done) == (done <= end and is_run(description, first, done, run, lists))
    }

    invariant every done in 0..=end {
      if is_run(description, first, done, run, lists) { done <= furthest }
    }

    end += 1
    is_end = match run {
      :opening =>
        description.is_word_edge(end) and adds_prefix(description, first, ends, end, lists)
      :together => (description.is_digit(end - 1) and ends.has(end - 1))
        or adds_prefix(description, first, ends, end, lists)
    }

    prove is_end == is_run(description, first, end, run, lists)
    if is_end {
      ends.add(end)
      furthest = end
    }
  }

  RunEnds { ends, furthest }
}

// Returns true if a listed prefix goes up to `end`, from `first` or from one of the `ends`.
fn adds_prefix(
  description: Spelling,
  first: Size,
  ends: Set<Size>,
  end: Size,
  lists: Lists,
) -> Bool {
  require end <= description.size()
  claim result == any start in first..end {
    (start == first or ends.has(start))
      and any prefix in lists.prefixes.entries { prefix.key == description.key_between(start, end) }
  }

  for start in max(first, end - lists.prefixes.longest_key)..end {
    if (start == first or ends.has(start))
        and not lists.prefixes.named(description.key_between(start, end)).is_empty() {
      return true
    }
  }

  false
}
