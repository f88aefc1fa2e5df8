// Finds the listed prefixes at the start of a description.

import ./lists { Lists }
import ./spelling { Spelling }

// The letters from `start` to `end` are a listed prefix that ends a word and has its mark.
pub spec fn is_marked_prefix(description: Spelling, start: Int, end: Int, lists: Lists) -> Bool {
  0 <= start < end <= description.size()
    and description.is_word_edge(end)
    and any prefix in lists.prefixes.entries {
      prefix.key == description.key_between(start, end)
        and description.gap_before(end).bytes.replace(" ", "").starts_with(prefix.value)
    }
}

// The letters before `end` are marked prefixes, one after another, or there are none.
pub spec fn is_marked_prefixes(description: Spelling, end: Int, lists: Lists) -> Bool {
  decreases max(end, 0)

  end == 0 or any start in 0..end {
    is_marked_prefix(description, start, end, lists)
      and is_marked_prefixes(description, start, lists)
  }
}

// Returns where the listed prefixes at the start end. One intermediary may pass a payment to
// another, so there can be several.
pub fn intermediary_end(description: Spelling, lists: Lists) -> Size {
  // The intermediary is nothing but prefixes, and none is left at the start of what follows it.
  claim result <= description.size() and is_marked_prefixes(description, result, lists)
  claim every next in result..=description.size() {
    not is_marked_prefix(description, result, next, lists)
  }

  var end: Size = 0
  while longest_prefix_end(description, end, lists, needs_mark: true) is some(next) {
    invariant end <= description.size() and is_marked_prefixes(description, end, lists)

    end = next
  }

  end
}

// A prefix without its mark stays in the merchant piece, since it may begin a name such as SP Plus,
// but it's no evidence of one. Returns where the letters that are evidence start.
pub fn evidence_start(description: Spelling, merchant: Size, lists: Lists) -> Size {
  longest_prefix_end(description, merchant, lists, needs_mark: false) else merchant
}

fn longest_prefix_end(description: Spelling, start: Size, lists: Lists, needs_mark: Bool) -> Size? {
  claim if needs_mark and result is some(end) { is_marked_prefix(description, start, end, lists) }
  claim every longer in (result else start) + 1..=description.size() {
    not is_marked_prefix(description, start, longer, lists)
  }

  last = min(description.size(), start + lists.prefixes.longest_key)
  for end in reverse start + 1..last + 1 {
    if not description.is_word_edge(end) { continue }
    for prefix in lists.prefixes.named(description.key_between(start, end)) {
      if not needs_mark or description.gap_before(end).replace(" ", "").starts_with(prefix.value) {
        return end
      }
    }
  }

  none
}
