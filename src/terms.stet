// The terms in which the claims on matching are stated. None of this runs. Where code has the same
// name as a term, it works out the same thing, and the two are kept apart so that a slip in either
// breaks a proof.

import ./branches
import ./cutoff { Cutoff }
import ./directory { Entry }
import ./intermediaries
import ./labels { Spelled }
import ./lists { Lists, Merchant }
import ./pieces { Cuts }
import ./spelling { Spelling }
import ./splits { Split }

// The letters from `start` to `end` spell `key`, or start it and are enough for a shortened name.
pub spec fn fits(key: [u8], description: Spelling, start: Int, end: Int, cutoff: Cutoff) -> Bool {
  if not (0 <= start <= end <= description.size()) { return false }
  name = description.key_between(start, end)
  key == name or (key.starts_with(name) and cutoff.is_long_enough(end - start))
}

// `name` is one of this merchant's. If it's shortened, it starts one, and is nobody's in full.
pub spec fn is_name_of(merchant: Merchant, name: [u8], spelled: Spelled, lists: Lists) -> Bool {
  (any entry in lists.merchants.entries {
    entry.value == merchant
      and entry.key.starts_with(name)
      and (spelled is :shortened or entry.key == name)
  }) and (spelled is :in_full or every entry in lists.merchants.entries { entry.key != name })
}

// `key` fits a split that the merchant piece doesn't overrule by being a longer name in full. Those
// include the split before any plain number or town, whether or not it's among `all_splits`.
pub spec fn fits_other_split(
  key: [u8],
  description: Spelling,
  all_splits: [Split],
  cuts: Cuts,
  spelled: Spelled,
  lists: Lists,
  cutoff: Cutoff,
) -> Bool {
  (any split in all_splits {
    (spelled is :shortened or split.cuts.branch > cuts.branch)
      and fits(key, description, split.cuts.merchant, split.cuts.branch, cutoff)
  })
    or any end in cuts.merchant + 1..=description.size() {
      (spelled is :shortened or end > cuts.branch)
        and splits.is_plain_split_point(description, end, lists, cutoff)
        and fits(key, description, cuts.merchant, end, cutoff)
    }
}

// `key` fits the merchant piece together with words of the intermediary, whatever follows it.
pub spec fn fits_with_intermediary(
  key: [u8],
  description: Spelling,
  cuts: Cuts,
  cutoff: Cutoff,
) -> Bool {
  any word in 0..cuts.merchant {
    fits(key, description, word, cuts.branch, cutoff) and description.is_word_edge(word)
  }
}

// The description has `key` in place of its merchant piece, in a way that no split may show.
pub spec fn is_rival(
  key: [u8],
  description: Spelling,
  cuts: Cuts,
  spelled: Spelled,
  lists: Lists,
  cutoff: Cutoff,
) -> Bool {
  opaque

  any start in 0..=cuts.merchant {
    any end in cuts.merchant + 1..=description.size() {
      fits_as_rival(key, description, cuts, start, end, cutoff)
        and is_rival_end(description, cuts, spelled, end, lists, cutoff)
    }
  }
}

// The merchant piece begins with a prefix that ends at `start`, and `key` could follow that.
pub spec fn is_rival_after_prefix(
  key: [u8],
  description: Spelling,
  start: Int,
  all_splits: [Split],
  cuts: Cuts,
  spelled: Spelled,
  lists: Lists,
  cutoff: Cutoff,
) -> Bool {
  opaque

  any end in start + 1..=description.size() {
    fits(key, description, start, end, cutoff)
      and (is_contending_end(all_splits, cuts, spelled, end)
        or (key == description.key_between(start, end)
          and is_rival_end(description, cuts, spelled, end, lists, cutoff)))
  }
}

// Some merchant besides this one `fits_with_branch_words`.
pub spec fn has_rival_with_branch_words(
  merchant: Merchant,
  description: Spelling,
  prefixes_end: Int,
  cuts: Cuts,
  lists: Lists,
) -> Bool {
  opaque

  any entry: Entry<Merchant> {
    entry.value != merchant
      and fits_with_branch_words(entry, description, prefixes_end, cuts, lists)
  }
}

// The merchant piece could be this merchant's whole name, and then words of a branch. The name may
// be read with the prefixes that end at `prefixes_end`, or without them.
pub spec fn fits_with_branch_words(
  entry: Entry<Merchant>,
  description: Spelling,
  prefixes_end: Int,
  cuts: Cuts,
  lists: Lists,
) -> Bool {
  opaque

  (lists.chains.entries.has(entry)
      and (is_longest_chain(entry.key, description, cuts.merchant, cuts.branch, lists)
        or is_longest_chain(entry.key, description, prefixes_end, cuts.branch, lists)))
    or (lists.merchants.entries.has(entry)
      and is_before_marker(entry.key, description, prefixes_end, cuts))
}

// `key` is the longest chain's name that begins the letters from `start` to `limit`.
pub spec fn is_longest_chain(
  key: [u8],
  description: Spelling,
  start: Int,
  limit: Int,
  lists: Lists,
) -> Bool {
  any end in 0..=limit {
    splits.is_chain(description, start, end, lists)
      and key == description.key_between(start, end)
      and every longer in end + 1..=limit { not splits.is_chain(description, start, longer, lists) }
  }
}

// `key` starts at a word of the prefixes or straight after them, and all that's left of the
// merchant piece is a word such as STORE, whole or cut off.
pub spec fn is_before_marker(
  key: [u8],
  description: Spelling,
  prefixes_end: Int,
  cuts: Cuts,
) -> Bool {
  any end in cuts.merchant + 1..cuts.branch {
    branches.is_start_of_marker(description, end, cuts.branch) and any start in 0..end {
      start <= prefixes_end
        and description.is_word_edge(start)
        and key == description.key_between(start, end)
    }
  }
}

// The description may have `key` from where its merchant piece starts, though that's longer than
// the piece. It either spells all of it, or may be cut off and spells it to the end of the next
// word.
pub spec fn goes_on_toward(key: [u8], description: Spelling, cuts: Cuts, cutoff: Cutoff) -> Bool {
  opaque

  cuts.branch <= description.size()
    and key.size > description.key_between(cuts.merchant, cuts.branch).size
    and (description.key_between(cuts.merchant, description.size()).starts_with(key)
      or (cutoff.room is not :to_spare and any end in cuts.branch + 1..=description.size() {
        description.is_word_edge(end)
          and (every at in cuts.branch + 1..end { not description.is_word_edge(at) })
          and key.starts_with(description.key_between(cuts.merchant, end))
      }))
}

// The merchant piece ends at `end`, or another split's name does and isn't overruled.
pub spec fn is_contending_end(all_splits: [Split], cuts: Cuts, spelled: Spelled, end: Int) -> Bool {
  end == cuts.branch
    or ((spelled is :shortened or end > cuts.branch)
      and any split in all_splits { split.cuts.branch == end })
}

// Either the whole name starts where the merchant piece does, or it starts at a word of the
// intermediary, and may then be shortened.
pub spec fn fits_as_rival(
  key: [u8],
  description: Spelling,
  cuts: Cuts,
  start: Int,
  end: Int,
  cutoff: Cutoff,
) -> Bool {
  fits(key, description, start, end, cutoff)
    and if start == cuts.merchant {
      key == description.key_between(start, end)
    } else {
      description.is_word_edge(start)
    }
}

// The name ends with the merchant piece, at the end of a later word, or before a number or a town.
// Only a shortened piece has rivals that stop short of it.
pub spec fn is_rival_end(
  description: Spelling,
  cuts: Cuts,
  spelled: Spelled,
  end: Int,
  lists: Lists,
  cutoff: Cutoff,
) -> Bool {
  end == cuts.branch
    or (cuts.branch < end <= description.size() and description.is_word_edge(end))
    or ((spelled is :shortened or end >= cuts.branch)
      and is_before_number_or_town(description, end, lists, cutoff))
}

// All that follows `end` is a number, a town, both or neither. The town may be cut off anywhere,
// unless the field has room to spare. A name field has none.
pub spec fn is_before_number_or_town(
  description: Spelling,
  end: Int,
  lists: Lists,
  cutoff: Cutoff,
) -> Bool {
  0 <= end and any town in end..=description.size() {
    (town == end or branches.is_number(description, end, town))
      and (town == description.size() or is_town_at(description, town, lists, cutoff))
  }
}

pub spec fn is_town_at(description: Spelling, start: Int, lists: Lists, cutoff: Cutoff) -> Bool {
  if cutoff.towns is :absent { return false }
  0 <= start < description.size() and any place in lists.places.entries {
    rest = description.key_between(start, description.size())
    place.key == rest or (place.key.starts_with(rest) and cutoff.room is not :to_spare)
  }
}

// There's a name, and it isn't a prefix, or one that was cut off.
pub spec fn is_no_prefix(name: [u8], spelled: Spelled, lists: Lists) -> Bool {
  name.size > 0 and every prefix in lists.prefixes.entries {
    prefix.key != name and (spelled is :in_full or not prefix.key.starts_with(name))
  }
}

// The merchant piece is more than prefixes, with their punctuation or without. If it's shortened,
// it's long enough without their letters, and there's more to the description than a town.
pub spec fn is_evidence(
  description: Spelling,
  cuts: Cuts,
  spelled: Spelled,
  lists: Lists,
  cutoff: Cutoff,
) -> Bool {
  is_more_than_prefixes(description, cuts, lists)
    and (spelled is :in_full
      or (cutoff.is_long_enough(cuts.branch - cuts.merchant)
        and is_enough_for_shortened(description, cuts, lists, cutoff)
        and not could_be_only_a_town(description, cuts.merchant, lists)))
}

// All the letters from `start` on spell a listed town, or the start of one.
pub spec fn is_only_a_town(description: Spelling, start: Int, lists: Lists) -> Bool {
  opaque

  0 <= start <= description.size() and any place in lists.places.entries {
    place.key.starts_with(description.key_between(start, description.size()))
  }
}

// The same from `merchant` on, or from a later word of the intermediary, as in SQ *CLOVER VALLEY. A
// prefix with its punctuation doesn't begin a town.
pub spec fn could_be_only_a_town(description: Spelling, merchant: Int, lists: Lists) -> Bool {
  is_only_a_town(description, merchant, lists) or any start in 1..merchant {
    is_only_a_town(description, start, lists)
      and description.is_word_edge(start)
      and not intermediaries.has_punctuated_prefix(description, start, lists)
  }
}

// Every run of prefixes from the start stops short of the merchant piece's end.
pub spec fn is_more_than_prefixes(description: Spelling, cuts: Cuts, lists: Lists) -> Bool {
  opaque

  every end in 0..=description.size() {
    if intermediaries.is_only_prefixes(description, cuts, end, lists) { end < cuts.branch }
  }
}

// What any such run leaves of the name is long enough, and isn't a town or the start of a prefix.
// Nor could the name be prefixes that are run together.
pub spec fn is_enough_for_shortened(
  description: Spelling,
  cuts: Cuts,
  lists: Lists,
  cutoff: Cutoff,
) -> Bool {
  opaque

  not could_be_only_prefixes(description, cuts, lists, cutoff)
    and every end in 0..=description.size() {
      if intermediaries.is_only_prefixes(description, cuts, end, lists) {
        cutoff.is_long_enough(cuts.branch - end)
          and is_no_town_or_prefix(description, cuts, end, lists)
      }
    }
}

// The merchant piece is a run of prefixes, followed by nothing, a cut-off prefix or a town. The
// town may go past the piece, as it does in PAYPALNEW YORK.
pub spec fn could_be_only_prefixes(
  description: Spelling,
  cuts: Cuts,
  lists: Lists,
  cutoff: Cutoff,
) -> Bool {
  opaque

  cuts.branch <= description.size() and any end in cuts.merchant + 1..=cuts.branch {
    intermediaries.is_run_together(description, cuts.merchant, end, lists)
      and (end == cuts.branch
        or (any prefix in lists.prefixes.entries {
          prefix.key.starts_with(description.key_between(end, cuts.branch))
        })
        or any place in lists.places.entries {
          fits(place.key, description, end, cuts.branch, cutoff)
            or fits(place.key, description, end, description.size(), cutoff)
        })
  }
}

pub spec fn is_no_town_or_prefix(
  description: Spelling,
  cuts: Cuts,
  start: Int,
  lists: Lists,
) -> Bool {
  if not (0 <= start <= cuts.branch <= description.size()) { return false }
  key = description.key_between(start, cuts.branch)
  (every prefix in lists.prefixes.entries { not prefix.key.starts_with(key) })
    and (start < cuts.merchant or every place in lists.places.entries { place.key != key })
}

// The merchant piece fits a listed name, and no prefix or town gives a reason to doubt it.
pub spec fn is_plainly_listed(
  description: Spelling,
  cuts: Cuts,
  lists: Lists,
  cutoff: Cutoff,
) -> Bool {
  opaque

  cuts.merchant < cuts.branch <= description.size()
    and intermediaries.is_clear_of_prefixes(description, cuts, lists)
    and any entry in lists.merchants.entries {
      entry.key == description.key_between(cuts.merchant, cuts.branch)
        or (fits(entry.key, description, cuts.merchant, cuts.branch, cutoff)
          and not could_be_only_a_town(description, cuts.merchant, lists)
          and not could_be_only_prefixes(description, cuts, lists, cutoff)
          and every start in 0..=cuts.merchant {
            is_no_town_or_prefix(description, cuts, start, lists)
          })
    }
}

// The merchant piece of one of these splits is the start of `key`.
pub spec fn is_begun(key: [u8], description: Spelling, all_splits: [Split]) -> Bool {
  any split in all_splits {
    split.cuts.branch <= description.size()
      and key.starts_with(description.key_between(split.cuts.merchant, split.cuts.branch))
  }
}

// One merchant's name is begun by a split, and another's is too or is a rival. A shortened piece
// has every rival that a full one has.
pub spec fn has_two_candidates(
  description: Spelling,
  all_splits: [Split],
  cuts: Cuts,
  lists: Lists,
  cutoff: Cutoff,
) -> Bool {
  any a in lists.merchants.entries {
    is_begun(a.key, description, all_splits) and any b in lists.merchants.entries {
      a.value != b.value
        and (is_begun(b.key, description, all_splits)
          or is_rival(b.key, description, cuts, :shortened, lists, cutoff))
    }
  }
}
