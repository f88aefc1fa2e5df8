// Finds the listed merchants that a description could be from, though no split is good evidence of
// them. They can't make a match, but they stop one.

import ./branches
import ./cutoff { Cutoff }
import ./directory { Directory, Entry, Selection }
import ./labels { Spelled }
import ./lists { Lists, Merchant }
import ./pieces { Cuts }
import ./spelling { Spelling }
import ./splits
import ./terms

// Returns the listed names that could be in place of the merchant piece. If that's `spelled`
// in full, it overrules those that stop short of it.
pub fn find(
  description: Spelling,
  cuts: Cuts,
  spelled: Spelled,
  lists: Lists,
  cutoff: Cutoff,
) -> Selection<Merchant> {
  claim every entry in lists.merchants.entries {
    if terms.is_rival(entry.key, description, cuts, spelled, lists, cutoff) {
      result.entries().has(entry)
    }
  }

  claim every entry in result.entries() {
    lists.merchants.entries.has(entry)
      and terms.is_rival(entry.key, description, cuts, :shortened, lists, cutoff)
  }

  var found = Selection<Merchant>()
  last = min(description.size(), cuts.merchant + lists.merchants.longest_key)
  for end in cuts.merchant + 1..last + 1 {
    invariant every done in cuts.merchant + 1..end {
      every start in 0..=cuts.merchant {
        every entry in lists.merchants.entries {
          if terms.fits_as_rival(entry.key, description, cuts, start, done, cutoff)
              and terms.is_rival_end(description, cuts, spelled, done, lists, cutoff) {
            found.entries().has(entry)
          }
        }
      }
    }

    if is_rival_end(description, cuts, spelled, end, lists, cutoff) {
      found.append(names_up_to(description, cuts, end, lists, cutoff))
    }
  }

  found
}

// Returns the listed names that could follow a prefix which the merchant piece has taken in, and
// which ends at the letter `start`.
pub fn after_prefix(
  description: Spelling,
  start: Size,
  cuts: Cuts,
  spelled: Spelled,
  lists: Lists,
  cutoff: Cutoff,
) -> Selection<Merchant> {
  claim {
    all_splits = splits.possible_splits(description, start, lists, cutoff)
    every entry in lists.merchants.entries {
      if terms.is_rival_after_prefix(
        entry.key, description, start, all_splits, cuts, spelled, lists, cutoff,
      ) {
        result.entries().has(entry)
      }
    }
  }

  claim {
    all_splits = splits.possible_splits(description, start, lists, cutoff)
    every entry in result.entries() {
      lists.merchants.entries.has(entry)
        and terms.is_rival_after_prefix(
          entry.key, description, start, all_splits, cuts, spelled, lists, cutoff,
        )
    }
  }

  all_splits = splits.possible_splits(description, start, lists, cutoff)
  var found = Selection<Merchant>()
  last = min(description.size(), start + lists.merchants.longest_key)
  for end in start + 1..last + 1 {
    invariant every done in start + 1..end {
      every entry in lists.merchants.entries {
        if terms.fits(entry.key, description, start, done, cutoff)
            and (terms.is_contending_end(all_splits, cuts, spelled, done)
              or (entry.key == description.key_between(start, done)
                and terms.is_rival_end(description, cuts, spelled, done, lists, cutoff))) {
          found.entries().has(entry)
        }
      }
    }

    name = description.key_between(start, end)
    if end == cuts.branch
        or ((spelled is :shortened or end > cuts.branch)
          and all_splits.any(split => split.cuts.branch == end)) {
      found.add(lists.merchants.fitting(name, may_be_cut: cutoff.allows(end - start)))
    } else if is_rival_end(description, cuts, spelled, end, lists, cutoff) {
      found.add(lists.merchants.named(name))
    }
  }

  found
}

// Returns the whole names that a shortened merchant piece could be, with words of a branch after
// them: an outlet's, as in MARRIOTT DOWNTOWN, or a word such as STORE, as in DOLLAR TREE ST.
pub fn with_branch_words(
  description: Spelling,
  prefixes_end: Size,
  cuts: Cuts,
  lists: Lists,
) -> Selection<Merchant> {
  require cuts.branch <= description.size()
  claim every entry: Entry<Merchant> {
    result.entries().has(entry)
      == terms.fits_with_branch_words(entry, description, prefixes_end, cuts, lists)
  }

  var found = before_marker(description, prefixes_end, cuts, lists)
  found.add(longest_chain(description, cuts.merchant, cuts.branch, lists))
  if cuts.merchant != prefixes_end {
    found.add(longest_chain(description, prefixes_end, cuts.branch, lists))
  }

  found
}

fn longest_chain(
  description: Spelling,
  start: Size,
  limit: Size,
  lists: Lists,
) -> [Entry<Merchant>] {
  claim every entry: Entry<Merchant> {
    result.has(entry)
      == (lists.chains.entries.has(entry)
        and terms.is_longest_chain(entry.key, description, start, limit, lists))
  }

  end = splits.longest_chain_end(description, start, limit, lists) else return []
  lists.chains.named(description.key_between(start, end))
}

fn before_marker(
  description: Spelling,
  prefixes_end: Size,
  cuts: Cuts,
  lists: Lists,
) -> Selection<Merchant> {
  require cuts.branch <= description.size()
  claim every entry: Entry<Merchant> {
    result.entries().has(entry)
      == (lists.merchants.entries.has(entry)
        and terms.is_before_marker(entry.key, description, prefixes_end, cuts))
  }

  end = branches.marker_start(description, cuts.merchant, cuts.branch) else return Selection()
  var names = Selection<Merchant>()
  for start in max(0, end - lists.merchants.longest_key)..min(end, prefixes_end + 1) {
    if description.is_word_edge(start) {
      names.add(lists.merchants.named(description.key_between(start, end)))
    }
  }

  names
}

// Returns the entries that are longer than the chain's name in the merchant piece, and that the
// description may have in its place.
pub fn longer_than_chain<T>(
  listed: Directory<T>,
  description: Spelling,
  cuts: Cuts,
  cutoff: Cutoff,
) -> Selection<T> {
  require cuts.branch <= description.size()
  claim every entry in listed.entries {
    if terms.goes_on_toward(entry.key, description, cuts, cutoff) { result.entries().has(entry) }
  }

  claim every entry in result.entries() {
    listed.entries.has(entry) and terms.goes_on_toward(entry.key, description, cuts, cutoff)
  }

  chain = description.key_between(cuts.merchant, cuts.branch)
  rest = description.key_between(cuts.merchant, description.size())
  var found = Selection<T>()
  for size in chain.size + 1..min(rest.size, listed.longest_key) + 1 {
    invariant every entry in listed.entries {
      if chain.size < entry.key.size < size and rest.starts_with(entry.key) {
        found.entries().has(entry)
      }
    }

    found.add(listed.named(rest[..size]))
  }

  if cutoff.room is not :to_spare and description.word_end(cuts.branch) is some(end) {
    found.add(listed.starting_with(description.key_between(cuts.merchant, end)))
  }

  found
}

// What was taken for the intermediary may begin a merchant's own name, as in CLOVER MARKET.
fn names_up_to(
  description: Spelling,
  cuts: Cuts,
  end: Size,
  lists: Lists,
  cutoff: Cutoff,
) -> Selection<Merchant> {
  require cuts.merchant < end <= description.size()
  claim every start in 0..=cuts.merchant {
    every entry in lists.merchants.entries {
      if terms.fits_as_rival(entry.key, description, cuts, start, end, cutoff) {
        result.entries().has(entry)
      }
    }
  }

  claim every entry in result.entries() {
    lists.merchants.entries.has(entry) and any start in 0..=cuts.merchant {
      terms.fits_as_rival(entry.key, description, cuts, start, end, cutoff)
    }
  }

  var names = Selection<Merchant>()
  names.add(lists.merchants.named(description.key_between(cuts.merchant, end)))
  for start in max(0, end - lists.merchants.longest_key)..cuts.merchant {
    if not description.is_word_edge(start) { continue }
    key = description.key_between(start, end)
    names.add(lists.merchants.fitting(key, may_be_cut: cutoff.allows(end - start)))
  }

  names
}

// Any word may start a town that isn't listed, but Uber is no rival for UBER EAT by that alone.
fn is_rival_end(
  description: Spelling,
  cuts: Cuts,
  spelled: Spelled,
  end: Size,
  lists: Lists,
  cutoff: Cutoff,
) -> Bool {
  end == cuts.branch
    or (end > cuts.branch and description.is_word_edge(end))
    or ((spelled is :shortened or end > cuts.branch)
      and is_before_number_or_town(description, end, lists, cutoff))
}

// One letter of a town is too few to split by, but it's enough to raise a doubt.
fn is_before_number_or_town(
  description: Spelling,
  end: Size,
  lists: Lists,
  cutoff: Cutoff,
) -> Bool {
  require end <= description.size()
  claim result == terms.is_before_number_or_town(description, end, lists, cutoff)

  for town in end..description.size() {
    invariant every done in end..town { not terms.is_town_at(description, done, lists, cutoff) }

    rest = description.key_between(town, description.size())
    towns = lists.places.fitting(rest, may_be_cut: cutoff.room is not :to_spare)
    if cutoff.towns is not :absent and not towns.is_empty() { return true }
    if not description.is_digit(town) or description.runs_into(end) { return false }
  }

  true
}
