// Lists the ways that a description could be split, and weighs each by how natural it looks.
// Whether a split spells a listed merchant's name doesn't change its weight.

import ./branches
import ./cutoff { Cutoff }
import ./lists { Lists }
import ./pieces { Cuts }
import ./spelling { Spelling }

// Shorter towns, such as Ely and Rye, are the ends of too many words.
const min_run_in_town_letters = 4

// A split with these points is only ever chosen because it spells a listed name.
const unnatural_points = -100

pub data Split { cuts: Cuts, points: Int }

// The letters from `start` on are a listed town, or one that was cut off, or there are none.
spec fn could_start_town(description: Spelling, start: Int, lists: Lists, cutoff: Cutoff) -> Bool {
  end = description.size()
  if not (0 <= start < end) or cutoff.towns is :absent { return start == end }
  key = description.key_between(start, end)
  (description.is_word_edge(start) or end - start >= 4) and any place in lists.places.entries {
    place.key == key or (place.key.starts_with(key) and cutoff.is_long_enough(end - start))
  }
}

// All that follows `end` is a number, a town that's clear enough to split by, both or neither.
pub spec fn is_plain_split_point(
  description: Spelling,
  end: Int,
  lists: Lists,
  cutoff: Cutoff,
) -> Bool {
  any town in end..=description.size() {
    could_start_town(description, town, lists, cutoff)
      and (town == end or branches.is_number(description, end, town))
  }
}

// A listed name in full, and then a word that begins the start of a listed town, however short.
pub spec fn is_name_and_short_town(
  description: Spelling,
  merchant: Int,
  town: Int,
  lists: Lists,
) -> Bool {
  0 <= merchant < town < description.size()
    and description.is_word_edge(town)
    and (any entry in lists.merchants.entries {
      entry.key == description.key_between(merchant, town)
    })
    and any place in lists.places.entries {
      place.key.starts_with(description.key_between(town, description.size()))
    }
}

// Returns the splits whose merchant piece starts at the letter `merchant`.
pub fn possible_splits(
  description: Spelling,
  merchant: Size,
  lists: Lists,
  cutoff: Cutoff,
) -> List<Split> {
  claim every split in result { split.cuts.merchant == merchant }

  // No plain way to end the name is missed, so neither is a merchant that would fit it.
  claim every end in merchant + 1..=description.size() {
    if is_plain_split_point(description, end, lists, cutoff) {
      any split in result { split.cuts.branch == end }
    }
  }

  // A name field has no town.
  claim if cutoff.towns is :absent {
    every split in result { split.cuts.town == description.size() }
  }

  var splits = with_short_towns(description, merchant, lists, cutoff)
  towns = possible_towns(description, merchant, lists, cutoff)
  for at, town in towns {
    invariant every done in towns[..at] { has_splits_before(splits, description, merchant, done) }

    add_splits_before(edit splits, description, merchant, town, cutoff)
  }

  splits
}

// Returns the splits whose town may be very short, as in WHOLE FOODS MARKET S. Almost any word
// starts some town, so only a full name is split from one.
fn with_short_towns(
  description: Spelling,
  merchant: Size,
  lists: Lists,
  cutoff: Cutoff,
) -> List<Split> {
  claim every split in result {
    cutoff.towns is :however_short
      and split.cuts.merchant == merchant
      and split.cuts.branch == split.cuts.town
      and is_name_and_short_town(description, merchant, split.cuts.town, lists)
  }

  if cutoff.towns is not :however_short { return [] }

  end = description.size()
  var splits = List<Split>()
  for town in max(merchant + 1, end - lists.places.longest_key)..end {
    if description.is_word_edge(town)
        and not lists.merchants.named(description.key_between(merchant, town)).is_empty()
        and not lists.places.starting_with(description.key_between(town, end)).is_empty() {
      splits.push(split_at(merchant, town, town, unnatural_points))
    }
  }

  splits
}

// The letters from `start` are a chain's name in full, which ends a word at `end`.
pub spec fn is_chain(description: Spelling, start: Int, end: Int, lists: Lists) -> Bool {
  0 <= start < end <= description.size()
    and description.is_word_edge(end)
    and any chain in lists.chains.entries { chain.key == description.key_between(start, end) }
}

// The merchant piece begins with such a name.
pub spec fn begins_with_chain(description: Spelling, cuts: Cuts, end: Int, lists: Lists) -> Bool {
  end <= cuts.branch and is_chain(description, cuts.merchant, end, lists)
}

// Returns the split in which the longest chain's name that begins the merchant piece is all of it,
// and the further words join the branch, as in MARRIOTT DOWNTOWN.
pub fn outlet_split(description: Spelling, cuts: Cuts, lists: Lists) -> Split? {
  claim if result is some(split) {
    split.cuts.merchant == cuts.merchant
      and split.cuts.town == cuts.town
      and begins_with_chain(description, cuts, split.cuts.branch, lists)
  }

  claim every end in 0..=cuts.branch {
    if begins_with_chain(description, cuts, end, lists) {
      result is some(split) and end <= split.cuts.branch
    }
  }

  end = try longest_chain_end(description, cuts.merchant, cuts.branch, lists)
  split_at(cuts.merchant, end, cuts.town, unnatural_points)
}

// Returns the end of the longest chain's name that begins the letters from `start` to `limit`.
pub fn longest_chain_end(description: Spelling, start: Size, limit: Size, lists: Lists) -> Size? {
  claim if result is some(end) { end <= limit and is_chain(description, start, end, lists) }
  claim every longer in (result else start) + 1..=limit {
    not is_chain(description, start, longer, lists)
  }

  last = min(limit, start + lists.chains.longest_key)
  for end in reverse start + 1..last + 1 {
    if description.is_word_edge(end)
        and not lists.chains.named(description.key_between(start, end)).is_empty() {
      return end
    }
  }

  none
}

// The name ends where the town starts in one split, and before each number that it follows in
// others.
spec fn has_splits_before(
  splits: [Split],
  description: Spelling,
  merchant: Size,
  town: Town,
) -> Bool {
  every end in merchant..=town.start {
    if end == town.start or branches.is_number(description, end, town.start) {
      any split in splits { split.cuts.branch == end }
    }
  }
}

fn add_splits_before(
  edit splits: List<Split>,
  description: Spelling,
  merchant: Size,
  town: Town,
  cutoff: Cutoff,
) {
  claim every split in old splits { splits.has(split) }
  claim every split in splits { (old splits).has(split) or split.cuts.merchant == merchant }
  claim has_splits_before(splits, description, merchant, town)
  claim if cutoff.towns is :absent {
    every split in splits { (old splits).has(split) or split.cuts.town == town.start }
  }

  splits.push(split_at(merchant, town.start, town.start, town.points))
  for branch in branches.ending_at(description, merchant, town.start) {
    splits.push(split_at(merchant, branch.start, town.start, town.points + branch.kind.points))
  }

  // The splits that the claim asks for are all there by now. Without this step its proof is slow.
  prove has_splits_before(splits, description, merchant, town)
  splits.append(with_words_after_number(description, merchant, town, cutoff))
}

fn split_at(merchant: Size, branch: Size, town: Size, points: Int) -> Split {
  Split { cuts: Cuts { merchant, branch, town }, points }
}

// Words between a branch number and a listed town belong to the branch, as in #12 HWY 101. If no
// listed town follows them, they're taken to be a town that isn't on the list, except in a name
// field.
fn with_words_after_number(
  description: Spelling,
  merchant: Size,
  town: Town,
  cutoff: Cutoff,
) -> List<Split> {
  is_town_unlisted = town.start == description.size() and cutoff.towns is not :absent
  branches.before_address(description, merchant, town.start).map(branch => {
    town_start = if is_town_unlisted { branch.end } else { town.start }
    split_at(merchant, branch.start, town_start, town.points + branch.kind.points)
  })
}

data Town { start: Size, points: Int }

// The first choice is always to have no town, which starts at the description's end.
fn possible_towns(
  description: Spelling,
  merchant: Size,
  lists: Lists,
  cutoff: Cutoff,
) -> List<Town> {
  claim every start in merchant + 1..=description.size() {
    if could_start_town(description, start, lists, cutoff) {
      any town in result { town.start == start }
    }
  }

  end = description.size()
  var towns: List<Town> = [Town { start: end, points: 0 }]
  if cutoff.towns is :absent { return towns }

  for start in max(merchant, end - lists.places.longest_key)..end {
    key = description.key_between(start, end)
    letters = end - start
    is_whole = not lists.places.named(key).is_empty()
    is_cut_off =
      cutoff.allows(letters) and start > merchant and not lists.places.starting_with(key).is_empty()
    if not (is_whole or is_cut_off) { continue }

    points = if is_whole { 2 * letters } else { letters }
    if not description.runs_into(start) {
      towns.push(Town { start, points })
    } else if letters >= min_run_in_town_letters {
      // It's long names that run into the town. SABBATH is one word unless SAB is a listed name.
      towns.push(Town {
        start,
        points: if start - merchant >= cutoff.shortest { points - 2 } else { unnatural_points },
      })
    }
  }

  towns
}

// Among splits with the same points, the longer town wins, and then the longer branch.
pub fn Split.weight(self) -> (Int, Int, Int) { (@points, -@cuts.town, -@cuts.branch) }
