// Finds the listed merchants that a description could be from, though no split is good evidence of
// them. They can't make a match, but they stop one.

import ./cutoff { Shortening }
import ./directory { Entry }
import ./lists { Lists, Merchant }
import ./pieces { Cuts }
import ./spelling { Spelling }
import ./terms

// Returns the listed names that could be in place of the merchant piece, and that don't end before
// `first_end`.
pub fn find(
  description: Spelling,
  cuts: Cuts,
  first_end: Size,
  lists: Lists,
  shortening: Shortening,
) -> List<Entry<Merchant>> {
  require cuts.merchant < first_end
  claim every entry in result {
    lists.merchants.entries.has(entry) and terms.is_written(entry.key, description, cuts.merchant)
  }

  claim every end in first_end..=description.size() {
    every entry in lists.merchants.entries {
      if entry.key == description.key_between(cuts.merchant, end)
          and terms.is_before_number_or_town(description, end, lists, shortening) {
        result.has(entry)
      }
    }
  }

  var found = List<Entry<Merchant>>()
  last = min(description.size(), cuts.merchant + lists.merchants.longest_key)
  for end in first_end..last + 1 {
    same = lists.merchants.named(description.key_between(cuts.merchant, end))
    if not same.is_empty() and could_end_at(description, end, lists, shortening) {
      found.extend(same)
    }
  }

  found
}

// One letter of a town is too few to split by, but it's enough to raise a doubt.
fn could_end_at(description: Spelling, end: Size, lists: Lists, shortening: Shortening) -> Bool {
  claim if terms.is_before_number_or_town(description, end, lists, shortening) { result }

  for town in end..description.size() {
    invariant every done in end..town { not terms.is_town_at(description, done, lists, shortening) }

    rest = description.key_between(town, description.size())
    towns = if shortening.room is :to_spare {
      lists.places.named(rest)
    } else {
      lists.places.starting_with(rest)
    }

    if not towns.is_empty() { return true }
    if not description.is_digit(town) or description.runs_into(end) { return false }
  }

  true
}
