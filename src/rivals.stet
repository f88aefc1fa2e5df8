// Finds the listed merchants that a description could be from, though no split is good evidence of
// them. They can't make a match, but they stop one.

import ./cutoff { Shortening }
import ./directory { Entry }
import ./lists { Lists, Merchant }
import ./pieces { Cuts }
import ./spelling { Spelling }
import ./terms

// Returns the listed names that could be in place of the merchant piece. Unless that
// `is_shortened`, it overrules those that stop short of it.
pub fn find(
  description: Spelling,
  cuts: Cuts,
  is_shortened: Bool,
  lists: Lists,
  shortening: Shortening,
) -> List<Entry<Merchant>> {
  claim every entry in lists.merchants.entries {
    if terms.is_whole_rival(entry.key, description, cuts, is_shortened, lists, shortening) {
      result.has(entry)
    }
  }

  claim every entry in result {
    lists.merchants.entries.has(entry)
      and terms.is_whole_rival(entry.key, description, cuts, true, lists, shortening)
  }

  var found = List<Entry<Merchant>>()
  last = min(description.size(), cuts.merchant + lists.merchants.longest_key)
  for end in cuts.merchant + 1..last + 1 {
    invariant every done in cuts.merchant + 1..end {
      every entry in lists.merchants.entries {
        if entry.key == description.key_between(cuts.merchant, done)
            and terms.could_end_rival(description, cuts, is_shortened, done, lists, shortening) {
          found.has(entry)
        }
      }
    }

    if end < cuts.branch and not is_shortened { continue }
    same = lists.merchants.named(description.key_between(cuts.merchant, end))
    if same.is_empty() { continue }

    // Any word may start a town that isn't listed, but Uber is no rival for UBER EAT by that alone.
    is_spelled_out = end >= cuts.branch and description.is_word_edge(end)
    if is_spelled_out or could_end_at(description, end, lists, shortening) { found.extend(same) }
  }

  found
}

// One letter of a town is too few to split by, but it's enough to raise a doubt.
fn could_end_at(description: Spelling, end: Size, lists: Lists, shortening: Shortening) -> Bool {
  require end <= description.size()
  claim result == terms.is_before_number_or_town(description, end, lists, shortening)

  for town in end..description.size() {
    invariant every done in end..town { not terms.is_town_at(description, done, lists, shortening) }

    rest = description.key_between(town, description.size())
    towns = if shortening.room is :to_spare {
      lists.places.named(rest)
    } else {
      lists.places.starting_with(rest)
    }

    if not towns.is_empty() { return true }
    if not description.is_digit(town) or description.runs_into(end) { return false }
  }

  true
}
