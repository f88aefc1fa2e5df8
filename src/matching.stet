// Chooses a split for a description, and decides which listed merchant it names.

import ./cutoff { Cutoff }
import ./intermediaries
import ./labels { Label }
import ./lists { Lists }
import ./pieces { Cuts }
import ./readings
import ./rivals
import ./spelling { Spelling }
import ./splits
import ./terms

// What looks like the end of a shortened name may be the start of another merchant's branch.
pub fn label(description: Spelling, lists: Lists, cutoff: Cutoff) -> Label {
  spec prefixes_end = intermediaries.find(description, lists).end
  spec by_name = label_by_name(description, lists, cutoff)

  // The claims of `label_by_name` hold here too, unless such a merchant stops a shortened match.
  claim result.cuts == by_name.cuts and result.name == by_name.name
  claim if by_name.verdict is :listed(merchant, :shortened)
      and terms.has_rival_with_branch_words(
        merchant, description, prefixes_end, result.cuts, lists,
      ) {
    result.verdict is :ambiguous(_)
  } else {
    result.verdict == by_name.verdict
  }

  found = label_by_name(description, lists, cutoff)
  if found.verdict is not :listed(_, :shortened) { return found }
  intermediary = intermediaries.find(description, lists)
  rival_names = rivals.with_branch_words(description, intermediary.end, found.cuts, lists)
  found.checked_against(rival_names)
}

// A description that's unknown after its intermediary is tried again from that one's last prefix,
// which may begin a name such as Clover Food Lab.
fn label_by_name(description: Spelling, lists: Lists, cutoff: Cutoff) -> Label {
  spec prefixes_end = intermediaries.find(description, lists).end

  // The claims of `readings.weigh` hold here too, unless a rival after the prefix has stopped a
  // match.
  claim {
    found = readings.weigh(description, result.cuts.merchant, lists, cutoff)
    all_splits = splits.possible_splits(description, prefixes_end, lists, cutoff)
    result.cuts == found.cuts
      and result.name == found.name
      and (result.verdict == found.verdict
        or (result.verdict is :ambiguous(_)
          and result.cuts.merchant < prefixes_end
          and found.verdict is :listed(merchant, spelled)
          and any entry in lists.merchants.entries {
            entry.value != merchant
              and terms.is_rival_after_prefix(
                entry.key, description, prefixes_end, all_splits, result.cuts, spelled, lists,
                cutoff,
              )
          }))
  }

  // The merchant piece takes in only the last prefix, and only if that gives an unknown record a
  // listed name.
  claim if result.cuts.merchant != prefixes_end {
    intermediaries.is_intermediary(description, result.cuts.merchant, lists)
      and intermediaries.is_prefix_as_listed(description, result.cuts.merchant, prefixes_end, lists)
      and readings.weigh(description, prefixes_end, lists, cutoff).verdict is :unknown
      and result.verdict is :listed(_, _) | :ambiguous(_)
  }

  // A record that stays unknown is ready for `outlets.label`.
  claim if result.verdict is :unknown {
    readings.is_unknown_from(description, result.cuts.merchant, lists, cutoff)
  }

  // No part of a name field is taken for the town.
  claim if cutoff.towns is :absent { result.cuts.town == description.size() }

  // A prefix with its listed punctuation never begins the merchant piece.
  claim not intermediaries.has_punctuated_prefix(description, result.cuts.merchant, lists)

  // An intermediary alone never matches. With a town, whole or cut off, it's no shortened name.
  claim if result.verdict is :listed(_, spelled) {
    result.cuts.branch > prefixes_end
      and (spelled is :in_full or not terms.is_only_a_town(description, prefixes_end, lists))
  }

  // No other merchant fits a shortened name, whether or not a prefix is read as part of it.
  claim if result.verdict is :listed(merchant, :shortened) {
    every entry in lists.merchants.entries {
      if entry.key.starts_with(result.name)
          or entry.key.starts_with(description.key_between(prefixes_end, result.cuts.branch)) {
        entry.value == merchant
      }
    }
  }

  // A name that takes in a prefix has no rival in the description without it.
  claim if result.verdict is :listed(merchant, spelled) and result.cuts.merchant < prefixes_end {
    all_splits = splits.possible_splits(description, prefixes_end, lists, cutoff)
    every entry in lists.merchants.entries {
      if terms.is_rival_after_prefix(
        entry.key, description, prefixes_end, all_splits, result.cuts, spelled, lists, cutoff,
      ) {
        entry.value == merchant
      }
    }
  }

  intermediary = intermediaries.find(description, lists)
  without_prefix = readings.weigh(description, intermediary.end, lists, cutoff)
  if without_prefix.verdict is not :unknown
      or intermediary.end == 0
      or not intermediaries.may_begin_name(description, intermediary.last_prefix, lists) {
    return without_prefix
  }

  with_prefix = readings.weigh(description, intermediary.last_prefix, lists, cutoff)
  match with_prefix.verdict {
    :unknown | :no_merchant => without_prefix
    :ambiguous(_) => with_prefix
    :listed(_, spelled) => {
      proof is_more_than_its_prefix(description, with_prefix.cuts, intermediary.end, lists, cutoff)
      found =
        rivals.after_prefix(description, intermediary.end, with_prefix.cuts, spelled, lists, cutoff)

      with_prefix.checked_against(found)
    }
  }
}

// A prefix that the merchant piece takes in is discounted like one that has lost its punctuation.
proof fn is_more_than_its_prefix(
  description: Spelling,
  cuts: Cuts,
  end: Size,
  lists: Lists,
  cutoff: Cutoff,
) {
  require intermediaries.is_prefix_as_listed(description, cuts.merchant, end, lists)
  claim if terms.is_more_than_prefixes(description, cuts, lists) { end < cuts.branch }
  claim if terms.is_enough_for_shortened(description, cuts, lists, cutoff) {
    cuts.branch <= description.size()
      and cutoff.is_long_enough(cuts.branch - end)
      and not terms.is_only_a_town(description, end, lists)
  }
}
