// Labels a description, by trying each way that it could name a listed merchant in turn.

import ./cutoff { Count, Cutoff }
import ./intermediaries { Intermediary }
import ./labels { Label }
import ./layouts { Layout, fills }
import ./lists { Lists }
import ./outlets
import ./pieces { Cuts }
import ./readings
import ./rivals
import ./spelling { Spelling }
import ./splits
import ./terms

// Labels the part of a description that its layout judges. Each try is weaker evidence than the one
// before, so it's made only for a record that's still unknown:
// 1. a name after the intermediary, as in SQ *BLUE BOTTLE
// 2. a name that begins with the last prefix, as in CLOVER FOOD LAB
// 3. either of those before a very short town, as in WHOLE FOODS MARKET S
// 4. a chain's name before an outlet's, as in MARRIOTT DOWNTOWN
pub fn label(judged: Spelling, layout: Layout, lists: Lists, shortest: Count) -> Label {
  spec prefixes_end = intermediaries.find(judged, lists).end

  // The answer is that of one of the tries, in that order, so its claims hold under every layout.
  claim {
    prefixes = intermediaries.find(judged, lists)
    rules = layout.cutoff(judged, shortest)
    first = after_intermediary(judged, prefixes, lists, rules)
    if first.verdict is not :unknown {
      result == first
    } else if with_last_prefix(judged, prefixes, lists, rules) is some(second) {
      result == second
    } else if layout is :whole(size)
        and fills(judged, size)
        and before_short_town(judged, prefixes, lists, rules) is some(third) {
      result == third
    } else {
      result == (outlets.label(judged, first.cuts, lists, rules) else first)
    }
  }

  // A shortened name matches only when no other listed merchant fits it.
  claim if result.verdict is :listed(merchant, :shortened) {
    lists.all_belong_to(merchant, key => key.starts_with(result.name))
  }

  // That includes one whose name is followed by an outlet's words, or by a word such as STORE.
  claim if lists.has_every_chain() and result.verdict is :listed(merchant, :shortened) {
    not terms.has_rival_with_branch_words(merchant, judged, prefixes_end, result.cuts, lists)
  }

  // It has at least --shortest letters, and fills the field if its width is known.
  claim if result.verdict is :listed(_, :shortened) {
    result.cuts.branch - result.cuts.merchant >= shortest
      and if layout is :unstated(some(width)) | :name(width) | :whole(width) {
        fills(judged, width)
      }
  }

  // In a whole field that's full, any name may be a longer one, however short its town is.
  claim if layout is :whole(size)
      and fills(judged, size)
      and result.verdict is :listed(merchant, _) {
    lists.all_belong_to(merchant, key => key.starts_with(result.name))
  }

  // Prefixes alone never match. With a town, whole or cut off, they're no shortened name.
  claim if result.verdict is :listed(_, spelled) {
    result.cuts.branch > prefixes_end
      and terms.is_more_than_prefixes(judged, result.cuts, lists)
      and (spelled is :in_full or not terms.is_only_a_town(judged, prefixes_end, lists))
  }

  // A prefix with its listed punctuation never begins the merchant piece.
  claim not intermediaries.has_punctuated_prefix(judged, result.cuts.merchant, lists)

  // No part of a name field is taken for the town.
  claim if layout is :name(_) { result.cuts.town == judged.size() }

  intermediary = intermediaries.find(judged, lists)
  cutoff = layout.cutoff(judged, shortest)
  usual = after_intermediary(judged, intermediary, lists, cutoff)
  if usual.verdict is not :unknown { return usual }
  if with_last_prefix(judged, intermediary, lists, cutoff) is some(found) { return found }
  if layout is :whole(_)
      and cutoff.room is :full
      and before_short_town(judged, intermediary, lists, cutoff) is some(found) {
    return found
  }

  outlets.label(judged, usual.cuts, lists, cutoff) else usual
}

fn after_intermediary(
  judged: Spelling,
  intermediary: Intermediary,
  lists: Lists,
  cutoff: Cutoff,
) -> Label {
  // The claims of `readings.weigh` hold, unless a name before a branch's words stops the match.
  claim {
    weighed = readings.weigh(judged, intermediary.end, lists, cutoff)
    result.is_checked(weighed, is_stopped_by_branch_words(weighed, judged, intermediary, lists))
  }

  // A record that stays unknown is ready for `outlets.label`.
  claim if result.verdict is :unknown {
    readings.is_unknown_from(judged, intermediary.end, lists, cutoff)
  }

  found = readings.weigh(judged, intermediary.end, lists, cutoff)
  checked_against_branch_words(found, judged, intermediary, lists)
}

// The merchant piece takes in the last prefix, unless that has its punctuation. Returns none if no
// name is recognized that way.
fn with_last_prefix(
  judged: Spelling,
  intermediary: Intermediary,
  lists: Lists,
  cutoff: Cutoff,
) -> Label? {
  proved require intermediary.has_last_prefix_in(judged, lists)

  // It takes in just that one, and only for a listed name.
  claim if result is some(found) {
    intermediaries.is_intermediary(judged, found.cuts.merchant, lists)
      and intermediaries.is_prefix_as_listed(judged, found.cuts.merchant, intermediary.end, lists)
      and not intermediaries.has_punctuated_prefix(judged, found.cuts.merchant, lists)
      and found.verdict is :listed(_, _) | :ambiguous(_)
  }

  // The claims of `readings.weigh` hold, unless a name before a branch's words stops the match, or
  // a rival in the description without the prefix does.
  claim if result is some(found) {
    weighed = readings.weigh(judged, intermediary.last_prefix, lists, cutoff)
    after = splits.possible_splits(judged, intermediary.end, lists, cutoff)
    found.is_checked(
      weighed,
      is_stopped_by_branch_words(weighed, judged, intermediary, lists)
        or (weighed.verdict is :listed(merchant, spelled)
          and not lists.all_belong_to(merchant, key => {
            terms.is_rival_after_prefix(
              key, judged, intermediary.end, after, weighed.cuts, spelled, lists, cutoff,
            )
          })),
    )
  }

  // A match has more than the prefix. If it's shortened, what follows the prefix is no town, and
  // starts no other merchant's name.
  claim if result is some(found) and found.verdict is :listed(merchant, spelled) {
    found.cuts.branch > intermediary.end
      and if spelled is :shortened {
        rest = judged.key_between(intermediary.end, found.cuts.branch)
        not terms.is_only_a_town(judged, intermediary.end, lists)
          and lists.all_belong_to(merchant, key => key.starts_with(rest))
      }
  }

  if intermediary.end == 0
      or not intermediaries.may_begin_name(
        judged, intermediary.last_prefix, intermediary.end, lists,
      ) {
    return none
  }

  name = readings.weigh(judged, intermediary.last_prefix, lists, cutoff)
  :listed(_, spelled) = name.verdict else return name.if_recognized()
  proof is_more_than_its_prefix(judged, name.cuts, intermediary.end, lists, cutoff)
  without_prefix = rivals.after_prefix(judged, intermediary.end, name.cuts, spelled, lists, cutoff)
  checked_against_branch_words(name.checked_against(without_prefix), judged, intermediary, lists)
}

// Makes the first two tries again, now that one letter of a town is enough to end a full name.
fn before_short_town(
  judged: Spelling,
  intermediary: Intermediary,
  lists: Lists,
  cutoff: Cutoff,
) -> Label? {
  proved require intermediary.has_last_prefix_in(judged, lists)

  // The claims of those tries hold, and this one is used only for a listed name.
  claim if result is some(found) {
    rules = Cutoff { ..cutoff, towns: :however_short }
    first = after_intermediary(judged, intermediary, lists, rules)
    found.verdict is :listed(_, _) | :ambiguous(_)
      and if first.verdict is :unknown {
        result == with_last_prefix(judged, intermediary, lists, rules)
      } else {
        found == first
      }
  }

  any_town = Cutoff { ..cutoff, towns: :however_short }
  usual = after_intermediary(judged, intermediary, lists, any_town)
  if usual.verdict is not :unknown { return usual.if_recognized() }
  with_last_prefix(judged, intermediary, lists, any_town)
}

spec fn is_stopped_by_branch_words(
  found: Label,
  judged: Spelling,
  intermediary: Intermediary,
  lists: Lists,
) -> Bool {
  found.verdict is :listed(merchant, :shortened)
    and terms.has_rival_with_branch_words(merchant, judged, intermediary.end, found.cuts, lists)
}

// What looks like the end of a shortened name may be the start of another merchant's branch. This
// is the last check, so an earlier one that stops the match decides which candidates are shown.
fn checked_against_branch_words(
  take found: Label,
  judged: Spelling,
  intermediary: Intermediary,
  lists: Lists,
) -> Label {
  claim result.is_checked(found, is_stopped_by_branch_words(found, judged, intermediary, lists))

  if found.verdict is not :listed(_, :shortened) { return found }
  found.checked_against(rivals.with_branch_words(judged, intermediary.end, found.cuts, lists))
}

// A prefix that the merchant piece takes in is discounted like one that has lost its punctuation.
proof fn is_more_than_its_prefix(
  description: Spelling,
  cuts: Cuts,
  end: Size,
  lists: Lists,
  cutoff: Cutoff,
) {
  require intermediaries.is_prefix_as_listed(description, cuts.merchant, end, lists)
  claim if terms.is_more_than_prefixes(description, cuts, lists) { end < cuts.branch }
  claim if terms.is_enough_for_shortened(description, cuts, lists, cutoff) {
    cuts.branch <= description.size()
      and cutoff.is_long_enough(cuts.branch - end)
      and not terms.is_only_a_town(description, end, lists)
  }
}
