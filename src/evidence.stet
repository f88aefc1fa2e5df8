// Decides whether a merchant piece is evidence of any merchant, or could be just prefixes and a
// town. Matching and grouping both ask.

import ./cutoff { Cutoff }
import ./intermediaries
import ./lists { Lists }
import ./pieces { Cuts }
import ./spelling { Spelling }
import ./terms

// Returns false if the merchant piece is empty, or has only the letters of prefixes.
pub fn has_name(description: Spelling, cuts: Cuts, lists: Lists) -> Bool {
  claim if result { terms.is_more_than_prefixes(description, cuts, lists) }

  intermediaries.evidence_start(description, cuts, lists) < cuts.branch
}

// Returns true if the merchant piece may stand for a longer name. PAYPA is no evidence for PayPal
// Credit, and nor is SEATTLE for Seattle's Best, even after a prefix that has lost its punctuation.
pub fn may_be_shortened(description: Spelling, cuts: Cuts, lists: Lists, cutoff: Cutoff) -> Bool {
  claim if result {
    terms.is_enough_for_shortened(description, cuts, lists, cutoff)
      and not terms.could_be_only_a_town(description, cuts.merchant, lists)
  }

  claim if intermediaries.is_clear_of_prefixes(description, cuts, lists)
      and cutoff.is_long_enough(cuts.branch - cuts.merchant)
      and not terms.could_be_only_a_town(description, cuts.merchant, lists)
      and not terms.could_be_only_prefixes(description, cuts, lists, cutoff)
      and every start in 0..=cuts.merchant {
        terms.is_no_town_or_prefix(description, cuts, start, lists)
      } {
    result
  }

  evidence = intermediaries.evidence_start(description, cuts, lists)
  if not cutoff.allows(cuts.branch - evidence) { return false }
  if could_be_only_a_town(description, cuts.merchant, lists) { return false }
  for start in 0..evidence + 1 {
    invariant every done in 0..start {
      if intermediaries.is_only_prefixes(description, cuts, done, lists) {
        terms.is_no_town_or_prefix(description, cuts, done, lists)
      }
    }

    if not intermediaries.is_edge(description, cuts, start) { continue }
    rest = description.key_between(start, cuts.branch)
    if not lists.prefixes.starting_with(rest).is_empty() { return false }
    if start >= cuts.merchant and not lists.places.named(rest).is_empty() { return false }
  }

  not could_be_only_prefixes(description, cuts, lists, cutoff)
}

// Returns true if only a town, or its start, follows the intermediary, as in SQ *SAN FRANC. The
// town's first word may have been taken for another prefix, as in SQ *CLOVER VALLEY.
fn could_be_only_a_town(description: Spelling, merchant: Size, lists: Lists) -> Bool {
  require merchant <= description.size()
  claim result == terms.could_be_only_a_town(description, merchant, lists)

  for start in 1..merchant {
    if description.is_word_edge(start)
        and is_only_a_town(description, start, lists)
        and intermediaries.may_begin_name(description, start, description.size(), lists) {
      return true
    }
  }

  is_only_a_town(description, merchant, lists)
}

fn is_only_a_town(description: Spelling, start: Size, lists: Lists) -> Bool {
  require start <= description.size()
  claim result == terms.is_only_a_town(description, start, lists)

  not lists.places.starting_with(description.key_between(start, description.size())).is_empty()
}

// Returns true for a piece such as PAYPALGOOGLE or PAYPALLONDON. A prefix isn't otherwise looked
// for inside a word, or SPOTIF would be too few letters beyond SP.
fn could_be_only_prefixes(description: Spelling, cuts: Cuts, lists: Lists, cutoff: Cutoff) -> Bool {
  claim result == terms.could_be_only_prefixes(description, cuts, lists, cutoff)

  for end in intermediaries.ends_run_together(description, cuts, lists) {
    if end == cuts.branch
        or not lists.prefixes.starting_with(description.key_between(end, cuts.branch)).is_empty()
        or is_town(description, end, cuts.branch, lists, cutoff)
        or is_town(description, end, description.size(), lists, cutoff) {
      return true
    }
  }

  false
}

fn is_town(description: Spelling, start: Size, end: Size, lists: Lists, cutoff: Cutoff) -> Bool {
  key = description.key_between(start, end)
  not lists.places.fitting(key, may_be_cut: cutoff.allows(end - start)).is_empty()
}
