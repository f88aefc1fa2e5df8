// Reads a merchant piece as a chain's name and then an outlet's, as in MARRIOTT DOWNTOWN. A chain's
// name is one that has yes under `outlets` in its list.

import ./cutoff { Cutoff }
import ./labels { Label }
import ./lists { Lists }
import ./pieces { Cuts }
import ./readings
import ./rivals
import ./spelling { Spelling }
import ./splits
import ./terms

// Labels a record that's unknown with the `usual` cuts, or returns none if it's no outlet. The
// outlet's split is weighed among the others, so a chain is stopped by what stops any full name,
// and also by a longer name that the outlet's words go on toward.
pub fn label(description: Spelling, usual: Cuts, lists: Lists, cutoff: Cutoff) -> Label? {
  proved require if cutoff.towns is :absent { usual.town == description.size() }
  proved require readings.is_unknown_from(description, usual.merchant, lists, cutoff)

  // The claims of `readings.weigh` hold, unless another merchant's longer name stops the match.
  claim if result is some(found) {
    found.verdict is :listed(_, _) | :ambiguous(_)
      and splits.outlet_split(description, usual, lists) is some(outlet)
      and found.cuts == outlet.cuts
      and {
        weighed = readings.weigh(description, usual.merchant, lists, cutoff, [outlet])
        found.is_checked(
          weighed,
          weighed.verdict is :listed(merchant, _)
            and not lists.all_belong_to(
              merchant,
              key => terms.goes_on_toward(key, description, found.cuts, cutoff),
            ),
        )
      }
  }

  // Only the longest chain's name takes further words, in full, and they all go to the branch.
  claim if result is some(found) {
    splits.begins_with_chain(description, usual, found.cuts.branch, lists)
      and found.cuts.merchant == usual.merchant
      and found.cuts.town == usual.town
      and every end in found.cuts.branch + 1..=usual.branch {
        not splits.begins_with_chain(description, usual, end, lists)
      }
  }

  // It's matched only if no other merchant has that name, or a longer one that may be there.
  claim if result is some(found) and found.verdict is :listed(merchant, _) {
    lists.all_belong_to(merchant, key => {
      key == description.key_between(found.cuts.merchant, found.cuts.branch)
        or terms.goes_on_toward(key, description, found.cuts, cutoff)
    })
  }

  // It's never a shortened match, since a chain's name is one of the merchants' names.
  claim if result is some(found) and found.verdict is :listed(_, spelled) {
    name = description.key_between(found.cuts.merchant, found.cuts.branch)
    is_listed = any entry in lists.merchants.entries { entry.key == name }
    if is_listed or lists.has_every_chain() { spelled is :in_full }
  }

  // There's no outlet at all where the description may have a longer prefix. Otherwise the chain is
  // recognized, unless a prefix reaches into its name.
  claim if splits.outlet_split(description, usual, lists) is some(outlet) {
    has_longer_prefix = any prefix in lists.prefixes.entries {
      terms.goes_on_toward(prefix.key, description, outlet.cuts, cutoff)
    }

    if has_longer_prefix {
      result is none
    } else {
      result is not none or not terms.is_plainly_listed(description, outlet.cuts, lists, cutoff)
    }
  }

  outlet = try splits.outlet_split(description, usual, lists)

  // AMAZON PAYJOES is some seller's purchase through Amazon Pay, and no outlet of Amazon.
  prefixes = rivals.longer_than_chain(lists.prefixes, description, outlet.cuts, cutoff)
  if not prefixes.is_empty() {
    prove terms.goes_on_toward(prefixes.entries()[0].key, description, outlet.cuts, cutoff)
    return none
  }

  chain = try readings.weigh(description, usual.merchant, lists, cutoff, [outlet]).if_recognized()

  // None of the usual splits is evidence, or the record wouldn't have been unknown.
  prove chain.cuts == outlet.cuts
  chain.checked_against(rivals.longer_than_chain(lists.merchants, description, outlet.cuts, cutoff))
}
