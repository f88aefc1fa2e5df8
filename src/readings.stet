// Reads each split's merchant piece as a listed name, and weighs those readings against each other.

import ./cutoff { Cutoff }
import ./directory { Entry }
import ./evidence
import ./labels { Label, Spelled, Verdict, candidate_ids }
import ./lists { Lists, Merchant }
import ./rivals
import ./spelling { Spelling }
import ./splits { Split }
import ./terms

// Labels a description whose merchant piece starts at the letter `start`. The `extra` splits are
// weighed along with the usual ones.
pub fn weigh(
  description: Spelling,
  start: Size,
  lists: Lists,
  cutoff: Cutoff,
  extra: [Split] = [],
) -> Label {
  proved require every split in extra {
    split.cuts.merchant == start
      and if cutoff.towns is :absent { split.cuts.town == description.size() }
  }

  // The name that the other claims speak of is the merchant piece.
  claim result.name == description.key_between(result.cuts.merchant, result.cuts.branch)
  claim result.cuts.merchant == start

  // No part of a name field is taken for the town.
  claim if cutoff.towns is :absent { result.cuts.town == description.size() }

  // A shortened name matches only when no other listed merchant fits it.
  claim if result.verdict is :listed(merchant, :shortened) {
    every entry in lists.merchants.entries {
      if entry.key.starts_with(result.name) { entry.value == merchant }
    }
  }

  // Nor does a full name, if it could be another merchant's that was cut off.
  claim if result.verdict is :listed(merchant, _) {
    if cutoff.room is :full or not description.is_word_edge(result.cuts.branch) {
      every entry in lists.merchants.entries {
        if entry.key.starts_with(result.name) { entry.value == merchant }
      }
    }
  }

  // Nor does any name, if another merchant has the same one.
  claim if result.verdict is :listed(merchant, _) {
    every entry in lists.merchants.entries {
      if entry.key == result.name { entry.value == merchant }
    }
  }

  // Nor may another merchant fit any other split, except one that a full name overrules.
  claim if result.verdict is :listed(merchant, spelled) {
    every split in splits.possible_splits(description, start, lists, cutoff) {
      if spelled is :shortened or split.cuts.branch > result.cuts.branch {
        every entry in lists.merchants.entries {
          if terms.fits(entry.key, description, split.cuts.merchant, split.cuts.branch, cutoff) {
            entry.value == merchant
          }
        }
      }
    }
  }

  // That includes the name before any number or town, however the splits are found.
  claim if result.verdict is :listed(merchant, spelled) {
    every end in result.cuts.merchant + 1..=description.size() {
      if splits.is_plain_split_point(description, end, lists, cutoff)
          and (spelled is :shortened or end > result.cuts.branch) {
        every entry in lists.merchants.entries {
          if terms.fits(entry.key, description, result.cuts.merchant, end, cutoff) {
            entry.value == merchant
          }
        }
      }
    }
  }

  // Nor may a rival that no split shows, such as a whole name whose town is cut off.
  claim if result.verdict is :listed(merchant, spelled) {
    every entry in lists.merchants.entries {
      if terms.is_rival(entry.key, description, result.cuts, spelled, lists, cutoff) {
        entry.value == merchant
      }
    }
  }

  // Nor may one that fits the piece together with words of the intermediary, whatever follows it.
  claim if result.verdict is :listed(merchant, _) {
    every word in 0..start {
      every entry in lists.merchants.entries {
        if description.is_word_edge(word)
            and terms.fits(entry.key, description, word, result.cuts.branch, cutoff) {
          entry.value == merchant
        }
      }
    }
  }

  // A match is never a guess.
  claim if result.verdict is :listed(merchant, spelled) {
    any entry in lists.merchants.entries {
      entry.value == merchant
        and entry.key.starts_with(result.name)
        and (spelled is :shortened or entry.key == result.name)
    }
  }

  // A prefix alone never matches: there's a name, and it isn't a prefix, or one that was cut off.
  claim if result.verdict is :listed(_, spelled) {
    result.name.size > 0 and every prefix in lists.prefixes.entries {
      prefix.key != result.name and (spelled is :in_full or not prefix.key.starts_with(result.name))
    }
  }

  // Nor do several, with their punctuation or without, and their letters aren't part of a shortened
  // name.
  claim if result.verdict is :listed(_, spelled) {
    terms.is_more_than_prefixes(description, result.cuts, lists)
      and (spelled is :in_full
        or terms.is_enough_for_shortened(description, result.cuts, lists, cutoff))
  }

  // A town, whole or cut off, isn't a shortened name when it's all that there is.
  claim if result.verdict is :listed(_, :shortened) {
    not terms.could_be_only_a_town(description, start, lists)
  }

  // A shortened name has at least --shortest letters, and fills the field if its width is known.
  claim if result.verdict is :listed(_, :shortened) {
    cutoff.is_long_enough(result.cuts.branch - result.cuts.merchant)
  }

  // Refusing isn't a way to keep those rules. A listed name is recognized in any split.
  claim if result.verdict is :unknown | :no_merchant {
    every split in splits.possible_splits(description, start, lists, cutoff) + extra {
      not terms.is_plainly_listed(description, split.cuts, lists, cutoff)
    }
  }

  // A record is recognized just when one of its splits is evidence, and it then gets such a split.
  claim {
    all_splits = splits.possible_splits(description, start, lists, cutoff) + extra
    if result.verdict is :unknown | :no_merchant {
      every split in all_splits {
        not (recognize(description, split, lists, cutoff) is some(reading) and reading.is_evidence)
      }
    } else {
      any split in all_splits {
        split.cuts == result.cuts
          and recognize(description, split, lists, cutoff) is some(reading)
          and reading.is_evidence
      }
    }
  }

  // A listed name is never taken for a shortened one.
  claim if result.verdict is :listed(_, :shortened) {
    every entry in lists.merchants.entries { entry.key != result.name }
  }

  // And it takes two merchants to make a record ambiguous.
  claim if result.verdict is :ambiguous(_) {
    all_splits = splits.possible_splits(description, start, lists, cutoff) + extra
    any a in lists.merchants.entries {
      terms.is_begun(a.key, description, all_splits) and any b in lists.merchants.entries {
        a.value != b.value
          and (terms.is_begun(b.key, description, all_splits)
            or terms.is_rival(b.key, description, result.cuts, :shortened, lists, cutoff))
      }
    }
  }

  all_splits = splits.possible_splits(description, start, lists, cutoff) + extra
  readings = all_splits.filter_map(split => recognize(description, split, lists, cutoff))
  prove every reading in readings {
    reading.is_listed(lists)
      and all_splits.has(reading.split)
      and reading.split.cuts.branch <= description.size()
      and reading.name
        == description.key_between(reading.split.cuts.merchant, reading.split.cuts.branch)
  }

  prove every reading in readings {
    every entry in reading.fits {
      lists.merchants.entries.has(entry) and terms.is_begun(entry.key, description, all_splits)
    }
  }

  if choose(readings) is some(chosen) {
    prove if chosen.verdict is :listed(merchant, :shortened) {
      any entry in lists.merchants.entries {
        entry.value == merchant and entry.key.starts_with(chosen.name)
      }
    }

    prove if chosen.verdict is :listed(merchant, :in_full) {
      any entry in lists.merchants.entries { entry.value == merchant and entry.key == chosen.name }
    }

    prove if chosen.verdict is :listed(merchant, _) {
      any entry in lists.merchants.entries {
        entry.value == merchant and terms.is_begun(entry.key, description, all_splits)
      }
    }

    :listed(_, spelled) = chosen.verdict else return chosen
    found = rivals.find(description, chosen.cuts, spelled, lists, cutoff)
    return chosen.checked_against(found)
  }

  split = all_splits.max_by(each_split => each_split.weight()) else panic("there's always a split")
  Label {
    cuts: split.cuts,
    name: description.key_between(split.cuts.merchant, split.cuts.branch),
    verdict: if evidence.has_name(description, split.cuts, lists) {
      :unknown
    } else {
      :no_merchant
    },
  }
}

// A split, and the listed names that its merchant piece could stand for. One that isn't evidence,
// such as SP PLUS for SP Plus Parking, can't make a match, but it can stop one.
data Reading {
  split: Split,
  name: [u8],
  spelled: Spelled,
  fits: [Entry<Merchant>],
  is_evidence: Bool,
}

fn Reading.is_full_name(self) -> Bool { @is_evidence and @spelled is :in_full }

// Among the readings that are evidence, a full name wins, then a longer one, and then the more
// natural split.
fn Reading.weight(self) -> (Bool, Bool, Int, (Int, Int, Int)) {
  (@is_evidence, @spelled is :in_full, @split.cuts.branch, @split.weight())
}

// These three say what `recognize` finds, for the proof of `weigh`.
spec fn Reading.is_listed(self, lists: Lists) -> Bool {
  @fits.size > 0
    and (every entry in @fits {
      lists.merchants.entries.has(entry) and entry.key.starts_with(@name)
    })
    and (@spelled is :shortened
      or any entry in @fits { entry.key == @name and lists.merchants.entries.has(entry) })
    and every entry in lists.merchants.entries {
      if entry.key == @name { @fits.has(entry) }
    }
}

spec fn Reading.is_more_than_a_prefix(self, lists: Lists) -> Bool {
  @name.size > 0 and every prefix in lists.prefixes.entries {
    prefix.key != @name and (@spelled is :in_full or not prefix.key.starts_with(@name))
  }
}

spec fn Reading.has_longer_names(self, lists: Lists) -> Bool {
  every entry in lists.merchants.entries {
    if entry.key.starts_with(@name) { @fits.has(entry) }
  }
}

fn recognize(description: Spelling, split: Split, lists: Lists, cutoff: Cutoff) -> Reading? {
  claim if result is some(reading) {
    reading.split == split
      and split.cuts.branch <= description.size()
      and reading.name == description.key_between(split.cuts.merchant, split.cuts.branch)
      and reading.is_listed(lists)
      and (not reading.is_evidence or reading.is_more_than_a_prefix(lists))
      and if not reading.is_full_name()
          or cutoff.room is :full
          or not description.is_word_edge(split.cuts.branch) {
            reading.has_longer_names(lists)
          }
  }

  claim if result is some(reading) and reading.is_evidence {
    terms.is_more_than_prefixes(description, split.cuts, lists)
      and (reading.spelled is :in_full
        or terms.is_enough_for_shortened(description, split.cuts, lists, cutoff))
  }

  claim if result is some(reading) and reading.is_evidence and reading.spelled is :shortened {
    not terms.could_be_only_a_town(description, split.cuts.merchant, lists)
  }

  claim if result is some(reading) and reading.spelled is :shortened {
    every entry in lists.merchants.entries { entry.key != reading.name }
  }

  claim if terms.is_plainly_listed(description, split.cuts, lists, cutoff) {
    result is some(reading) and reading.is_evidence
  }

  claim every entry in lists.merchants.entries {
    if terms.fits(entry.key, description, split.cuts.merchant, split.cuts.branch, cutoff) {
      result is some(reading) and (reading.is_full_name() or reading.fits.has(entry))
    }
  }

  cuts = split.cuts
  name = description.key_between(cuts.merchant, cuts.branch)
  longer_too = lists.merchants.starting_with(name)
  if longer_too.is_empty() { return none }

  same = lists.merchants.named(name)
  if same.is_empty() {
    if not cutoff.allows(cuts.branch - cuts.merchant) { return none }
    is_evidence = evidence.may_be_shortened(description, cuts, lists, cutoff)
    return Reading { split, name, spelled: :shortened, fits: longer_too, is_evidence }
  }

  // What looks like a full name may be a longer one that was cut off just there.
  is_evidence = evidence.has_name(description, cuts, lists)
  is_complete = is_evidence and cutoff.room is not :full and description.is_word_edge(cuts.branch)
  Reading {
    split,
    name,
    spelled: :in_full,
    fits: if is_complete { same } else { longer_too },
    is_evidence,
  }
}

// A full name overrules the readings that stop short of it, so STUDIO 54 isn't a branch of Studio.
// All the other readings have to agree on one merchant.
fn choose(readings: [Reading]) -> Label? {
  claim if result is some(chosen) {
    any reading in readings {
      reading.is_evidence
        and chosen.cuts == reading.split.cuts
        and chosen.name == reading.name
        and if chosen.verdict is :listed(merchant, spelled) {
          spelled == reading.spelled and every entry in reading.fits { entry.value == merchant }
        }
    }
  }

  claim if result is some(chosen) and chosen.verdict is :listed(merchant, spelled) {
    every other in readings {
      if spelled is :shortened or other.split.cuts.branch > chosen.cuts.branch {
        not other.is_full_name() and every entry in other.fits { entry.value == merchant }
      }
    }
  }

  claim (result is none) == every reading in readings { not reading.is_evidence }
  claim if result is some(chosen) {
    chosen.verdict is :listed(_, _)
      or (chosen.verdict is :ambiguous(_) and any a in readings {
        any b in readings {
          any entry in b.fits { a.fits.size > 0 and entry.value != a.fits[0].value }
        }
      })
  }

  best = try readings.max_by(reading => reading.weight())
  if not best.is_evidence { return none }

  contenders = readings.filter(reading => {
    best.spelled is :shortened or reading.split.cuts.branch >= best.split.cuts.branch
  })

  merchant = best.fits[0].value
  verdict: Verdict = if contenders.all(
    reading => reading.fits.all(entry => entry.value == merchant)
  ) {
    :listed(merchant, best.spelled)
  } else {
    :ambiguous(candidate_ids(contenders.map(reading => reading.fits)))
  }

  Label { cuts: best.split.cuts, name: best.name, verdict }
}
