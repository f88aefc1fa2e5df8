// Reads each split's merchant piece as a listed name, and weighs those readings against each other.

import ./cutoff { Cutoff }
import ./directory { Entry }
import ./evidence
import ./labels { Label, Spelled, Verdict, candidate_ids }
import ./lists { Lists, Merchant }
import ./rivals
import ./spelling { Spelling }
import ./splits { Split }
import ./terms

// Labels a description whose merchant piece starts at the letter `start`. The `extra` splits are
// weighed along with the usual ones.
pub fn weigh(
  description: Spelling,
  start: Size,
  lists: Lists,
  cutoff: Cutoff,
  extra: [Split] = [],
) -> Label {
  proved require every split in extra {
    split.cuts.merchant == start
      and if cutoff.towns is :absent { split.cuts.town == description.size() }
  }

  spec usual = splits.possible_splits(description, start, lists, cutoff)

  // The name that the other claims speak of is the merchant piece.
  claim result.name == description.key_between(result.cuts.merchant, result.cuts.branch)
  claim result.cuts.merchant == start

  // No part of a name field is taken for the town.
  claim if cutoff.towns is :absent { result.cuts.town == description.size() }

  // A match is never a guess, and never rests on just prefixes or a town.
  claim if result.verdict is :listed(merchant, spelled) {
    terms.is_name_of(merchant, result.name, spelled, lists)
      and terms.is_no_prefix(result.name, spelled, lists)
      and terms.is_evidence(description, result.cuts, spelled, lists, cutoff)
  }

  // No other merchant has that name, or a longer one that may have been cut off there.
  claim if result.verdict is :listed(merchant, spelled) {
    may_be_cut = spelled is :shortened
      or cutoff.room is :full
      or not description.is_word_edge(result.cuts.branch)
    lists.all_belong_to(merchant, key => {
      key == result.name or (may_be_cut and key.starts_with(result.name))
    })
  }

  // No other merchant fits another split, or is a rival in a way that no split shows.
  claim if result.verdict is :listed(merchant, spelled) {
    lists.all_belong_to(merchant, key => {
      terms.fits_other_split(key, description, usual, result.cuts, spelled, lists, cutoff)
        or terms.is_rival(key, description, result.cuts, spelled, lists, cutoff)
        or terms.fits_with_intermediary(key, description, result.cuts, cutoff)
    })
  }

  // Refusing isn't a way to keep those rules. A record is recognized just when one of its splits is
  // evidence, as a plainly listed name always is, and it then gets such a split.
  claim if result.verdict is :unknown | :no_merchant {
    every split in usual + extra {
      not terms.is_plainly_listed(description, split.cuts, lists, cutoff)
        and not (recognize(description, split, lists, cutoff) is some(reading)
          and reading.is_evidence)
    }
  } else {
    any split in usual + extra {
      split.cuts == result.cuts
        and recognize(description, split, lists, cutoff) is some(reading)
        and reading.is_evidence
    }
  }

  // It takes two merchants to make a record ambiguous.
  claim if result.verdict is :ambiguous(_) {
    terms.has_two_candidates(description, usual + extra, result.cuts, lists, cutoff)
  }

  all_splits = splits.possible_splits(description, start, lists, cutoff) + extra
  readings = all_splits.filter_map(split => recognize(description, split, lists, cutoff))
  chosen = choose(readings) else return most_natural(description, all_splits, lists)
  proof {
    prove every reading in readings {
      reading.is_listed(lists)
        and all_splits.has(reading.split)
        and reading.split.cuts.branch <= description.size()
        and reading.name
          == description.key_between(reading.split.cuts.merchant, reading.split.cuts.branch)
    }

    prove every reading in readings {
      every entry in reading.fits {
        lists.merchants.entries.has(entry) and terms.is_begun(entry.key, description, all_splits)
      }
    }

    prove if chosen.verdict is :listed(merchant, :shortened) {
      any entry in lists.merchants.entries {
        entry.value == merchant and entry.key.starts_with(chosen.name)
      }
    }

    prove if chosen.verdict is :listed(merchant, :in_full) {
      any entry in lists.merchants.entries { entry.value == merchant and entry.key == chosen.name }
    }

    prove if chosen.verdict is :listed(merchant, _) {
      any entry in lists.merchants.entries {
        entry.value == merchant and terms.is_begun(entry.key, description, all_splits)
      }
    }

    prove if chosen.verdict is :ambiguous(_) {
      any a in lists.merchants.entries {
        terms.is_begun(a.key, description, all_splits) and any b in lists.merchants.entries {
          a.value != b.value and terms.is_begun(b.key, description, all_splits)
        }
      }
    }

    if chosen.verdict is :listed(merchant, spelled) {
      prove lists.all_belong_to(merchant, key => key == chosen.name)
      prove if spelled is :shortened
          or cutoff.room is :full
          or not description.is_word_edge(chosen.cuts.branch) {
        lists.all_belong_to(merchant, key => key.starts_with(chosen.name))
      }

      prove every split in all_splits {
        if spelled is :shortened or split.cuts.branch > chosen.cuts.branch {
          lists.all_belong_to(
            merchant,
            key => terms.fits(key, description, split.cuts.merchant, split.cuts.branch, cutoff),
          )
        }
      }
    }
  }

  :listed(_, spelled) = chosen.verdict else return chosen
  chosen.checked_against(rivals.find(description, chosen.cuts, spelled, lists, cutoff))
}

// Labels a description in which no listed name was recognized.
fn most_natural(description: Spelling, all_splits: [Split], lists: Lists) -> Label {
  split = all_splits.max_by(each_split => each_split.weight()) else panic("there's always a split")
  Label {
    cuts: split.cuts,
    name: description.key_between(split.cuts.merchant, split.cuts.branch),
    verdict: if evidence.has_name(description, split.cuts, lists) {
      :unknown
    } else {
      :no_merchant
    },
  }
}

// With no extra split, `weigh` finds a name that starts at `start` and doesn't recognize it.
pub spec fn is_unknown_from(
  description: Spelling,
  start: Size,
  lists: Lists,
  cutoff: Cutoff,
) -> Bool {
  opaque

  weigh(description, start, lists, cutoff) returns _
    and weigh(description, start, lists, cutoff).verdict is :unknown
}

// A split, and the listed names that its merchant piece could stand for. One that isn't evidence,
// such as SP PLUS for SP Plus Parking, can't make a match, but it can stop one.
data Reading {
  split: Split,
  name: [u8],
  spelled: Spelled,
  fits: [Entry<Merchant>],
  is_evidence: Bool,
}

fn Reading.is_full_name(self) -> Bool { @is_evidence and @spelled is :in_full }

// Among the readings that are evidence, a full name wins, then a longer one, and then the more
// natural split.
fn Reading.weight(self) -> (Bool, Bool, Int, (Int, Int, Int)) {
  (@is_evidence, @spelled is :in_full, @split.cuts.branch, @split.weight())
}

// These two say what `recognize` finds, for the proof of `weigh`.
spec fn Reading.is_listed(self, lists: Lists) -> Bool {
  @fits.size > 0
    and (every entry in @fits {
      lists.merchants.entries.has(entry) and entry.key.starts_with(@name)
    })
    and (@spelled is :shortened
      or any entry in @fits { entry.key == @name and lists.merchants.entries.has(entry) })
    and every entry in lists.merchants.entries {
      if entry.key == @name { @fits.has(entry) }
    }
}

spec fn Reading.has_longer_names(self, lists: Lists) -> Bool {
  every entry in lists.merchants.entries {
    if entry.key.starts_with(@name) { @fits.has(entry) }
  }
}

fn recognize(description: Spelling, split: Split, lists: Lists, cutoff: Cutoff) -> Reading? {
  claim if result is some(reading) {
    reading.split == split
      and split.cuts.branch <= description.size()
      and reading.name == description.key_between(split.cuts.merchant, split.cuts.branch)
      and reading.is_listed(lists)
      and (not reading.is_evidence or terms.is_no_prefix(reading.name, reading.spelled, lists))
      and if not reading.is_full_name()
          or cutoff.room is :full
          or not description.is_word_edge(split.cuts.branch) {
            reading.has_longer_names(lists)
          }
  }

  claim if result is some(reading) and reading.is_evidence {
    terms.is_evidence(description, split.cuts, reading.spelled, lists, cutoff)
  }

  claim if result is some(reading) and reading.spelled is :shortened {
    every entry in lists.merchants.entries { entry.key != reading.name }
  }

  claim if terms.is_plainly_listed(description, split.cuts, lists, cutoff) {
    result is some(reading) and reading.is_evidence
  }

  claim every entry in lists.merchants.entries {
    if terms.fits(entry.key, description, split.cuts.merchant, split.cuts.branch, cutoff) {
      result is some(reading) and (reading.is_full_name() or reading.fits.has(entry))
    }
  }

  cuts = split.cuts
  name = description.key_between(cuts.merchant, cuts.branch)
  longer_too = lists.merchants.starting_with(name)
  if longer_too.is_empty() { return none }

  same = lists.merchants.named(name)
  if same.is_empty() {
    if not cutoff.allows(cuts.branch - cuts.merchant) { return none }
    is_evidence = evidence.may_be_shortened(description, cuts, lists, cutoff)
    return Reading { split, name, spelled: :shortened, fits: longer_too, is_evidence }
  }

  // What looks like a full name may be a longer one that was cut off just there.
  is_evidence = evidence.has_name(description, cuts, lists)
  is_complete = is_evidence and cutoff.room is not :full and description.is_word_edge(cuts.branch)
  Reading {
    split,
    name,
    spelled: :in_full,
    fits: if is_complete { same } else { longer_too },
    is_evidence,
  }
}

// A full name overrules the readings that stop short of it, so STUDIO 54 isn't a branch of Studio.
// All the other readings have to agree on one merchant.
fn choose(readings: [Reading]) -> Label? {
  claim if result is some(chosen) {
    any reading in readings {
      reading.is_evidence
        and chosen.cuts == reading.split.cuts
        and chosen.name == reading.name
        and if chosen.verdict is :listed(merchant, spelled) {
          spelled == reading.spelled and every entry in reading.fits { entry.value == merchant }
        }
    }
  }

  claim if result is some(chosen) and chosen.verdict is :listed(merchant, spelled) {
    every other in readings {
      if spelled is :shortened or other.split.cuts.branch > chosen.cuts.branch {
        not other.is_full_name() and every entry in other.fits { entry.value == merchant }
      }
    }
  }

  claim (result is none) == every reading in readings { not reading.is_evidence }
  claim if result is some(chosen) {
    chosen.verdict is :listed(_, _)
      or (chosen.verdict is :ambiguous(_) and any a in readings {
        any b in readings {
          any entry in b.fits { a.fits.size > 0 and entry.value != a.fits[0].value }
        }
      })
  }

  best = try readings.max_by(reading => reading.weight())
  if not best.is_evidence { return none }

  contenders = readings.filter(reading => {
    best.spelled is :shortened or reading.split.cuts.branch >= best.split.cuts.branch
  })

  merchant = best.fits[0].value
  verdict: Verdict = if contenders.all(
    reading => reading.fits.all(entry => entry.value == merchant)
  ) {
    :listed(merchant, best.spelled)
  } else {
    :ambiguous(candidate_ids(contenders.map(reading => reading.fits)))
  }

  Label { cuts: best.split.cuts, name: best.name, verdict }
}
