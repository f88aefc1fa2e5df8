// What a description was found to be.

import ./directory { Entry, Selection }
import ./lists { Merchant }
import ./pieces { Cuts }

const max_candidates_shown = 5

pub type Verdict =
  | listed(Merchant, Spelled)
  | ambiguous(List<Text>)  // the ids of the first few merchants that fit
  | unknown
  | no_merchant  // There's no name, or only an intermediary's.

// Returns the id of the partner that was matched, if one was.
pub fn Verdict.partner(self) -> Str? {
  if self is :listed(merchant, _) and merchant.is_partner { merchant.id } else { none }
}

pub type Spelled = in_full | shortened

// `name` is the key of the merchant piece.
pub data Label { cuts: Cuts, name: [u8], verdict: Verdict }

// A later try is used only if it finds a listed name.
pub fn Label.if_recognized(take self) -> Label? {
  if @verdict is :listed(_, _) | :ambiguous(_) { self } else { none }
}

// This is what was `found`, except that it has become ambiguous just if that `is_stopped`.
pub spec fn Label.is_checked(self, found: Label, is_stopped: Bool) -> Bool {
  @cuts == found.cuts
    and @name == found.name
    and if is_stopped { @verdict is :ambiguous(_) } else { @verdict == found.verdict }
}

// A match stands only if its rivals are all the same merchant's names.
pub fn Label.checked_against(take self, rivals: Selection<Merchant>) -> Label {
  claim result.is_checked(
    self,
    @verdict is :listed(merchant, _) and rivals.entries().any(entry => entry.value != merchant),
  )

  :listed(merchant, _) = @verdict else return self
  if rivals.slices.all(names => are_all_its_own(names, merchant)) { return self }
  matched = [Entry { key: copy @name, value: merchant }]
  Label { ..self, verdict: :ambiguous(candidate_ids([matched[..]] + rivals.slices)) }
}

// The merchant's fields are read once, which is faster where it has thousands of aliases.
fn are_all_its_own(names: [Entry<Merchant>], merchant: Merchant) -> Bool {
  id = merchant.id[..]
  is_partner = merchant.is_partner
  names.all(entry => entry.value.is_partner == is_partner and entry.value.id == id)
}

pub fn candidate_ids(all_fits: [[Entry<Merchant>]]) -> List<Text> {
  var ids = List<Text>()
  for fits in all_fits {
    for entry in fits {
      ids.push_unique(entry.value.id)
      if ids.size == max_candidates_shown { return ids.sorted() }
    }
  }

  ids.sorted()
}
