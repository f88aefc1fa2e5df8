// Small lists for the tests of several modules, and one way to label a description with them.

import ./cutoff { Count, default_shortest }
import ./directory { Directory, Entry }
import ./labels { Verdict }
import ./layouts { Layout }
import ./lists { Lists, Merchant, place_entries, prefix_entry }
import ./matching
import ./output
import ./pieces { Cuts, Pieces }
import ./spelling { Key, Spelling }
import ./unmatched { Group, Tally }

const usual_prefixes: [Str] = ["SQ *", "SP *", "PAYPAL *", "PAYPAL *EBAY *", "SUMUP", "GOOGLE *"]

const usual_towns: [Str] = [
  "London",
  "York",
  "New York,NY",
  "Seattle,WA",
  "San Francisco,CA",
  "Bath",
  "Ely",
  "Zürich",
  "Fishguard",
  "Dublin 2",
  "Rancho Santa Margarita",
]

// Each merchant is its names with | between them. The first of those is also its id. A name that
// ends in + is a chain's. A town's region follows a comma.
pub fn sample_lists(
  partners: [Str] = [],
  others: [Str] = [],
  prefixes: [Str] = usual_prefixes,
  towns: [Str] = usual_towns,
) -> Lists {
  names = merchant_names(partners, true) + merchant_names(others, false)
  Lists {
    prefixes: Directory(prefixes.map(prefix => prefix_entry(prefix))),
    places: Directory(
      towns.flat_map(town => place_entries(town.cut(',').0, town.cut(',').1 else ""))
    ),
    merchants: Directory(names.map(((entry, _)) => entry)),
    chains: Directory(names.filter(((_, is_chain)) => is_chain).map(((entry, _)) => entry)),
  }
}

fn merchant_names(merchants: [Str], is_partner: Bool) -> List<(Entry<Merchant>, Bool)> {
  merchants.flat_map(names => {
    merchant = Merchant { id: names.cut('|').0.trim_suffix("+"), is_partner }
    names.split('|')
      .map(name => (Entry { key: spelling.key_of(name), value: merchant }, name.ends_with("+")))
  })
}

pub fn outline(pieces: Pieces) -> Text {
  "{pieces.intermediary.text}|{pieces.merchant.text}|{pieces.branch.text}|{pieces.town.text}"
}

pub const no_layout = Layout.unstated(none)

// `pieces` are cut from the whole description, and not just the part that was judged.
pub data Labeled { cuts: Cuts, pieces: Pieces, name: Key, verdict: Verdict }

// Judges a description and labels it, as the command does.
pub fn labeled(
  text: Str,
  lists: Lists,
  layout: Layout = no_layout,
  shortest: Count = default_shortest,
) -> Labeled {
  description = Spelling(text)
  judged = Spelling(layout.judged_part(description, lists))
  label = matching.label(judged, layout, lists, shortest)
  Labeled {
    cuts: label.cuts,
    pieces: pieces.cut(description, label.cuts),
    name: label.name,
    verdict: label.verdict,
  }
}

// Returns the pieces and the verdict, as in "SQ|JOES|12|YORK Joe's in_full".
pub fn outcome(
  text: Str,
  partners: [Str],
  others: [Str] = [],
  layout: Layout = no_layout,
  shortest: Count = default_shortest,
) -> Text {
  found = labeled(text, sample_lists(partners, others), layout, shortest)
  verdict = match found.verdict {
    :listed(merchant, _) if not merchant.is_partner => "other {merchant.id}"
    :listed(merchant, spelled) => "{merchant.id} {spelled.name}"
    :ambiguous(ids) => ids.join(" or ")
    :unknown => "unknown"
    :no_merchant => "no merchant"
  }

  "{outline(found.pieces)} {verdict}"
}

// The same with just the status, for the plain models, which don't say which merchants fit.
pub fn Labeled.with_status(self) -> Text { "{outline(@pieces)} {output.status_of(@verdict).name}" }

// Groups the descriptions that have no partner, as the command does.
pub fn grouped(texts: [Str], lists: Lists, layout: Layout = no_layout) -> List<Group> {
  var tally = Tally()
  for text in texts {
    judged = Spelling(layout.judged_part(Spelling(text), lists))
    label = matching.label(judged, layout, lists, default_shortest)
    tally.add(judged, label, lists, layout.cutoff(judged, default_shortest), example: text)
  }

  tally.ranked()
}

// The outcome under the layout `whole`, in a field that the text fills.
pub fn when_full(text: Str, partners: [Str], others: [Str] = []) -> Text {
  outcome(text, partners, others, :whole(text.size))
}
