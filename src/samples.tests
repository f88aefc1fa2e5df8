// Small lists for the tests of several modules.

import ./directory { Directory, Entry }
import ./lists { Lists, Merchant, place_entries, prefix_entry }
import ./pieces { Pieces }
import ./spelling { key_of }

const prefixes: List<Text> = ["SQ *", "SP *", "PAYPAL *", "PAYPAL *EBAY *", "SUMUP", "GOOGLE *"]

const towns: List<Text> = [
  "London",
  "York",
  "New York,NY",
  "Seattle,WA",
  "San Francisco,CA",
  "Bath",
  "Ely",
  "Zürich",
  "Fishguard",
  "Dublin 2",
  "Rancho Santa Margarita",
]

// Each merchant is its names with | between them. The first of those is also its id. A name that
// ends in + is marked for outlets.
pub fn sample_lists(partners: [Str] = [], others: [Str] = []) -> Lists {
  names = merchant_names(partners, true) + merchant_names(others, false)
  Lists {
    prefixes: Directory(prefixes.map(prefix => prefix_entry(prefix))),
    places: Directory(
      towns.flat_map(town => place_entries(town.cut(',').0, town.cut(',').1 else ""))
    ),
    merchants: Directory(names.map(((entry, _)) => entry)),
    chains: Directory(names.filter(((_, is_marked)) => is_marked).map(((entry, _)) => entry)),
  }
}

fn merchant_names(merchants: [Str], is_partner: Bool) -> List<(Entry<Merchant>, Bool)> {
  merchants.flat_map(names => {
    merchant = Merchant { id: names.cut('|').0.trim_suffix("+"), is_partner }
    names.split('|')
      .map(name => (Entry { key: key_of(name), value: merchant }, name.ends_with("+")))
  })
}

pub fn outline(pieces: Pieces) -> Text {
  "{pieces.intermediary.text}|{pieces.merchant.text}|{pieces.branch.text}|{pieces.town.text}"
}
