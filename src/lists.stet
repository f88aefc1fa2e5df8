// The prefixes, places and merchants that the rewards team supplies.

import unicode
import ./directory { Directory, Entry }
import ./sheet { Sheet }
import ./spelling { Key, Spelling, key_of }

pub data Merchant { id: Text, is_partner: Bool }

// The punctuation that has to follow a prefix, without spaces: the * of "SQ *". It may be empty.
pub type Punctuation = Text

pub data Lists {
  prefixes: Directory<Punctuation>,
  places: Directory<Text>,  // Each value is the town's name as it was listed.
  merchants: Directory<Merchant>,
  chains: Directory<Merchant>,  // those of the merchants' names that take outlets
}

// Each chain's name is among the merchants' names.
pub spec fn Lists.has_every_chain(self) -> Bool {
  every chain in @chains.entries { @merchants.entries.has(chain) }
}

// Every listed name that passes the test is this merchant's.
pub spec fn Lists.all_belong_to(self, merchant: Merchant, fits: fn([u8]) -> Bool) -> Bool {
  every entry in @merchants.entries {
    if fits(entry.key) { entry.value == merchant }
  }
}

data MerchantRow { entry: Entry<Merchant>, is_chain: Bool }

pub fn Lists.read(prefixes: Path, places: Path, partners: Path, others: Path?) -> Lists {
  claim if succeeds { result.has_every_chain() }

  var rows = read_merchants(partners, is_partner: true, taken_ids: Set())
  if others is some(path) {
    partner_ids = Set.of(rows.map(row => row.entry.value.id))
    rows.append(read_merchants(path, is_partner: false, taken_ids: partner_ids))
  }

  Lists {
    prefixes: Directory(read_prefixes(prefixes)),
    places: Directory(read_places(places)),
    merchants: Directory(rows.map(row => row.entry)),
    chains: Directory(rows.filter(row => row.is_chain).map(row => row.entry)),
  }
}

pub fn prefix_entry(prefix: Str) -> Entry<Punctuation> {
  spelling = Spelling(prefix)
  Entry { key: spelling.key, value: spelling.punctuation_before(spelling.size()) }
}

// A town is known with its region, as in SEATTLE WA, and without it.
pub fn place_entries(town: Str, region: Str) -> List<Entry<Text>> {
  var keys: List<Key> = [key_of(town)]
  keys.push_unique(key_of(town) + key_of(region))
  keys.map(key => Entry { key, value: copy town })
}

fn read_prefixes(path: Path) -> List<Entry<Punctuation>> {
  var sheet = Sheet.open(path), entries = List<Entry<Punctuation>>()
  prefix = sheet.column("prefix")
  while sheet.next_filled_row() { entries.push(prefix_entry(name_in(sheet, prefix))) }
  entries
}

fn read_places(path: Path) -> List<Entry<Text>> {
  var sheet = Sheet.open(path), entries = List<Entry<Text>>()
  town = sheet.column("town")
  region = sheet.find_column("region")
  while sheet.next_filled_row() {
    region_name = if region is some(at) { sheet.row()[at][..] } else { "" }
    entries.append(place_entries(name_in(sheet, town), region_name))
  }

  entries
}

// A merchant has a row for each of its names.
fn read_merchants(path: Path, is_partner: Bool, taken_ids: Set<Text>) -> List<MerchantRow> {
  var sheet = Sheet.open(path), rows = List<MerchantRow>()
  id_column = sheet.column("id")
  name = sheet.column("name")
  outlets = sheet.find_column("outlets")
  while sheet.next_filled_row() {
    id = unicode.trim(sheet.row()[id_column])
    if id.is_empty() { fail sheet.row_problem("the id is blank") }
    if taken_ids.has(id) { fail sheet.row_problem("{id} is a partner's id") }
    entry = Entry { key: key_of(name_in(sheet, name)), value: Merchant { id, is_partner } }
    rows.push(MerchantRow { entry, is_chain: outlets is some(at) and says_yes(sheet, at) })
  }

  rows
}

fn says_yes(sheet: Sheet, column: Size) -> Bool {
  match unicode.trim(sheet.row()[column]).lower_ascii() {
    "yes" => true
    "no" | "" => false
    else => fail sheet.row_problem("outlets isn't yes, no or blank")
  }
}

fn name_in(sheet: Sheet, column: Size) -> Str {
  name = sheet.row()[column].trim()
  if key_of(name).is_empty() {
    fail sheet.row_problem("the {sheet.header()[column].trim()} has no letters or digits")
  }

  name
}
