import io
import system { FakeDisk }
import ./generated { Fragments, ShortName, ShortWord, Width, joined, spaced }
import ./labels { Verdict }
import ./pieces
import ./samples { grouped, labeled, no_layout, outcome, sample_lists, when_full }
import ./sheet { BadInput }
import ./spelling { key_of }
import ./unmatched { Group }

with Fs, Disk, FileInfo, FileControl = FakeDisk.new()

fn read_from(rows: Str) -> Layouts {
  io.save("layouts", "source,kind,size\n{rows}")
  Layouts.read("layouts")
}

test "sources are compared exactly, after trimming spaces" {
  layouts = read_from(" west\u{a0}, codes , 1 \n,,\nWest,codes,2")
  expect layouts.find(each("west", " west ", "\u{a0}west")) == :codes(1)
  expect layouts.find("West") == :codes(2)
  expect layouts.find(each("WEST", "we st", "west.", "")) is none
  expect layouts.names_a_source()
}

test "a blank source covers those that have no row of their own" {
  layouts = read_from(" ,codes,1\nwest,codes,2")
  expect layouts.find("west") == :codes(2)
  expect layouts.find(each("east", "", " ")) == :codes(1)
  expect not read_from(each("", " ,codes,1")).names_a_source()
}

test "a repeated source is refused" {
  expect read_from(each("a,codes,1\n\n a ,codes,1", ",codes,1\n\n ,codes,2")) fails BadInput {
    message: "layouts: line 4: this source already has a layout",
  }
}

test "another kind is refused" {
  expect read_from("a,{each("", "code", "CODES", "unstated")},1") fails BadInput {
    message: "layouts: line 2: the kind isn't name, codes or whole",
  }
}

test "a size that isn't a whole number from 1 up is refused" {
  size = each("", "0", "-1", "1.5", "2 2", "two", "99999999999999999999")
  expect read_from("a,codes,{size}") fails BadInput {
    message: "layouts: line 2: the size isn't a whole number from 1 up",
  }
}

test "one letter of a town is enough, but only in a whole field that's full" {
  expect outcome("SHELL L", ["Shell"], layout: :whole(each(6, 7, 8))) == "|SHELL||L Shell in_full"
  for layout in [Layout.whole(9), Layout.unstated(7), Layout.name(7), Layout.codes(1)] {
    expect outcome("SHELL L", ["Shell"], layout: layout) == "|SHELL L|| unknown"
  }
}

test "a very short town starts a word, straight after a full name" {
  text = each("STARBUCKSLO", "STARBUCKS'S", "STARBUCKS 12 LO", "STARBUCK LO", "STARBUCKS LU")
  expect when_full(text, ["Starbucks"]) == "|{text}|| unknown"
  expect when_full("STARBUCKS SAN F", [], ["Starbucks"]) == "|STARBUCKS||SAN F other Starbucks"
}

test "a very short town changes only a record that would be unknown" {
  expect when_full("SHELL LO", ["Shell|Shell London"]) == "|SHELL LO|| Shell shortened"
  expect when_full("SUMUP SHELL L", ["SumUp Shell Lane|Shell"])
    == "|SUMUP SHELL L|| SumUp Shell Lane shortened"
}

test "a name before a very short town may take in a prefix, but may not be one" {
  expect when_full("SQ *SUMUP DELI LO", ["SumUp Deli"]) == "SQ|SUMUP DELI||LO SumUp Deli in_full"
  expect when_full("SUMUP LO", ["SumUp"]) == "SUMUP|LO|| unknown"
  expect when_full("PAYPAL LO", ["PayPal"]) == "|PAYPAL LO|| unknown"
  expect when_full("SQ *PAYPAL LO", ["PayPal"]) == "SQ|PAYPAL LO|| unknown"
}

test "other merchants stop a name before a very short town, as in any full field" {
  rival = each("Deli Express", "DELI", "SumUp Deli")
  expect when_full("SUMUP DELI LO", ["Deli"], [rival])
    == "SUMUP|DELI||LO {["Deli", rival].sorted().join(" or ")}"
  expect when_full("CAFE SAN F", ["Cafe San"], ["Cafe"]) == "|CAFE SAN||F Cafe San in_full"
}

test "an outlet is tried last, after a shortened name, a prefix and a very short town" {
  expect outcome("DELTA DENT", ["Delta+|Delta Dental"]) == "|DELTA DENT|| Delta shortened"
  expect outcome("DELTA DENT", ["Delta+"], ["Delta Dental"])
    == "|DELTA DENT|| Delta or Delta Dental"
  expect outcome("SUMUP DELI BAR", ["Deli+"], ["SumUp Deli Bar"])
    == "|SUMUP DELI BAR|| other SumUp Deli Bar"
  expect when_full("SHELL LO", ["Shell+"]) == "|SHELL||LO Shell in_full"
  expect when_full("SHELL PIER LO", ["Shell+"]) == "|SHELL|PIER LO| Shell in_full"
}

// ---- The field's width ----

test "in a full field, even a full name may be a longer one, cut off" {
  partners: [Str] = ["Blue Bottle Coffee"]
  others: [Str] = ["Blue Bottle Coffee Machines"]
  text = "SQ *BLUE BOTTLE COFFEE"
  expect outcome(text, partners, others, :unstated(each(22, 23)))
    == "SQ|BLUE BOTTLE COFFEE|| Blue Bottle Coffee or Blue Bottle Coffee Machines"
  expect outcome(text, partners, others, :unstated(24))
    == "SQ|BLUE BOTTLE COFFEE|| Blue Bottle Coffee in_full"
}

test "a field's size is counted in characters, and not in bytes" {
  partners: [Str] = ["Café Müller Bakery"]
  expect outcome("CAFÉ MÜLLER", partners, layout: :unstated(12))
    == "|CAFÉ MÜLLER|| Café Müller Bakery shortened"
  expect outcome("CAFÉ MÜLLER", partners, layout: :unstated(13)) == "|CAFÉ MÜLLER|| unknown"
  expect outcome("CAFÉ M", partners) == "|CAFÉ M|| unknown"
}

test "nothing was cut off in a field that has room to spare" {
  layout = Layout.unstated(22)
  expect outcome("GREEN VALLEY          ", ["Green Valley Farm"], layout: layout)
    == "|GREEN VALLEY|| unknown"
  expect outcome("SHELL FISHGU", ["Shell"], layout: layout) == "|SHELL FISHGU|| unknown"
  expect outcome("SQ *GREEN VALLEY FYORK", ["Green Valley Farm"], layout: layout)
    == "SQ|GREEN VALLEY F||YORK Green Valley Farm shortened"
}

// ---- Name fields ----

const name_field = Layout.name(16)

test "no town is looked for in a name field, for a split or a rival" {
  expect outcome("SHELL LONDON", ["Shell"], [], name_field) == "|SHELL LONDON|| unknown"
  expect outcome("CORNER CAFE LOND", ["Corner Cafe London"], ["Corner Cafe"], name_field)
    == "|CORNER CAFE LOND|| Corner Cafe London shortened"
}

test "in a name field, the words after a branch belong to it" {
  expect outcome("SHELL #1 LONDON", ["Shell"], [], name_field) == "|SHELL|1 LONDON| Shell in_full"
  expect outcome("JOES 123 MAIN ST", ["Shell"], [], name_field) == "|JOES|123 MAIN ST| unknown"
  expect outcome("GYM 360 ELM ST", ["Gym"], ["Gym 360"], name_field)
    == "|GYM|360 ELM ST| Gym or Gym 360"
}

test "what follows a name field changes neither verdict nor group" (
  name: Fragments,
  town: Fragments,
) {
  field = joined(name + [:word(:blue)]) + each("", " ", "  ", " *")
  layout = Layout.name(field.char_count())

  // An accent straight after the field's last letter is part of the field.
  rest = (if field.ends_with("blue") { "X" } else { "" }) + joined(town)
  expect judgment(layout, field + rest) == judgment(layout, field)
}

// ---- Codes ----

fn before_codes_with(prefixes: [Str], text: Str, count: Count = 1) -> Text {
  Layout.codes(count).judged_part(Spelling(text), sample_lists(prefixes: prefixes))
}

test "codes never start inside an opening prefix, with its punctuation or without" {
  prefixes: [Str] = ["SQ *", "PAYPAL *", each("AMAZON PAY", "Amazon Pay *", "AMAZONPAY")]
  text = each("", "SQ *", "SQ ", " paypal sq*") + each("AMAZON PAY", "Amázon  pay ", "PAYPAL SQ")
  expect before_codes_with(prefixes, text) == text
  expect before_codes_with(prefixes, "{text} US", 2) == "{text} US"
  expect before_codes_with(prefixes, "{text} US") == "{text} "
}

test "a prefix protects nothing unless it opens the description and ends a word" {
  prefixes: [Str] = ["SQ *", "AMAZON PAY", "APPLE PA", "PAY NOW"]
  start = each("JOES AMAZON ", "SQAMAZON ", "SQ *JOES AMAZON ", "APPLE ")
  expect before_codes_with(prefixes, "{start}PAY") == start
  expect before_codes_with(prefixes, "AMAZON PAY NOW") == "AMAZON PAY "
}

test "the longest opening prefix doesn't hide another from the codes" {
  prefixes: [Str] = ["PAYPAL *", "PAYPAL *EBAY", "EBAY PAY *"]
  expect before_codes_with(prefixes, "PAYPAL *EBAY PAY") == "PAYPAL *EBAY PAY"
}

fn blue_lists() -> Lists {
  sample_lists(["Blue", "Bluebell Blue", "SumUp San", "Us+"], ["Bluebell Lo", "Lo+"])
}

test "under any layout, the pieces are those that were judged, and give back the description" (
  fragments: Fragments,
  size: Width,
) {
  text = joined(fragments)
  layout = each(Layout.name(size), Layout.codes(1 + size % 3), Layout.whole(size))
  judged = Spelling(layout.judged_part(Spelling(text), blue_lists()))
  found = labeled(text, blue_lists(), layout)
  expect found.pieces.cells().join("") == text
  expect found.pieces.cells()[..6] == pieces.cut(judged, found.cuts).cells()[..6]
  expect key_of(found.pieces.merchant.text) == found.name
}

// A record's verdict, and all of its group but the example.
fn judgment(layout: Layout, text: Str) -> (Verdict, List<Group>) {
  groups = grouped([text], blue_lists(), layout).map(group => Group { ..group, example: "" })
  (labeled(text, blue_lists(), layout).verdict, groups)
}

test "which codes end a description changes neither verdict nor group" (
  name: Fragments,
  last: ShortWord,
) {
  start = joined(name + [:word(last)])
  codes = each(" BLU ELL", " SAN FR", "  lo\u{a0}ndo ", " 00421 98101")
  expect judgment(:codes(2), start + codes) == judgment(:unstated(none), start)
}

type Stack = List<ShortName> where 1 <= it.size <= 3

test "nothing but prefixes is judged whole, however many codes there should be" (
  stack: Stack,
  unused: Stack,
) {
  prefixes = (stack + unused).map(name => "{spaced(name)} *")
  text = stack.map(name => spaced(name)).join(each(" ", " * "))
  expect before_codes_with(prefixes.map(prefix => prefix[..]), text, each(1, 2, 3)) == text
}

// This plays the card network: it starts from the truth, and cuts it to fit. What's left of the
// town can spell the rest of another merchant's full name, which then overrules the shorter one.
test "a listed merchant's purchase is never credited to another, wherever it's cut" (
  name: ShortName,
  rivals: List<ShortName>,
  kept: Width,
) {
  truth = "the shop {spaced(name)}"
  partners = rivals.map(rival => "the shop {spaced(rival)}") + [truth]
  lists = sample_lists(partners.map(partner => partner[..]))
  prefix = each("", "SQ *")
  size = "{prefix}the shop".size + kept
  for (layout, text) in [
    (Layout.name(size), (prefix + truth).first_chars(size).pad_end(size) + "LONDON US"),
    (Layout.whole(size), copy "{prefix}{truth} SAN FRANCISCO".first_chars(size)),
  ] {
    label = labeled(text, lists, layout)
    overruling: [Text] = match text.trim_end().trim_prefix(prefix + truth) {
      " SAN" => ["{truth} san"]
      " SAN F" => ["{truth} san f", "{truth} san"]
      else => []
    }

    credited = overruling.first_where(longer => partners.has(longer)) else truth
    if label.verdict.partner() is some(id) { expect id == credited }
    expect label.verdict is :listed(_, _) | :ambiguous(_)
  }
}

// A plain version of the rule for very short towns, for words that aren't prefixes.
fn by_short_town(words: [Str], names: [Text]) -> Text? {
  for count in reverse 1..words.size {
    name = words[..count].join(" ")
    town = words[count..].join(" ")
    if names.any(listed => key_of(listed) == key_of(name))
        and sample_lists().places.entries.any(place => place.key.starts_with(key_of(town))) {
      fitting = Set.of(names.filter(listed => key_of(listed).starts_with(key_of(name))))
      return "|{name}||{town} {if fitting.size == 1 { "partner" } else { "ambiguous" }}"
    }
  }

  none
}

type PlainWord = blue | bluebell | b | san | f | lo
type PlainName = List<PlainWord> where 1 <= it.size <= 2

test "whole differs from --width just as the plain version says" (
  name: PlainName,
  ending: PlainName,
  rivals: List<PlainName>,
) {
  words = (name + ending).map(word => word.name)
  listed = if each(true, false) { rivals + [name] } else { copy rivals }
  names = listed.map(merchant => spaced(merchant))
  lists = sample_lists(names.map(partner => partner[..]))
  text = words.join(" ")
  by_width = labeled(text, lists, :unstated(text.size)).with_status()
  expect labeled(text, lists, :whole(text.size)).with_status()
    == if by_width.ends_with(" unknown") {
      by_short_town(words, names) else by_width
    } else {
      by_width
    }
}
