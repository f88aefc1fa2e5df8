import io
import system { FakeDisk }
import ./generated { Fragments, ShortName, ShortWord, Width, joined, spaced }
import ./labels { Verdict }
import ./pieces
import ./samples { grouped, labeled, no_layout, outcome, sample_lists, when_full }
import ./sheet { BadInput }
import ./spelling { key_of }
import ./unmatched { Group }

with Fs, Disk, FileInfo, FileControl = FakeDisk.new()

fn read_from(rows: Str) -> Layouts {
  io.save("layouts", "source,kind,size\n{rows}")
  Layouts.read("layouts")
}

test "sources are compared exactly, after trimming spaces" {
  layouts = read_from(" west\u{a0}, codes , 1 \n,,\nWest,codes,2")
  expect layouts.find(each("west", " west ", "\u{a0}west")) == :codes(1)
  expect layouts.find("West") == :codes(2)
  expect layouts.find(each("WEST", "we st", "west.", "")) is none
  expect layouts.names_a_source()
}

test "a blank source covers those that have no row of their own" {
  layouts = read_from(" ,codes,1\nwest,codes,2")
  expect layouts.find("west") == :codes(2)
  expect layouts.find(each("east", "", " ")) == :codes(1)
  expect not read_from(each("", " ,codes,1")).names_a_source()
}

test "a repeated source is refused" {
  expect read_from(each("a,codes,1\n\n a ,codes,1", ",codes,1\n\n ,codes,2")) fails BadInput {
    message: "layouts: line 4: this source already has a layout",
  }
}

test "another kind is refused" {
  expect read_from("a,{each("", "code", "CODES", "unstated")},1") fails BadInput {
    message: "layouts: line 2: the kind isn't name, codes or whole",
  }
}

test "a size that isn't a whole number from 1 up is refused" {
  size = each("", "0", "-1", "1.5", "2 2", "two", "99999999999999999999")
  expect read_from("a,codes,{size}") fails BadInput {
    message: "layouts: line 2: the size isn't a whole number from 1 up",
  }
}

test "one letter of a town is enough, but only in a whole field that's full" {
  expect outcome("SHELL L", ["Shell"], layout: :whole(each(6, 7, 8))) == "|SHELL||L Shell in_full"
  for layout in [Layout.whole(9), Layout.unstated(7), Layout.name(7), Layout.codes(1)] {
    expect outcome("SHELL L", ["Shell"], layout: layout) == "|SHELL L|| unknown"
  }
}

test "a very short town starts a word, straight after a full name" {
  text = each("STARBUCKSLO", "STARBUCKS'S", "STARBUCKS 12 LO", "STARBUCK LO", "STARBUCKS LU")
  expect when_full(text, ["Starbucks"]) == "|{text}|| unknown"
  expect when_full("STARBUCKS SAN F", [], ["Starbucks"]) == "|STARBUCKS||SAN F other Starbucks"
}

test "a very short town changes only a record that would be unknown" {
  expect when_full("SHELL LO", ["Shell|Shell London"]) == "|SHELL LO|| Shell shortened"
  expect when_full("SUMUP SHELL L", ["SumUp Shell Lane|Shell"])
    == "|SUMUP SHELL L|| SumUp Shell Lane shortened"
}

test "a name before a very short town may take in a prefix, but may not be one" {
  expect when_full("SQ *SUMUP DELI LO", ["SumUp Deli"]) == "SQ|SUMUP DELI||LO SumUp Deli in_full"
  expect when_full("SUMUP LO", ["SumUp"]) == "SUMUP|LO|| unknown"
  expect when_full("PAYPAL LO", ["PayPal"]) == "|PAYPAL LO|| unknown"
  expect when_full("SQ *PAYPAL LO", ["PayPal"]) == "SQ|PAYPAL LO|| unknown"
}

test "other merchants stop a name before a very short town, as in any full field" {
  rival = each("Deli Express", "DELI", "SumUp Deli")
  expect when_full("SUMUP DELI LO", ["Deli"], [rival])
    == "SUMUP|DELI||LO {["Deli", rival].sorted().join(" or ")}"
  expect when_full("CAFE SAN F", ["Cafe San"], ["Cafe"]) == "|CAFE SAN||F Cafe San in_full"
}

test "each wrong guess that README.md lists for layouts is stopped as it says" {
  expect outcome("SHELL BAR", ["Shell"], ["Shell Bar"], :codes(1)) == "|SHELL||BAR Shell in_full"
  expect outcome("SHELL BAR", ["Shell"], ["Shell Bar"], :whole(22))
    == "|SHELL BAR|| other Shell Bar"

  expect when_full("TARGET SEA", ["Target"]) == "|TARGET||SEA Target in_full"
  expect when_full("TARGET SEA", ["Target"], ["Target Seafood"])
    == "|TARGET SEA|| Target or Target Seafood"
  expect outcome("TARGET SEA", ["Target"], layout: :unstated(10)) == "|TARGET SEA|| unknown"
}

test "a full name overrules a shorter one whose cut-off town spells the rest of it" {
  expect when_full("CAFE SAN", ["Cafe San"], ["Cafe"]) == "|CAFE SAN|| Cafe San in_full"
}

test "an outlet is tried last, after a shortened name, a prefix and a very short town" {
  expect outcome("DELTA DENT", ["Delta+|Delta Dental"]) == "|DELTA DENT|| Delta shortened"
  expect outcome("DELTA DENT", ["Delta+"], ["Delta Dental"])
    == "|DELTA DENT|| Delta or Delta Dental"
  expect outcome("SUMUP DELI BAR", ["Deli+"], ["SumUp Deli Bar"])
    == "|SUMUP DELI BAR|| other SumUp Deli Bar"
  expect when_full("SHELL LO", ["Shell+"]) == "|SHELL||LO Shell in_full"
  expect when_full("SHELL PIER LO", ["Shell+"]) == "|SHELL|PIER LO| Shell in_full"
}

test "an outlet keeps its intermediary and its town, listed or not" {
  expect outcome("SUMUP DELI PIER #12 CORK", ["Deli+"]) == "SUMUP|DELI|PIER #12|CORK Deli in_full"
  expect outcome("DELI RIVERSIDEYORK", ["Deli+"]) == "|DELI|RIVERSIDE|YORK Deli in_full"
  expect outcome("SUMUP DELI PIER", ["SumUp Deli+"]) == "SUMUP|DELI PIER|| unknown"
  expect outcome("GYM 360 YOGA SOHO", ["Gym 360 Yoga+"]) == "|GYM|360|YOGA SOHO unknown"
}

test "a chain's name that's only prefixes takes no words" {
  expect outcome("PAYPAL JOES", ["PayPal+"]) == "|PAYPAL JOES|| unknown"
  expect outcome("SQ *PAYPAL GOOGLE JOES", ["PayPal+", "PayPal Google+"])
    == "SQ|PAYPAL GOOGLE JOES|| unknown"
  expect outcome("PAYPAL EBAY JOES", ["PayPal+"]) == "|PAYPAL EBAY JOES|| unknown"
  expect outcome("PAYPAL CREDIT FEE", ["PayPal+", "PayPal Credit+"])
    == "|PAYPAL CREDIT|FEE| PayPal Credit in_full"
}

test "a chain's name that's the start of an opening prefix takes words only where it isn't one" {
  lists = sample_lists(["Amazon+"], prefixes: ["AMAZON PAY *"])
  expect labeled("AMAZON PAY JOES", lists).verdict == :unknown
  expect labeled("AMAZON PAY", lists).verdict == :no_merchant
  expect labeled(each("AMAZON PA", "AMAZON PAYMENTS"), lists).verdict == :unknown
  expect labeled("AMAZON PRIME", lists).verdict.partner() == "Amazon"
}

test "a longer prefix is missed where README.md says, and an alias settles a chain's own" {
  lists = sample_lists(["Amazon+|Amazon Payments"], prefixes: ["AMAZON PAY *"], towns: ["Paris"])
  (layout, text) = each(
    (no_layout, "AMAZON PAYMENTS"),
    (no_layout, "AMAZON PALUXEMBOURG"),
    (no_layout, "AMAZON PAPARIS"),
    (Layout.codes(1), "AMAZON PA"),
    (Layout.whole(9), "AMAZON PA"),
  )
  expect labeled(text, lists, layout).verdict.partner() == "Amazon"
}

test "a chain's name is stopped by whatever stops any full name" {
  (text, rival, expected) = each(
    ("DELI PIER", "DELI", "|DELI|PIER|"),
    ("DELI PIER HEAD", "Deli Pier", "|DELI|PIER HEAD|"),
    ("DELI 360 PIER HEAD #1", "Deli 360", "|DELI|360 PIER HEAD #1|"),
    ("DELI PIERL", "Deli Pier", "|DELI|PIERL|"),
    ("SUMUP DELI PIER", "SumUp Deli", "SUMUP|DELI|PIER|"),
    ("SQ *DELI PIER HEAD", "SQ Deli Pier", "SQ|DELI|PIER HEAD|"),
  )
  expect outcome(text, ["Deli+"], [rival]) == "{expected} {["Deli", rival].sorted().join(" or ")}"
  expect outcome(text, ["Deli+|{rival}"]) == "{expected} Deli in_full"
  expect outcome("SAN FRANC", ["San+"], ["San Francisco Soup"])
    == "|SAN|FRANC| San or San Francisco Soup"
}

test "a longer name stops an outlet if it's another's, and begins with the whole next word" {
  text = "SQ *DELI PIER'S END"
  for rival in ["Deli Piers", "Deli Pierside", "Deli Piers Head", "Delip"] {
    expect outcome(text, ["Deli+"], [rival]) == "SQ|DELI|PIER'S END| Deli or {rival}"
    expect outcome(text, ["Deli+|{rival}"]) == "SQ|DELI|PIER'S END| Deli in_full"
    expect outcome(text, [rival], ["Deli+"]) == "SQ|DELI|PIER'S END| Deli or {rival}"
  }

  expect outcome(text, ["Deli+"], [each("Deli Pier Head", "Del", "Piers End Deli")])
    == "SQ|DELI|PIER'S END| Deli in_full"
}

test "any other longer name stops an outlet only in a full field" {
  for layout in [Layout.unstated(9), Layout.name(9), Layout.whole(9)] {
    expect outcome("UBER TRIP", ["Uber+"], ["Uber Eats"], layout) == "|UBER|TRIP| Uber or Uber Eats"
  }

  for layout in [no_layout, Layout.unstated(11), Layout.name(11), Layout.whole(11)] {
    expect outcome("UBER TRIP", ["Uber+"], ["Uber Eats"], layout) == "|UBER|TRIP| Uber in_full"
  }
}

test "the wrong guess that README.md lists for outlets is stopped as it says" {
  text = "SHELL BEACH CAFE"
  expect outcome(text, ["Shell+"]) == "|SHELL|BEACH CAFE| Shell in_full"
  expect outcome(text, ["Shell+"], ["Shell Beach Cafe"]) == "|{text}|| other Shell Beach Cafe"
  expect outcome(text, ["Shell"]) == "|{text}|| unknown"
}

test "a listed look-alike is missed where README.md says, and an alias settles a chain's own" {
  others: [Str] = ["Shell Beach Cafe"]
  for text in ["SHELL BEAPISMO", "SHELL BEACH12 PISMO", "SHELL BCH CAFE"] {
    expect outcome(text, ["Shell+"], others).ends_with(" Shell in_full")
    expect when_full(text, ["Shell+"], others).ends_with(" Shell or Shell Beach Cafe")
  }

  expect outcome("SHELL BEACH CAF", ["Shell+"], others, :unstated(22))
    == "|SHELL|BEACH CAF| Shell in_full"
  expect outcome("SHELL BEACH RD", ["Shell+|Shell Beach Rd"], others)
    == "|SHELL BEACH RD|| Shell in_full"
}

test "an ambiguous outlet is settled as README.md says" {
  text = "DELTA DENTAL PLAN"
  expect outcome(text, ["Delta+"], ["Delta Dental+"]) == "|DELTA DENTAL|PLAN| other Delta Dental"
  expect outcome(text, ["Delta+"], ["Delta Dental|{text}"]) == "|{text}|| other Delta Dental"
}

test "a chain's name overrules a shorter one, even another chain's" {
  expect outcome("UBER EATS ORDER", ["Uber Eats+"], [each("Uber", "Uber+")])
    == "|UBER EATS|ORDER| Uber Eats in_full"
}

fn before_codes_with(prefixes: [Str], text: Str, count: Count = 1) -> Text {
  Layout.codes(count).judged_part(Spelling(text), sample_lists(prefixes: prefixes))
}

test "codes never start inside an opening prefix, with its punctuation or without" {
  prefixes: [Str] = ["SQ *", "PAYPAL *", each("AMAZON PAY", "Amazon Pay *", "AMAZONPAY")]
  text = each("", "SQ *", "SQ ", " paypal sq*") + each("AMAZON PAY", "Amázon  pay ", "PAYPAL SQ")
  expect before_codes_with(prefixes, text) == text
  expect before_codes_with(prefixes, "{text} US", 2) == "{text} US"
  expect before_codes_with(prefixes, "{text} US") == "{text} "
}

test "a prefix protects nothing unless it opens the description and ends a word" {
  prefixes: [Str] = ["SQ *", "AMAZON PAY", "APPLE PA", "PAY NOW"]
  start = each("JOES AMAZON ", "SQAMAZON ", "SQ *JOES AMAZON ", "APPLE ")
  expect before_codes_with(prefixes, "{start}PAY") == start
  expect before_codes_with(prefixes, "AMAZON PAY NOW") == "AMAZON PAY "
}

test "the longest opening prefix doesn't hide another from the codes" {
  prefixes: [Str] = ["PAYPAL *", "PAYPAL *EBAY", "EBAY PAY *"]
  expect before_codes_with(prefixes, "PAYPAL *EBAY PAY") == "PAYPAL *EBAY PAY"
}

fn blue_lists() -> Lists {
  sample_lists(["Blue", "Bluebell Blue", "SumUp San", "Us+"], ["Bluebell Lo", "Lo+"])
}

test "under any layout, the pieces are those that were judged, and give back the description" (
  fragments: Fragments,
  size: Width,
) {
  text = joined(fragments)
  layout = each(Layout.name(size), Layout.codes(1 + size % 3), Layout.whole(size))
  judged = Spelling(layout.judged_part(Spelling(text), blue_lists()))
  found = labeled(text, blue_lists(), layout)
  expect found.pieces.cells().join("") == text
  expect found.pieces.cells()[..6] == pieces.cut(judged, found.cuts).cells()[..6]
  expect key_of(found.pieces.merchant.text) == found.name
}

// A record's verdict, and all of its group but the example.
fn judgment(layout: Layout, text: Str) -> (Verdict, List<Group>) {
  groups = grouped([text], blue_lists(), layout).map(group => Group { ..group, example: "" })
  (labeled(text, blue_lists(), layout).verdict, groups)
}

test "what follows a name field changes neither verdict nor group" (
  name: Fragments,
  town: Fragments,
) {
  field = joined(name + [:word(:blue)]) + each("", " ", "  ", " *")
  layout = Layout.name(field.char_count())

  // An accent straight after the field's last letter is part of the field.
  rest = (if field.ends_with("blue") { "X" } else { "" }) + joined(town)
  expect judgment(layout, field + rest) == judgment(layout, field)
}

test "which codes end a description changes neither verdict nor group" (
  name: Fragments,
  last: ShortWord,
) {
  start = joined(name + [:word(last)])
  codes = each(" BLU ELL", " SAN FR", "  lo\u{a0}ndo ", " 00421 98101")
  expect judgment(:codes(2), start + codes) == judgment(:unstated(none), start)
}

type Stack = List<ShortName> where 1 <= it.size <= 3

test "nothing but prefixes is judged whole, however many codes there should be" (
  stack: Stack,
  unused: Stack,
) {
  prefixes = (stack + unused).map(name => "{spaced(name)} *")
  text = stack.map(name => spaced(name)).join(each(" ", " * "))
  expect before_codes_with(prefixes.map(prefix => prefix[..]), text, each(1, 2, 3)) == text
}

// This plays the card network: it starts from the truth, and cuts it to fit. What's left of the
// town can spell the rest of another merchant's full name, which then overrules the shorter one.
test "a listed merchant's purchase is never credited to another, wherever it's cut" (
  name: ShortName,
  rivals: List<ShortName>,
  kept: Width,
) {
  truth = "the shop {spaced(name)}"
  partners = rivals.map(rival => "the shop {spaced(rival)}") + [truth]
  lists = sample_lists(partners.map(partner => partner[..]))
  prefix = each("", "SQ *")
  size = "{prefix}the shop".size + kept
  for (layout, text) in [
    (Layout.name(size), (prefix + truth).first_chars(size).pad_end(size) + "LONDON US"),
    (Layout.whole(size), copy "{prefix}{truth} SAN FRANCISCO".first_chars(size)),
  ] {
    label = labeled(text, lists, layout)
    overruling: [Text] = match text.trim_end().trim_prefix(prefix + truth) {
      " SAN" => ["{truth} san"]
      " SAN F" => ["{truth} san f", "{truth} san"]
      else => []
    }

    credited = overruling.first_where(longer => partners.has(longer)) else truth
    if label.verdict.partner() is some(id) { expect id == credited }
    expect label.verdict is :listed(_, _) | :ambiguous(_)
  }
}

// A plain version of the rule for very short towns, for words that aren't prefixes.
fn by_short_town(words: [Str], names: [Text]) -> Text? {
  for count in reverse 1..words.size {
    name = words[..count].join(" ")
    town = words[count..].join(" ")
    if names.any(listed => key_of(listed) == key_of(name))
        and sample_lists().places.entries.any(place => place.key.starts_with(key_of(town))) {
      fitting = Set.of(names.filter(listed => key_of(listed).starts_with(key_of(name))))
      return "|{name}||{town} {if fitting.size == 1 { "partner" } else { "ambiguous" }}"
    }
  }

  none
}

type PlainWord = blue | bluebell | b | san | f | lo
type PlainName = List<PlainWord> where 1 <= it.size <= 2

test "whole differs from --width just as the plain version says" (
  name: PlainName,
  ending: PlainName,
  rivals: List<PlainName>,
) {
  words = (name + ending).map(word => word.name)
  listed = if each(true, false) { rivals + [name] } else { copy rivals }
  names = listed.map(merchant => spaced(merchant))
  lists = sample_lists(names.map(partner => partner[..]))
  text = words.join(" ")
  by_width = labeled(text, lists, :unstated(text.size)).with_status()
  expect labeled(text, lists, :whole(text.size)).with_status()
    == if by_width.ends_with(" unknown") {
      by_short_town(words, names) else by_width
    } else {
      by_width
    }
}

// Short words that spell each other when they're joined.
type OutletWord = ab | abe | e | q
type OutletName = List<OutletWord> where 1 <= it.size <= 2
type Row { name: OutletName, is_chain: Bool, is_first_merchant: Bool }
type Rows = List<Row> where it.size <= 6

fn Row.text(self) -> Text { spaced(@name) }

// A plain version of the rule for outlets, for a description that has only a merchant piece.
fn by_outlet(words: [Str], rows: [Row], is_full: Bool) -> Text? {
  starts = List.filled_by(words.size, at => key_of(words[..at + 1].join(" ")))
  at = try starts.find_last_where(
    start => rows.any(row => row.is_chain and key_of(row.text()) == start)
  )

  fitting = rows.filter(row => {
    key = key_of(row.text())
    key.starts_with(starts[at]) and (is_full or key_of(words.join(" ")).starts_with(key))
  })

  status = if fitting.all(row => row.is_first_merchant) {
    "partner"
  } else if fitting.any(row => row.is_first_merchant) {
    "ambiguous"
  } else {
    "not_partner"
  }

  "|{words[..at + 1].join(" ")}|{words[at + 1..].join(" ")}| {status}"
}

// A plain version of the rule by which a chain's name stops a shortened match.
fn among_chains(words: [Str], rows: [Row], without_chains: Str) -> Text {
  text = words.join(" ")
  if rows.any(row => key_of(row.text()) == key_of(text)) { return without_chains }
  for count in reverse 1..words.size {
    chains =
      rows.filter(row => row.is_chain and key_of(row.text()) == key_of(words[..count].join(" ")))
    if chains.is_empty() { continue }
    is_first_matched = without_chains.ends_with(" partner_shortened")
    if chains.all(row => row.is_first_merchant == is_first_matched) { return without_chains }
    return "|{text}|| ambiguous"
  }

  without_chains
}

fn outcome_with_rows(layout: Layout, text: Str, rows: [Row], suffix: Str) -> Text {
  names = [true, false].map(is_first => {
    own = rows.filter(row => row.is_first_merchant == is_first)
    "id {is_first}"
      + own.map(row => "|{row.text()}{if row.is_chain { suffix } else { "" }}").join("")
  })

  labeled(text, sample_lists([names[0]], [names[1]]), layout).with_status()
}

test "chains change a name field's label just as the plain version says" (
  first: Row,
  others: Rows,
  outlet: OutletName,
) {
  words = (first.name + outlet).map(word => word.name)
  text = words.join(" ")
  rows = others + [first]
  is_full = each(true, false)
  layout = Layout.name(text.size + if is_full { 0 } else { 2 })
  without_chains = outcome_with_rows(layout, text, rows, suffix: "")
  expect outcome_with_rows(layout, text, rows, suffix: "+")
    == if without_chains.ends_with(" unknown") {
      by_outlet(words, rows, is_full) else without_chains
    } else {
      among_chains(words, rows, without_chains)
    }
}

test "chains only stop a shortened match, or change where an unknown record's merchant piece ends" (
  name: ShortName,
  rest: Fragments,
  size: Width,
) {
  text = each("", "SQ *") + spaced(name) + joined(rest)
  layout = each(no_layout, Layout.name(size), Layout.codes(1), Layout.whole(size))
  lists = sample_lists(["{spaced(name)}+|Bluebell", "PayPal+"], ["Blue+", "San F"])
  without_chains = labeled(text, Lists { ..lists, chains: sample_lists().chains }, layout)
  with_chains = labeled(text, lists, layout)
  if with_chains == without_chains { return }
  if without_chains.verdict is :listed(_, :shortened) {
    expect with_chains.cuts == without_chains.cuts and with_chains.verdict is :ambiguous(_)
    return
  }

  expect without_chains.verdict == :unknown
    and with_chains.verdict is :listed(_, :in_full) | :ambiguous(_)
  expect [key_of(spaced(name)), key_of("blue")].any(key => key == with_chains.name)
  expect with_chains.cuts == pieces.Cuts { ..without_chains.cuts, branch: with_chains.cuts.branch }
  expect with_chains.cuts.branch < without_chains.cuts.branch
  expect with_chains.pieces.cells().join("") == text
}

test "a listed merchant's outlet is never credited to a chain whose name begins its own" (
  name: ShortName,
  outlet: ShortName,
) {
  truth = "the shop {spaced(name)}"
  lists = sample_lists(["the shop+"], [truth + each("", "+")])
  text = "{each("", "SQ *")}{truth} {spaced(outlet)}{each("", " #12", " YORK")}"
  for (layout, whole_text) in [
    (no_layout, copy text),
    (Layout.name(text.size), "{text}CORK"),
    (Layout.codes(1), "{text} US"),
    (Layout.whole(text.size), copy text),
  ] {
    label = labeled(whole_text, lists, layout)
    expect label.verdict.partner() is none
    expect label.verdict is :listed(_, _) | :ambiguous(_)
  }
}

// Labels the text where it may have been cut off: at an unknown width, and in each kind of full
// field.
fn verdicts_if_cut(text: Str, lists: Lists) -> List<Verdict> {
  laid_out: [(Layout, Text)] = [
    (no_layout, copy text),
    (Layout.name(text.size), "{text}CORK"),
    (Layout.codes(2), "{text} WA US"),
    (Layout.unstated(text.size), copy text),
  ]

  laid_out.map(((layout, whole_text)) => labeled(whole_text, lists, layout).verdict)
}

table Sequel | text: Str {
  nothing    | ""
  unlisted   | "PISMO BEACH"
  number     | "12 PISMO"
  cut_off    | "SEATT"
  with_codes | "SEATTLE WA US"
}

test "a look-alike's purchase isn't credited to a chain, though it's cut off or runs into more" (
  name: ShortName,
  kept: Width,
  sequel: Sequel,
) {
  truth = "the shop {spaced(name)}"
  lists = sample_lists(["the shop+"], [truth + each("", "+")])
  prefix = each("", "SQ *")
  cut_off = "the shop {spaced(name).first_bytes(kept)} {sequel.text}"
  for text in [prefix + cut_off.trim(), prefix + truth + sequel.text] {
    for verdict in verdicts_if_cut(text, lists) {
      expect verdict.partner() is none and verdict is :listed(_, _) | :ambiguous(_)
    }
  }

  roomy = labeled(prefix + truth + sequel.text, lists, :unstated(100))
  expect roomy.verdict.partner() is none
}

test "an intermediary's purchase is labeled as if no chain's name began its prefix" (
  name: ShortName,
  kept: Width,
  sequel: Sequel,
) {
  prefix = "the shop {spaced(name)}"
  listed = prefix + each("", " *")
  others: [Str] = [each("Another", "the shop", "the shop {spaced(name)} deli")]
  without_chains = sample_lists(["the shop"], others, prefixes: ["SQ *", listed])
  with_chains = sample_lists(["the shop+"], others, prefixes: ["SQ *", listed])
  cut_off = "SQ *the shop {spaced(name).first_bytes(kept)} {sequel.text}"
  for text in [copy cut_off.trim(), prefix + sequel.text] {
    before = verdicts_if_cut(text, without_chains)
    for at, verdict in verdicts_if_cut(text, with_chains) {
      // A chain's name may still stop another merchant's shortened match.
      if before[at] is not :listed(_, :shortened) { expect verdict == before[at] }
    }
  }
}
