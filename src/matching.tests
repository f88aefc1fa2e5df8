import ./generated {
  Ending, Fragment, IntermediaryText, Letters, Name, ShortName, Width, Word, joined, spaced,
  unspaced,
}
import ./samples { labeled, no_layout, outcome, sample_lists, when_full }
import ./spelling { key_of }

// ---- A name that begins with the last prefix ----

test "a partner with no rival is matched though its name begins with an unpunctuated prefix" (
  name: Name,
  intermediary: IntermediaryText,
  kept: Letters,
  ending: Ending,
) {
  rest = "THE{unspaced(name)}"
  piece = "SUMUP{each(" ", " *")}{rest.first_bytes(kept)}"
  text = "{intermediary.text}{each("", "SUMUP ")}{piece}{ending.text}"
  found = labeled(text, sample_lists(["SumUp {rest}"]))
  expect found.verdict.partner() == "SumUp {rest}"
  expect found.name == key_of(piece)
}

test "only the last prefix is taken in, and only by a record that would be unknown" {
  expect outcome("SUMUP SQ *JOES", ["SumUp SQ Joes"]) == "SUMUP SQ|JOES|| unknown"
  expect outcome("SUMUP SUMUP JOES", ["SumUp SumUp Joes"]) == "SUMUP SUMUP|JOES|| unknown"
  expect outcome("SUMUP YORK", ["SumUp York"]) == "SUMUP|||YORK no merchant"
  expect outcome("SUMUP #12 JOES", ["SumUp"]) == "SUMUP|12 JOES|| unknown"
}

test "a prefix that's listed both ways isn't taken in where it has its punctuation" {
  prefixes: [Str] = ["CLOVER", "CLOVER *", "SP *", "SP RING"]
  expect labeled("CLOVER DELI", sample_lists(["Clover Deli"], prefixes: prefixes)).verdict.partner()
    == "Clover Deli"
  expect labeled("CLOVER *DELI", sample_lists(["Clover Deli"], prefixes: prefixes)).verdict
    == :unknown
  expect labeled("SP *RING DELI", sample_lists(["Spring Deli"], prefixes: prefixes)).verdict
    == :unknown
}

test "a name that takes in a prefix is weighed against others that do, as any name is" {
  partners: [Str] = ["SumUp Food Lab"]
  others: [Str] = ["SumUp Food Lab Express"]
  expect outcome("SUMUP FOOD LAB", partners, others) == "|SUMUP FOOD LAB|| SumUp Food Lab in_full"
  expect outcome("SUMUP FOOD LAB", partners, others, :unstated(14))
    == "|SUMUP FOOD LAB|| SumUp Food Lab or SumUp Food Lab Express"
  expect outcome("SUMUP FOOD LA", partners, others)
    == "|SUMUP FOOD LA|| SumUp Food Lab or SumUp Food Lab Express"
  expect outcome("SUMUP FOOD LAB EX", partners, others)
    == "|SUMUP FOOD LAB EX|| other SumUp Food Lab Express"
}

test "a name that takes in a prefix is stopped by a merchant that fits without it" {
  expect outcome("SUMUP SAN FRANC", ["SumUp San Franc"], ["San Francisco Soup"])
    == "|SUMUP SAN FRANC|| San Francisco Soup or SumUp San Franc"
  expect outcome("SUMUP LONDON BATH", ["SumUp London Bathrooms"], ["London Deli"])
    == "|SUMUP LONDON BATH|| London Deli or SumUp London Bathrooms"
  expect outcome("SUMUP SHELL L", ["SumUp Shell Lane"], ["Shell"])
    == "|SUMUP SHELL L|| Shell or SumUp Shell Lane"
  expect outcome("SUMUP GYM 360 YOGA CORK", ["SumUp Gym"], ["Gym 360 Yoga"])
    == "|SUMUP GYM|360|YOGA CORK Gym 360 Yoga or SumUp Gym"
}

test "a name that takes in a prefix isn't stopped by its own alias, or if full by a shorter one" {
  expect outcome("SUMUP SHELL L", ["SumUp Shell Lane|Shell"])
    == "|SUMUP SHELL L|| SumUp Shell Lane shortened"
  expect outcome("SUMUP LONDON BATH", ["SumUp London Bath"], ["London Deli"])
    == "|SUMUP LONDON BATH|| SumUp London Bath in_full"
}

test "a purchase through an intermediary isn't credited to a partner that's named after both" (
  name: Name,
  intermediary: IntermediaryText,
  kept: Letters,
  ending: Ending,
) {
  // A name that begins like a town or a prefix may be no evidence once it's cut off.
  truth = "{each("THE", "SANFRANCISCO", "GOOGLE ")}{unspaced(name)}"
  rest = "{truth.first_bytes(kept)}{ending.text}"
  partner = "SUMUP {each(truth[..], rest[..])} OUTLET"
  text = "{intermediary.text}SUMUP {rest}"
  expect labeled(text, sample_lists([partner], [truth])).verdict.partner() is none
}

// ---- A very short town ----

test "one letter of a town is enough, but only in a whole field that's full" {
  expect outcome("SHELL L", ["Shell"], layout: :whole(each(6, 7, 8))) == "|SHELL||L Shell in_full"
  for layout in [Layout.whole(9), Layout.unstated(7), Layout.name(7), Layout.codes(1)] {
    expect outcome("SHELL L", ["Shell"], layout: layout) == "|SHELL L|| unknown"
  }
}

test "a very short town starts a word, straight after a full name" {
  text = each("STARBUCKSLO", "STARBUCKS'S", "STARBUCKS 12 LO", "STARBUCK LO", "STARBUCKS LU")
  expect when_full(text, ["Starbucks"]) == "|{text}|| unknown"
  expect when_full("STARBUCKS SAN F", [], ["Starbucks"]) == "|STARBUCKS||SAN F other Starbucks"
}

test "a very short town changes only a record that would be unknown" {
  expect when_full("SHELL LO", ["Shell|Shell London"]) == "|SHELL LO|| Shell shortened"
  expect when_full("SUMUP SHELL L", ["SumUp Shell Lane|Shell"])
    == "|SUMUP SHELL L|| SumUp Shell Lane shortened"
}

test "a name before a very short town may take in a prefix, but may not be one" {
  expect when_full("SQ *SUMUP DELI LO", ["SumUp Deli"]) == "SQ|SUMUP DELI||LO SumUp Deli in_full"
  expect when_full("SUMUP LO", ["SumUp"]) == "SUMUP|LO|| unknown"
  expect when_full("PAYPAL LO", ["PayPal"]) == "|PAYPAL LO|| unknown"
  expect when_full("SQ *PAYPAL LO", ["PayPal"]) == "SQ|PAYPAL LO|| unknown"
}

test "other merchants stop a name before a very short town, as in any full field" {
  rival = each("Deli Express", "DELI", "SumUp Deli")
  expect when_full("SUMUP DELI LO", ["Deli"], [rival])
    == "SUMUP|DELI||LO {["Deli", rival].sorted().join(" or ")}"
  expect when_full("CAFE SAN F", ["Cafe San"], ["Cafe"]) == "|CAFE SAN||F Cafe San in_full"
}

// A plain version of the rule for very short towns, for words that aren't prefixes.
fn by_short_town(words: [Str], names: [Text]) -> Text? {
  for count in reverse 1..words.size {
    name = words[..count].join(" ")
    town = words[count..].join(" ")
    if names.any(listed => key_of(listed) == key_of(name))
        and sample_lists().places.entries.any(place => place.key.starts_with(key_of(town))) {
      fitting = Set.of(names.filter(listed => key_of(listed).starts_with(key_of(name))))
      return "|{name}||{town} {if fitting.size == 1 { "partner" } else { "ambiguous" }}"
    }
  }

  none
}

type PlainWord = blue | bluebell | b | san | f | lo
type PlainName = List<PlainWord> where 1 <= it.size <= 2

test "whole differs from --width just as the plain version says" (
  name: PlainName,
  ending: PlainName,
  rivals: List<PlainName>,
) {
  words = (name + ending).map(word => word.name)
  listed = if each(true, false) { rivals + [name] } else { copy rivals }
  names = listed.map(merchant => spaced(merchant))
  lists = sample_lists(names.map(partner => partner[..]))
  text = words.join(" ")
  by_width = labeled(text, lists, :unstated(text.size)).with_status()
  expect labeled(text, lists, :whole(text.size)).with_status()
    == if by_width.ends_with(" unknown") {
      by_short_town(words, names) else by_width
    } else {
      by_width
    }
}

// ---- All the tries together ----

test "an outlet is tried last, after a shortened name, a prefix and a very short town" {
  expect outcome("DELTA DENT", ["Delta+|Delta Dental"]) == "|DELTA DENT|| Delta shortened"
  expect outcome("DELTA DENT", ["Delta+"], ["Delta Dental"])
    == "|DELTA DENT|| Delta or Delta Dental"
  expect outcome("SUMUP DELI BAR", ["Deli+"], ["SumUp Deli Bar"])
    == "|SUMUP DELI BAR|| other SumUp Deli Bar"
  expect when_full("SHELL LO", ["Shell+"]) == "|SHELL||LO Shell in_full"
  expect when_full("SHELL PIER LO", ["Shell+"]) == "|SHELL|PIER LO| Shell in_full"
}

// This plays the card network: it starts from the truth, and cuts the name to fit the field.
test "a listed merchant's purchase is never credited to another" (
  name: Name,
  rivals: List<Name>,
  intermediary: IntermediaryText,
  kept: Letters,
  ending: Ending,
) {
  truth = unspaced(name)
  partners = rivals.map(rival => unspaced(rival)) + [truth]
  text = "{intermediary.text}{truth.first_bytes(kept)}{ending.text}"
  found = labeled(text, sample_lists(partners.map(partner => partner[..])), :unstated(text.size))
  if found.verdict.partner() is some(id) { expect id == truth }
}

// This plays the card network: it starts from the truth, and cuts it to fit. What's left of the
// town can spell the rest of another merchant's full name, which then overrules the shorter one.
test "a listed merchant's purchase is never credited to another, wherever it's cut" (
  name: ShortName,
  rivals: List<ShortName>,
  kept: Width,
) {
  truth = "the shop {spaced(name)}"
  partners = rivals.map(rival => "the shop {spaced(rival)}") + [truth]
  lists = sample_lists(partners.map(partner => partner[..]))
  prefix = each("", "SQ *")
  size = "{prefix}the shop".size + kept
  for (layout, text) in [
    (Layout.name(size), (prefix + truth).first_chars(size).pad_end(size) + "LONDON US"),
    (Layout.whole(size), copy "{prefix}{truth} SAN FRANCISCO".first_chars(size)),
  ] {
    label = labeled(text, lists, layout)
    overruling: [Text] = match text.trim_end().trim_prefix(prefix + truth) {
      " SAN" => ["{truth} san"]
      " SAN F" => ["{truth} san f", "{truth} san"]
      else => []
    }

    credited = overruling.first_where(longer => partners.has(longer)) else truth
    if label.verdict.partner() is some(id) { expect id == credited }
    expect label.verdict is :listed(_, _) | :ambiguous(_)
  }
}

test "any description is labeled, and its pieces give it back" (fragments: List<Fragment<Word>>) {
  text = joined(fragments)
  lists = sample_lists(["Blue Bottle", "York 1", "SumUp Bluebell Bot"])
  found = labeled(text, lists, shortest: each(1, 6))
  expect found.pieces.cells().join("") == text
  expect key_of(found.pieces.merchant.text) == found.name
}
