import ./generated {
  Ending, Fragment, IntermediaryText, Letters, Name, Word, joined, spaced, unspaced,
}
import ./samples { labeled, no_layout, outcome, sample_lists }
import ./spelling { key_of }

test "a name that takes in a prefix is weighed against others that do, as any name is" {
  partners: [Str] = ["SumUp Food Lab"]
  others: [Str] = ["SumUp Food Lab Express"]
  expect outcome("SUMUP FOOD LAB", partners, others) == "|SUMUP FOOD LAB|| SumUp Food Lab in_full"
  expect outcome("SUMUP FOOD LAB", partners, others, :unstated(14))
    == "|SUMUP FOOD LAB|| SumUp Food Lab or SumUp Food Lab Express"
  expect outcome("SUMUP FOOD LA", partners, others)
    == "|SUMUP FOOD LA|| SumUp Food Lab or SumUp Food Lab Express"
  expect outcome("SUMUP FOOD LAB EX", partners, others)
    == "|SUMUP FOOD LAB EX|| other SumUp Food Lab Express"
}

test "a merchant that fits without the prefix, or is a rival without it, stops such a name" {
  expect outcome("SUMUP SAN FRANC", ["SumUp San Franc"], ["San Francisco Soup"])
    == "|SUMUP SAN FRANC|| San Francisco Soup or SumUp San Franc"
  expect outcome("SUMUP LONDON BATH", ["SumUp London Bathrooms"], ["London Deli"])
    == "|SUMUP LONDON BATH|| London Deli or SumUp London Bathrooms"
  expect outcome("SUMUP SHELL L", ["SumUp Shell Lane"], ["Shell"])
    == "|SUMUP SHELL L|| Shell or SumUp Shell Lane"
  expect outcome("SUMUP GYM 360 YOGA CORK", ["SumUp Gym"], ["Gym 360 Yoga"])
    == "|SUMUP GYM|360|YOGA CORK Gym 360 Yoga or SumUp Gym"
}

test "its own alias doesn't stop such a name, and nor does a shorter name if it's in full" {
  expect outcome("SUMUP SHELL L", ["SumUp Shell Lane|Shell"])
    == "|SUMUP SHELL L|| SumUp Shell Lane shortened"
  expect outcome("SUMUP LONDON BATH", ["SumUp London Bath"], ["London Deli"])
    == "|SUMUP LONDON BATH|| SumUp London Bath in_full"
}

test "only the last prefix is taken in, and only by a record that would be unknown" {
  expect outcome("SUMUP SQ *JOES", ["SumUp SQ Joes"]) == "SUMUP SQ|JOES|| unknown"
  expect outcome("SUMUP SUMUP JOES", ["SumUp SumUp Joes"]) == "SUMUP SUMUP|JOES|| unknown"
  expect outcome("SUMUP YORK", ["SumUp York"]) == "SUMUP|||YORK no merchant"
  expect outcome("SUMUP #12 JOES", ["SumUp"]) == "SUMUP|12 JOES|| unknown"
}

test "a prefix that's listed both ways isn't taken in where it has its punctuation" {
  prefixes: [Str] = ["CLOVER", "CLOVER *", "SP *", "SP RING"]
  expect labeled("CLOVER DELI", sample_lists(["Clover Deli"], prefixes: prefixes)).verdict.partner()
    == "Clover Deli"
  expect labeled("CLOVER *DELI", sample_lists(["Clover Deli"], prefixes: prefixes)).verdict
    == :unknown
  expect labeled("SP *RING DELI", sample_lists(["Spring Deli"], prefixes: prefixes)).verdict
    == :unknown
}

// This plays the card network: it starts from the truth, and cuts the name to fit the field.
test "a listed merchant's purchase is never credited to another" (
  name: Name,
  rivals: List<Name>,
  intermediary: IntermediaryText,
  kept: Letters,
  ending: Ending,
) {
  truth = unspaced(name)
  partners = rivals.map(rival => unspaced(rival)) + [truth]
  text = "{intermediary.text}{truth.first_bytes(kept)}{ending.text}"
  found = labeled(text, sample_lists(partners.map(partner => partner[..])), :unstated(text.size))
  if found.verdict.partner() is some(id) { expect id == truth }
}

test "a partner with no rival is matched though its name begins with a prefix that has no punctuation" (
  name: Name,
  intermediary: IntermediaryText,
  kept: Letters,
  ending: Ending,
) {
  rest = "THE{unspaced(name)}"
  piece = "SUMUP{each(" ", " *")}{rest.first_bytes(kept)}"
  text = "{intermediary.text}{each("", "SUMUP ")}{piece}{ending.text}"
  found = labeled(text, sample_lists(["SumUp {rest}"]))
  expect found.verdict.partner() == "SumUp {rest}"
  expect found.name == key_of(piece)
}

test "a purchase through an intermediary isn't credited to a partner that's named after both" (
  name: Name,
  intermediary: IntermediaryText,
  kept: Letters,
  ending: Ending,
) {
  // A name that begins like a town or a prefix may be no evidence once it's cut off.
  truth = "{each("THE", "SANFRANCISCO", "GOOGLE ")}{unspaced(name)}"
  rest = "{truth.first_bytes(kept)}{ending.text}"
  partner = "SUMUP {each(truth[..], rest[..])} OUTLET"
  text = "{intermediary.text}SUMUP {rest}"
  expect labeled(text, sample_lists([partner], [truth])).verdict.partner() is none
}

test "any description is labeled, and its pieces give it back" (fragments: List<Fragment<Word>>) {
  text = joined(fragments)
  lists = sample_lists(["Blue Bottle", "York 1", "SumUp Bluebell Bot"])
  found = labeled(text, lists, shortest: each(1, 6))
  expect found.pieces.cells().join("") == text
  expect key_of(found.pieces.merchant.text) == found.name
}
