import ./generated {
  Ending, Fragment, IntermediaryText, Letters, Name, Word, joined, spaced, unspaced,
}
import ./layouts { Layout }
import ./samples { labeled, no_layout, outcome, sample_lists }
import ./spelling { key_of }

test "a full name or an alias matches" {
  expect outcome("SQ *JOES #12 YORK", ["Joe's"]) == "SQ|JOES|12|YORK Joe's in_full"
  expect outcome("SBUX 0042", ["Starbucks|SBUX"]) == "|SBUX|0042| Starbucks in_full"
  expect outcome("UBER LONDON", ["Uber"], ["Uber Eats"]) == "|UBER||LONDON Uber in_full"
  expect outcome("UBER EATS", ["Uber"], ["Uber Eats"]) == "|UBER EATS|| other Uber Eats"
}

test "a name that only contains a partner's doesn't match" {
  expect outcome("SHELLFISH", ["Shell"]) == "|SHELLFISH|| unknown"
  expect outcome("SHELL FISH", ["Shell"]) == "|SHELL FISH|| unknown"
  expect outcome("SEA SHELL YORK", ["Shell"]) == "|SEA SHELL||YORK unknown"
  expect outcome("SHELL 2 SHORE", ["Shell"]) == "|SHELL 2 SHORE|| unknown"
}

test "a listed name decides between splits" {
  expect outcome("STUDIO 54 YORK", ["Studio", "Studio 54"]) == "|STUDIO 54||YORK Studio 54 in_full"
  expect outcome("STUDIO 55 YORK", ["Studio", "Studio 54"]) == "|STUDIO|55|YORK Studio in_full"
  expect outcome("CAFE LONDON", ["Cafe London"]) == "|CAFE LONDON|| Cafe London in_full"
  expect outcome("BRAND NEW YORK", ["Brand New"]) == "|BRAND NEW||YORK Brand New in_full"
  expect outcome("BPBATH", ["BP"]) == "|BP||BATH BP in_full"
}

test "a shortened name matches only when no other merchant fits it" {
  text = "BLUE BOTSEATTLE"
  expect outcome(text, ["Blue Bottle"]) == "|BLUE BOT||SEATTLE Blue Bottle shortened"
  expect outcome(text, ["Blue Bottle|Blue Bottle Cafe"], ["Blue Boat"])
    == "|BLUE BOT||SEATTLE Blue Bottle shortened"
  expect outcome(text, ["Blue Bottle", "Blue Botany"])
    == "|BLUE BOT||SEATTLE Blue Botany or Blue Bottle"
  expect outcome(text, ["Blue Bottle"], ["Blue Botany"])
    == "|BLUE BOT||SEATTLE Blue Botany or Blue Bottle"
}

test "a merchant that fits another split is a rival too" {
  expect outcome("SHELL LONDON", ["Shell"], ["Shell London Road"])
    == "|SHELL||LONDON Shell or Shell London Road"
  expect outcome("STUDIO 54", ["Studio 54 Club"], ["Studio Ghibli"])
    == "|STUDIO 54|| Studio 54 Club or Studio Ghibli"
}

test "a piece that's no evidence of a merchant still makes it a rival" {
  expect outcome("SP PLUS YORK", ["SP Plus Yorkshire"], ["SP Plus Parking"])
    == "|SP PLUS YORK|| SP Plus Parking or SP Plus Yorkshire"
  expect outcome("LONDON BATH", ["London Bathrooms"], ["London Deli"])
    == "|LONDON BATH|| London Bathrooms or London Deli"
  expect outcome("PAYPAL 247 CRED", ["PayPal 247 Credit"], ["PayPal"])
    == "|PAYPAL 247 CRED|| PayPal or PayPal 247 Credit"
}

test "a rival needs as many letters as a shortened name does" {
  expect outcome("ACME BATH", ["Acme Bathrooms"], ["Acme Tools"])
    == "|ACME BATH|| Acme Bathrooms shortened"
}

test "a full name that runs into the town may be a longer one, cut off" {
  expect outcome("SHELLYORK", ["Shell"], ["Shelley's"]) == "|SHELL||YORK Shell or Shelley's"
}

test "two merchants with one name are ambiguous" {
  expect outcome("JOES", ["Joe's"], ["Joes"]) == "|JOES|| Joe's or Joes"
}

test "only the first few candidates are listed" {
  expect outcome("MARKET", ["Market A", "Market B", "Market C", "Market D", "Market E", "Market F"])
    == "|MARKET|| Market A or Market B or Market C or Market D or Market E"
}

test "a name that takes in a prefix is weighed against others that do, as any name is" {
  partners: [Str] = ["SumUp Food Lab"]
  others: [Str] = ["SumUp Food Lab Express"]
  expect outcome("SUMUP FOOD LAB", partners, others) == "|SUMUP FOOD LAB|| SumUp Food Lab in_full"
  expect outcome("SUMUP FOOD LAB", partners, others, :unstated(14))
    == "|SUMUP FOOD LAB|| SumUp Food Lab or SumUp Food Lab Express"
  expect outcome("SUMUP FOOD LA", partners, others)
    == "|SUMUP FOOD LA|| SumUp Food Lab or SumUp Food Lab Express"
  expect outcome("SUMUP FOOD LAB EX", partners, others)
    == "|SUMUP FOOD LAB EX|| other SumUp Food Lab Express"
}

test "a merchant that fits without the prefix, or is a rival without it, stops such a name" {
  expect outcome("SUMUP SAN FRANC", ["SumUp San Franc"], ["San Francisco Soup"])
    == "|SUMUP SAN FRANC|| San Francisco Soup or SumUp San Franc"
  expect outcome("SUMUP LONDON BATH", ["SumUp London Bathrooms"], ["London Deli"])
    == "|SUMUP LONDON BATH|| London Deli or SumUp London Bathrooms"
  expect outcome("SUMUP SHELL L", ["SumUp Shell Lane"], ["Shell"])
    == "|SUMUP SHELL L|| Shell or SumUp Shell Lane"
  expect outcome("SUMUP GYM 360 YOGA CORK", ["SumUp Gym"], ["Gym 360 Yoga"])
    == "|SUMUP GYM|360|YOGA CORK Gym 360 Yoga or SumUp Gym"
}

test "its own alias doesn't stop such a name, and nor does a shorter name if it's in full" {
  expect outcome("SUMUP SHELL L", ["SumUp Shell Lane|Shell"])
    == "|SUMUP SHELL L|| SumUp Shell Lane shortened"
  expect outcome("SUMUP LONDON BATH", ["SumUp London Bath"], ["London Deli"])
    == "|SUMUP LONDON BATH|| SumUp London Bath in_full"
}

test "only the last prefix is taken in, and only by a record that would be unknown" {
  expect outcome("SUMUP SQ *JOES", ["SumUp SQ Joes"]) == "SUMUP SQ|JOES|| unknown"
  expect outcome("SUMUP SUMUP JOES", ["SumUp SumUp Joes"]) == "SUMUP SUMUP|JOES|| unknown"
  expect outcome("SUMUP YORK", ["SumUp York"]) == "SUMUP|||YORK no merchant"
  expect outcome("SUMUP #12 JOES", ["SumUp"]) == "SUMUP|12 JOES|| unknown"
}

test "a prefix that's listed both ways isn't taken in where it has its punctuation" {
  prefixes: [Str] = ["CLOVER", "CLOVER *", "SP *", "SP RING"]
  expect labeled("CLOVER DELI", sample_lists(["Clover Deli"], prefixes: prefixes)).verdict.partner()
    == "Clover Deli"
  expect labeled("CLOVER *DELI", sample_lists(["Clover Deli"], prefixes: prefixes)).verdict
    == :unknown
  expect labeled("SP *RING DELI", sample_lists(["Spring Deli"], prefixes: prefixes)).verdict
    == :unknown
}

test "in a full field, even a full name may be a longer one, cut off" {
  partners: [Str] = ["Blue Bottle Coffee"]
  others: [Str] = ["Blue Bottle Coffee Machines"]
  text = "SQ *BLUE BOTTLE COFFEE"
  expect outcome(text, partners, others, :unstated(each(22, 23)))
    == "SQ|BLUE BOTTLE COFFEE|| Blue Bottle Coffee or Blue Bottle Coffee Machines"
  expect outcome(text, partners, others, :unstated(24))
    == "SQ|BLUE BOTTLE COFFEE|| Blue Bottle Coffee in_full"
}

test "a field's size is counted in characters, and not in bytes" {
  partners: [Str] = ["Café Müller Bakery"]
  expect outcome("CAFÉ MÜLLER", partners, layout: :unstated(12))
    == "|CAFÉ MÜLLER|| Café Müller Bakery shortened"
  expect outcome("CAFÉ MÜLLER", partners, layout: :unstated(13)) == "|CAFÉ MÜLLER|| unknown"
  expect outcome("CAFÉ M", partners) == "|CAFÉ M|| unknown"
}

test "nothing was cut off in a field that has room to spare" {
  layout = Layout.unstated(22)
  expect outcome("GREEN VALLEY          ", ["Green Valley Farm"], layout: layout)
    == "|GREEN VALLEY|| unknown"
  expect outcome("SHELL FISHGU", ["Shell"], layout: layout) == "|SHELL FISHGU|| unknown"
  expect outcome("SQ *GREEN VALLEY FYORK", ["Green Valley Farm"], layout: layout)
    == "SQ|GREEN VALLEY F||YORK Green Valley Farm shortened"
}

const name_field = Layout.name(16)

test "no town is looked for in a name field, for a split or a rival" {
  expect outcome("SHELL LONDON", ["Shell"], [], name_field) == "|SHELL LONDON|| unknown"
  expect outcome("CORNER CAFE LOND", ["Corner Cafe London"], ["Corner Cafe"], name_field)
    == "|CORNER CAFE LOND|| Corner Cafe London shortened"
}

test "in a name field, the words after a branch belong to it" {
  expect outcome("SHELL #1 LONDON", ["Shell"], [], name_field) == "|SHELL|1 LONDON| Shell in_full"
  expect outcome("JOES 123 MAIN ST", ["Shell"], [], name_field) == "|JOES|123 MAIN ST| unknown"
  expect outcome("GYM 360 ELM ST", ["Gym"], ["Gym 360"], name_field)
    == "|GYM|360 ELM ST| Gym or Gym 360"
}

// This plays the card network: it starts from the truth, and cuts the name to fit the field.
test "a listed merchant's purchase is never credited to another" (
  name: Name,
  rivals: List<Name>,
  intermediary: IntermediaryText,
  kept: Letters,
  ending: Ending,
) {
  truth = unspaced(name)
  partners = rivals.map(rival => unspaced(rival)) + [truth]
  text = "{intermediary.text}{truth.first_bytes(kept)}{ending.text}"
  found = labeled(text, sample_lists(partners.map(partner => partner[..])), :unstated(text.size))
  if found.verdict.partner() is some(id) { expect id == truth }
}

test "a name that's cut off isn't credited to a partner that's called what's left and the town" (
  name: Name,
  intermediary: IntermediaryText,
  kept: Letters,
  ending: Ending,
) {
  truth = "{each("", "SP ", "LONDON ")}{unspaced(name)} SHOP"
  left = truth[..Spelling(truth).end_before(min(kept, Spelling(truth).size()))]
  lists = sample_lists(["{left}{ending.text} OUTLET"], [truth])
  found = labeled("{intermediary.text}{left}{ending.text}", lists)
  expect found.verdict.partner() is none
}

test "a partner with no rival is matched, in full or shortened" (
  name: Name,
  intermediary: IntermediaryText,
  kept: Letters,
  ending: Ending,
) {
  truth = "THE{unspaced(name)}"
  text = "{intermediary.text}{truth.first_bytes(kept)}{ending.text}"
  expect labeled(text, sample_lists([truth])).verdict.partner() == truth
}

test "a partner with no rival is matched though its name begins with a prefix that has no punctuation" (
  name: Name,
  intermediary: IntermediaryText,
  kept: Letters,
  ending: Ending,
) {
  rest = "THE{unspaced(name)}"
  piece = "SUMUP{each(" ", " *")}{rest.first_bytes(kept)}"
  text = "{intermediary.text}{each("", "SUMUP ")}{piece}{ending.text}"
  found = labeled(text, sample_lists(["SumUp {rest}"]))
  expect found.verdict.partner() == "SumUp {rest}"
  expect found.name == key_of(piece)
}

test "a purchase through an intermediary isn't credited to a partner that's named after both" (
  name: Name,
  intermediary: IntermediaryText,
  kept: Letters,
  ending: Ending,
) {
  // A name that begins like a town or a prefix may be no evidence once it's cut off.
  truth = "{each("THE", "SANFRANCISCO", "GOOGLE ")}{unspaced(name)}"
  rest = "{truth.first_bytes(kept)}{ending.text}"
  partner = "SUMUP {each(truth[..], rest[..])} OUTLET"
  text = "{intermediary.text}SUMUP {rest}"
  expect labeled(text, sample_lists([partner], [truth])).verdict.partner() is none
}

test "any description is labeled, and its pieces give it back" (fragments: List<Fragment<Word>>) {
  text = joined(fragments)
  lists = sample_lists(["Blue Bottle", "York 1", "SumUp Bluebell Bot"])
  found = labeled(text, lists, shortest: each(1, 6))
  expect found.pieces.cells().join("") == text
  expect key_of(found.pieces.merchant.text) == found.name
}
