import ./cutoff { Count }
import ./generated { Ending, IntermediaryText, Letters, Name, spaced, unspaced }
import ./layouts { Layout }
import ./samples { labeled, no_layout, outcome, sample_lists }

// ---- A whole name before a town ----

test "a merchant whose town is cut off is a rival, however little of the town is left" {
  text = each("SHELL LONDO", "SHELL L", "SHELLLO")
  width: Count? = if each(true, false) { text.size } else { none }
  expect outcome(text, ["Shell London Road"], ["Shell"], :unstated(width))
    == "|{text}|| Shell or Shell London Road"
}

test "letters that start no listed town don't make a rival" {
  expect outcome("UBER EAT", ["Uber Eats"], ["Uber"]) == "|UBER EAT|| Uber Eats shortened"
}

test "a name that ends in a number is a rival, though the town after it isn't listed" {
  expect outcome("STUDIO 360 LITTLE NECK", ["Studio"], ["Studio 360"])
    == "|STUDIO|360|LITTLE NECK Studio or Studio 360"
  expect outcome("STUDIO 361 LITTLE NECK", ["Studio"], ["Studio 360"])
    == "|STUDIO|361|LITTLE NECK Studio in_full"
}

test "a purchase isn't credited to a partner that its name and its cut-off town happen to start" (
  name: Name,
  intermediary: IntermediaryText,
  ending: Ending,
) {
  truth = "THE {unspaced(name)}"
  lists = sample_lists(["{truth}{ending.text} OUTLET"], [truth])
  for kept in 0..=ending.text.size {
    text = "{intermediary.text}{truth}{ending.text[..kept]}"
    for layout in [no_layout, Layout.unstated(text.size)] {
      expect labeled(text, lists, layout).verdict.partner() is none
    }
  }
}

// ---- A name that begins in the intermediary ----

test "a merchant whose own name begins with the intermediary's is a rival" {
  expect outcome("SUMUP MARKET YORK", ["Market Basket"], ["SumUp Market"])
    == "SUMUP|MARKET||YORK Market Basket or SumUp Market"
  expect outcome("SQ *PAYPAL *CREDIT", ["Credit Karma"], ["PayPal Credit Card"])
    == "SQ *PAYPAL|CREDIT|| Credit Karma or PayPal Credit Card"
  expect outcome("GOOGLE *PLAY", ["Play"], ["Google Play"]) == "GOOGLE|PLAY|| Google Play or Play"
}

test "a name that begins in the intermediary is a rival though it runs into a number" {
  expect outcome("SUMUP MARKET1234 MAIN ST YORK", ["Market Basket"], ["SumUp Market"])
    == "SUMUP|MARKET|1234 MAIN ST|YORK Market Basket or SumUp Market"
  expect outcome("SUMUP MARKET1234 CORK", ["Market"], ["SumUp Market"])
    == "SUMUP|MARKET|1234|CORK Market or SumUp Market"
}

test "an intermediary that's a listed merchant is no rival for those that it serves" {
  expect outcome("GOOGLE *JOES", ["Joe's", "Google"], ["Google Play"])
    == "GOOGLE|JOES|| Joe's in_full"
}

test "a purchase isn't credited to a partner that's called what follows a prefix in its name" (
  name: Name,
  intermediary: IntermediaryText,
  kept: Letters,
  ending: Ending,
) {
  prefix = each("SUMUP ", "GOOGLE *", "SP *SUMUP ")
  rest = "THE{unspaced(name)}"
  lists = sample_lists([rest + each("", " OUTLET")], [prefix + rest])
  text = "{intermediary.text}{prefix}{rest.first_bytes(kept)}{ending.text}"
  expect labeled(text, lists).verdict.partner() is none
}

// ---- A whole name before the words of a branch ----

test "only the longest chain's name stops a shortened match, and only if it's another's" {
  text = "UBER EATS DELIV"
  expect outcome(text, ["Uber+"], ["Uber Eats Delivery"]) == "|{text}|| Uber or Uber Eats Delivery"
  expect outcome(text, ["Uber Eats Delivery|Uber Eats+"], [each("Uber+", "Uber Eats", "Ube+")])
    == "|{text}|| Uber Eats Delivery shortened"
  expect outcome(text, ["Uber Eats Delivery|Uber+"], ["Uber Eats+"])
    == "|{text}|| Uber Eats or Uber Eats Delivery"
  expect outcome(text, ["Uber Eats Delivery|Uber Eats+"], ["Uber Eats+"])
    == "|{text}|| Uber Eats or Uber Eats Delivery"
  expect outcome("UBEREATS DELIV", ["Uber Eats Delivery"], ["Uber+"])
    == "|UBEREATS DELIV|| Uber Eats Delivery shortened"
}

test "a chain's purchase isn't credited to a partner that its name and outlet happen to start" (
  name: Name,
  outlet: Name,
  intermediary: IntermediaryText,
  kept: Letters,
  ending: Ending,
) {
  partner_prefix = each("", "SUMUP ")
  truth = "THE {unspaced(name)}"
  left = "{truth} {spaced(outlet).first_bytes(kept - 5).trim()}"
  lists = sample_lists(["{partner_prefix}{left}X SHOP"], ["{truth}+"])
  text = "{intermediary.text}{partner_prefix}{left}{ending.text}"
  expect labeled(text, lists).verdict.partner() is none
}

test "a word such as STORE makes a rival only if it's all that's left of a shortened name" {
  expect outcome("DOLLAR TREE ST YORK", ["Dollar Tree"], ["Dollar Tree Studios"])
    == "|DOLLAR TREE ST||YORK Dollar Tree or Dollar Tree Studios"
  expect outcome("DOLLAR TREE STORE", ["Dollar Tree Store"], ["Dollar Tree"])
    == "|DOLLAR TREE STORE|| Dollar Tree Store in_full"
  text = each("DOLLAR TREEST", "DOLLAR TREE S T", "DOLLAR TREE STORES", "DOLLAR TREE STORE F")
  expect outcome(text, ["{text}X"], ["Dollar Tree"]) == "|{text}|| {text}X shortened"
  expect outcome("GOOGLE *BRANCH", ["Branch Basics"], ["Google"])
    == "GOOGLE|BRANCH|| Branch Basics shortened"
}

type Marker = store | str | branch | unit | no | nr

// The merchant's name, or the partner's, may begin with a prefix that the other's doesn't.
test "a purchase isn't credited to a partner that its name and a cut-off STORE happen to start" (
  name: Name,
  marker: Marker,
  intermediary: IntermediaryText,
  ending: Ending,
) {
  (own_prefix, partner_prefix) = each(("", ""), ("SUMUP ", ""), ("", "SUMUP "))
  truth = "THE {unspaced(name)}"
  for kept in 1..=marker.name.size {
    left = "{truth} {marker.name[..kept]}"
    lists = sample_lists(["{partner_prefix}{left}X SHOP"], [own_prefix + truth])
    text = "{intermediary.text}{own_prefix}{partner_prefix}{left}{ending.text}"
    expect labeled(text, lists).verdict.partner() is none
  }
}
