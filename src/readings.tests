import ./generated { Ending, IntermediaryText, Letters, Name, unspaced }
import ./samples { labeled, outcome, sample_lists }

// ---- Finding a listed name ----

test "a full name or an alias matches" {
  expect outcome("SQ *JOES #12 YORK", ["Joe's"]) == "SQ|JOES|12|YORK Joe's in_full"
  expect outcome("SBUX 0042", ["Starbucks|SBUX"]) == "|SBUX|0042| Starbucks in_full"
  expect outcome("UBER LONDON", ["Uber"], ["Uber Eats"]) == "|UBER||LONDON Uber in_full"
  expect outcome("UBER EATS", ["Uber"], ["Uber Eats"]) == "|UBER EATS|| other Uber Eats"
}

test "a name that only contains a partner's doesn't match" {
  expect outcome("SHELLFISH", ["Shell"]) == "|SHELLFISH|| unknown"
  expect outcome("SHELL FISH", ["Shell"]) == "|SHELL FISH|| unknown"
  expect outcome("SEA SHELL YORK", ["Shell"]) == "|SEA SHELL||YORK unknown"
  expect outcome("SHELL 2 SHORE", ["Shell"]) == "|SHELL 2 SHORE|| unknown"
}

test "a listed name decides between splits" {
  expect outcome("STUDIO 54 YORK", ["Studio", "Studio 54"]) == "|STUDIO 54||YORK Studio 54 in_full"
  expect outcome("STUDIO 55 YORK", ["Studio", "Studio 54"]) == "|STUDIO|55|YORK Studio in_full"
  expect outcome("CAFE LONDON", ["Cafe London"]) == "|CAFE LONDON|| Cafe London in_full"
  expect outcome("BRAND NEW YORK", ["Brand New"]) == "|BRAND NEW||YORK Brand New in_full"
  expect outcome("BPBATH", ["BP"]) == "|BP||BATH BP in_full"
}

test "a partner with no rival is matched, in full or shortened" (
  name: Name,
  intermediary: IntermediaryText,
  kept: Letters,
  ending: Ending,
) {
  truth = "THE{unspaced(name)}"
  text = "{intermediary.text}{truth.first_bytes(kept)}{ending.text}"
  expect labeled(text, sample_lists([truth])).verdict.partner() == truth
}

// ---- Several merchants that fit ----

test "a shortened name matches only when no other merchant fits it" {
  text = "BLUE BOTSEATTLE"
  expect outcome(text, ["Blue Bottle"]) == "|BLUE BOT||SEATTLE Blue Bottle shortened"
  expect outcome(text, ["Blue Bottle|Blue Bottle Cafe"], ["Blue Boat"])
    == "|BLUE BOT||SEATTLE Blue Bottle shortened"
  expect outcome(text, ["Blue Bottle", "Blue Botany"])
    == "|BLUE BOT||SEATTLE Blue Botany or Blue Bottle"
  expect outcome(text, ["Blue Bottle"], ["Blue Botany"])
    == "|BLUE BOT||SEATTLE Blue Botany or Blue Bottle"
}

test "two merchants with one name are ambiguous" {
  expect outcome("JOES", ["Joe's"], ["Joes"]) == "|JOES|| Joe's or Joes"
}

test "a merchant that fits another split is a rival" {
  expect outcome("SHELL LONDON", ["Shell"], ["Shell London Road"])
    == "|SHELL||LONDON Shell or Shell London Road"
  expect outcome("STUDIO 54", ["Studio 54 Club"], ["Studio Ghibli"])
    == "|STUDIO 54|| Studio 54 Club or Studio Ghibli"
}

test "a piece that's no evidence of a merchant still makes it a rival" {
  expect outcome("SP PLUS YORK", ["SP Plus Yorkshire"], ["SP Plus Parking"])
    == "|SP PLUS YORK|| SP Plus Parking or SP Plus Yorkshire"
  expect outcome("LONDON BATH", ["London Bathrooms"], ["London Deli"])
    == "|LONDON BATH|| London Bathrooms or London Deli"
  expect outcome("PAYPAL 247 CRED", ["PayPal 247 Credit"], ["PayPal"])
    == "|PAYPAL 247 CRED|| PayPal or PayPal 247 Credit"
}

test "a rival needs as many letters as a shortened name does" {
  expect outcome("ACME BATH", ["Acme Bathrooms"], ["Acme Tools"])
    == "|ACME BATH|| Acme Bathrooms shortened"
}

test "a full name that runs into the town may be a longer one, cut off" {
  expect outcome("SHELLYORK", ["Shell"], ["Shelley's"]) == "|SHELL||YORK Shell or Shelley's"
}

test "only the first few candidates are listed" {
  expect outcome("MARKET", ["Market A", "Market B", "Market C", "Market D", "Market E", "Market F"])
    == "|MARKET|| Market A or Market B or Market C or Market D or Market E"
}

test "a name that's cut off isn't credited to a partner that's called what's left and the town" (
  name: Name,
  intermediary: IntermediaryText,
  kept: Letters,
  ending: Ending,
) {
  truth = "{each("", "SP ", "LONDON ")}{unspaced(name)} SHOP"
  left = truth[..Spelling(truth).end_before(min(kept, Spelling(truth).size()))]
  lists = sample_lists(["{left}{ending.text} OUTLET"], [truth])
  found = labeled("{intermediary.text}{left}{ending.text}", lists)
  expect found.verdict.partner() is none
}
