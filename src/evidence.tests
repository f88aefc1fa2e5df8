import ./generated { Ending, IntermediaryText, Name, spaced, unspaced }
import ./layouts { Layout }
import ./samples { labeled, no_layout, outcome, sample_lists }

// ---- Prefixes alone ----

test "a prefix alone never matches" {
  partners: [Str] = [each("PayPal", "PayPal Credit"), "SQ", "Google"]
  expect outcome("PAYPAL *", partners) == "PAYPAL||| no merchant"
  expect outcome("PAYPAL", partners) == "|PAYPAL|| no merchant"
  expect outcome("PAYPAL 1234 YORK", partners) == "|PAYPAL|1234|YORK no merchant"
  expect outcome("PAYPAL *SQ", partners) == "PAYPAL|SQ|| no merchant"
  expect outcome("PAYPAL *C", partners) == "PAYPAL|C|| unknown"
  expect outcome("PAYPAL C", partners) == "|PAYPAL C|| unknown"
  expect outcome("GOOGLE *JOES", partners) == "GOOGLE|JOES|| unknown"
  expect outcome("PAYPA", partners, shortest: 1) == "|PAYPA|| unknown"
  expect outcome("SP *AR", ["Spar"]) == "SP|AR|| unknown"
}

test "a prefix that has lost its punctuation isn't split into a partner and a branch" {
  text = each("PAY24", "PAY24 YORK", "PAY 24 #1", "PAY24YORK", "PAY 24")
  expect labeled(text, sample_lists(["Pay"], prefixes: ["PAY24 *"])).verdict == :no_merchant
}

test "every prefix that has lost its punctuation is discounted" {
  partners: [Str] = [each("PayPal Google Store", "PayPal Google")]
  expect outcome("PAYPAL GOOGLE", partners) == "|PAYPAL GOOGLE|| no merchant"
  expect outcome("SQ *PAYPAL GOOGLE #12", partners) == "SQ|PAYPAL GOOGLE|12| no merchant"
  expect outcome("PAYPAL GOOGLE1234", partners) == "|PAYPAL GOOGLE|1234| no merchant"
  expect outcome("PAYPAL GOOGLELONDON", partners) == "|PAYPAL GOOGLE||LONDON no merchant"
  expect outcome("PAYPAL GOOGLE S", partners) == "|PAYPAL GOOGLE S|| unknown"
}

test "what follows several prefixes that have lost their punctuation can still match" {
  partners: [Str] = ["PayPal Google Storefront"]
  expect outcome("PAYPAL GOOGLE STORE", partners) == "|PAYPAL GOOGLE STORE|| unknown"
  expect outcome("PAYPAL GOOGLE STOREF", partners)
    == "|PAYPAL GOOGLE STOREF|| PayPal Google Storefront shortened"
  expect outcome("PAYPAL GOOGLE X", ["PayPal Google X"])
    == "|PAYPAL GOOGLE X|| PayPal Google X in_full"
}

test "a bare prefix before a town or a cut-off prefix isn't a shortened name" {
  expect outcome("PAYPAL LONDON", ["PayPal London Store"]) == "|PAYPAL||LONDON no merchant"
  expect labeled("PAYPAL SHOPIF", sample_lists(["PayPal Shopify Store"], prefixes: [
    "PAYPAL *", "SHOPIFY *",
  ])).verdict == :unknown
}

test "a prefix that runs into another, a number or a town isn't a shortened name" {
  expect outcome("PAYPALLONDON", ["PayPal London Store"]) == "|PAYPAL||LONDON no merchant"
  expect outcome("PAYPAL24", ["PayPal 24 Hours"]) == "|PAYPAL24|| unknown"
  expect outcome("PAYPALGOOGLE", ["PayPal Google Store"]) == "|PAYPALGOOGLE|| unknown"
  expect outcome("PAYPALGOO", ["PayPal Google Store"]) == "|PAYPALGOO|| unknown"
}

test "a prefix with a long number or a cut-off town after it isn't a shortened name" {
  expect outcome("PAYPAL 402935", ["PayPal 4029357733"]) == "|PAYPAL|402935| no merchant"
  expect outcome("PAYPAL 24 BATH", ["PayPal 24 Bathrooms"], ["PayPal"])
    == "|PAYPAL|24|BATH no merchant"
  expect outcome("PAYPAL SAN FRANC", ["PayPal San Francisco"]) == "|PAYPAL||SAN FRANC no merchant"
}

test "a name may be shortened though its first letters spell a prefix" {
  expect outcome("SPOTIF", ["Spotify"]) == "|SPOTIF|| Spotify shortened"
}

test "the longest prefix doesn't hide one that overlaps it" {
  prefixes: [Str] = ["PAYPAL *", "PAYPAL *EBAY", "EBAY MARKET *"]
  expect labeled("PAYPAL *EBAY MARKET *", sample_lists(["Market"], prefixes: prefixes)).verdict
    == :no_merchant
  expect labeled("PAYPAL *MARKET", sample_lists(["Market"], prefixes: prefixes)).verdict.partner()
    == "Market"
}

test "a prefix isn't looked for inside a word" {
  expect labeled("SPIN", sample_lists(["Spin"], prefixes: ["SP *", "IN *"])).verdict.partner()
    == "Spin"
}

test "a partner's name may begin like a prefix" {
  expect outcome("PAYPAL CREDIT", ["PayPal Credit"]) == "|PAYPAL CREDIT|| PayPal Credit in_full"
}

test "the words of a prefix never help a partner to match" (
  partners: List<Name>,
  prefix: Name,
  ending: Ending,
) {
  names = (partners + [prefix]).map(partner => unspaced(partner))
  lists = sample_lists(names.map(name => name[..]), prefixes: ["{unspaced(prefix)} *"])
  text = "{unspaced(prefix)}{each("", " *", "*")}{ending.text}"
  expect labeled(text, lists, shortest: 1).verdict.partner() is none
}

// Prefixes, and whether each has kept its punctuation.
type Stack = List<(Name, Bool)> where 1 <= it.size <= 4

test "a description of nothing but prefixes matches no partner that's named after them" (
  stack: Stack,
  ending: Ending,
) {
  words = stack.flat_map(((name, _)) => name.map(word => word.name))
  listed = stack.map(((name, _)) => "{spaced(name)} *")
  prefixes = listed.map(prefix => prefix[..])
  text = stack
    .map(((name, is_punctuated)) => spaced(name) + if is_punctuated { " *" } else { "" })
    .join(" ")
  extra = each("", " shop")
  for start in 0..words.size {
    partner = words[start..].join(" ") + extra
    expect labeled(text + ending.text, sample_lists([partner], prefixes: prefixes)).verdict
        .partner()
      is none
  }
}

test "prefixes, a number and a town aren't a shortened name, however they're run together" (
  stack: Stack,
  number: u16?,
) {
  listed = stack.map(((name, _)) => "{unspaced(name)} *")
  prefixes = listed.map(prefix => prefix[..])
  gap = each("", " ")
  digits = number.map(digits => "{digits}") else ""
  town = each("", "BATH", "NEW YORK", "SEATTLE WA", "SAN FRANC")
  text = (stack.map(((name, _)) => unspaced(name)) + [digits, copy town]).join(gap)
  expect labeled(text, sample_lists(["{text} SHOP"], prefixes: prefixes)).verdict.partner() is none
}

// ---- Towns alone ----

test "a few letters, or a town, aren't a shortened name" {
  expect outcome("STARB", ["Starbucks"]) == "|STARB|| unknown"
  expect outcome("STARBU", ["Starbucks"]) == "|STARBU|| Starbucks shortened"
  expect outcome("STARB", ["Starbucks"], shortest: 5) == "|STARB|| Starbucks shortened"
  expect outcome("SQ *SEATTLE", ["Seattle's Best"]) == "SQ|||SEATTLE no merchant"
}

test "the intermediary and a shortened name aren't read together as a town" {
  expect labeled("FI *SHGUARD", sample_lists(["Shguardian"], prefixes: ["FI *"])).verdict.partner()
    == "Shguardian"
  expect labeled("SQ *FI *SHGUARD", sample_lists(["Shguardian"], prefixes: [
    "SQ *", "FI *",
  ])).verdict.partner() == "Shguardian"
}

test "a town after a prefix is no shortened name, even if it begins with another prefix" {
  lists = sample_lists(["Valley Spa Hotel"], towns: ["Sumup Valley Spa"])
  town = each("SUMUP VALLEY SPA", "SUMUP VALLEY S", "SUMUP VALLEY")
  prefix = each("SQ *", "PAYPAL *SQ*", "SUMUP ")
  expect labeled(prefix + town, lists).verdict.partner() is none
  expect labeled("{prefix}SUMUP VALLEY SPA H", lists).verdict.partner() == "Valley Spa Hotel"
}

test "a town or a prefix that fills a name field is no shortened name" {
  (prefix, name) = each(
    ("", "SEATTLE"),
    ("SQ *", "SAN FRANC"),
    ("", "PAYPALLONDON"),
    ("", "PAYPAL LONDON"),
    ("", "PAYPALGOO"),
  )
  text = prefix + name
  expect outcome(text, ["{name} SHOP"], [], :name(text.size)).ends_with("|{name}|| unknown")
}

// A town may end in a number or in another town, so that a split takes only part of it for a name.
test "a town that's cut off anywhere is labeled as if no merchant were named after it" (
  name: Name,
  intermediary: IntermediaryText,
) {
  town = "PORT {spaced(name)}{each("", " 24", " BATH")}"
  without = sample_lists(towns: ["{town},WA", "Bath"])
  named_after = sample_lists(["{town} WAFFLES"], towns: ["{town},WA", "Bath"])
  for kept in 1..=town.size + 3 {
    text = intermediary.text + "{town} WA".first_bytes(kept)
    for (layout, shortest) in [(no_layout, 6), (Layout.unstated(text.size), 1)] {
      expect labeled(text, named_after, layout, shortest)
        == labeled(text, without, layout, shortest)
    }
  }
}
