// The limits that README.md lists, each with what it says to do about it.

import ./layouts { Layout }
import ./samples { grouped, labeled, no_layout, outcome, sample_lists, when_full }

test "each wrong guess that README.md lists is stopped by the entry or option that it gives" {
  expect outcome("CAFE 1919 BAKERY", ["Cafe"]) == "|CAFE|1919|BAKERY Cafe in_full"
  expect outcome("CAFE 1919 BAKERY", ["Cafe"], ["Cafe 1919 Bakery"])
    == "|CAFE 1919 BAKERY|| other Cafe 1919 Bakery"

  cafes = sample_lists(["Corner Cafe Dovecote"], ["Corner Cafe"])
  with_town = sample_lists(["Corner Cafe Dovecote"], ["Corner Cafe"], towns: ["Dover"])
  cut_off = "CORNER CAFE DOV"
  expect labeled(cut_off, cafes).verdict.partner() == "Corner Cafe Dovecote"
  expect labeled(cut_off, with_town).verdict == :ambiguous(["Corner Cafe", "Corner Cafe Dovecote"])

  for (text, partner) in [("MARKET", "Market Basket"), ("PAYPALC", "PayPal Credit")] {
    expect outcome(text, [partner]) == "|{text}|| {partner} shortened"
    expect outcome(text, [partner], [text]) == "|{text}|| other {text}"
    expect outcome(text, [partner], shortest: text.size + 1) == "|{text}|| unknown"
    expect outcome(text, [partner], layout: :unstated(22)) == "|{text}|| unknown"
  }

  expect outcome("UBER", ["Uber"], ["Uber Eats"]) == "|UBER|| Uber in_full"
  expect outcome("UBER", ["Uber"], ["Uber Eats"], :unstated(4)) == "|UBER|| Uber or Uber Eats"
}

test "a name that's taken for a marked branch is guarded by listing it" {
  expect outcome("CHINA NO 1 GRILL", ["China"]) == "|CHINA|NO 1|GRILL China in_full"
  expect outcome("CHINA NO 1 GRILL 00421", ["China"]) == "|CHINA|NO 1|GRILL 00421 China in_full"

  others: [Str] = ["China No 1 Grill", "China No 1 Buffet"]
  expect outcome("CHINA NO 1 GRILL", ["China"], others)
    == "|CHINA NO 1 GRILL|| other China No 1 Grill"
  expect outcome("CHINA NO 1 GRILL 00421", ["China"], others)
    == "|CHINA NO 1 GRILL|00421| other China No 1 Grill"
  expect outcome("CHINA NO 1 BUFF HWY 101", ["China"], others)
    == "|CHINA|NO 1|BUFF HWY 101 China in_full"
}

test "a town that begins with the first prefix is guarded by listing it as a merchant" {
  town = "CLOVER VALLEY"
  unguarded = sample_lists(["Valley Farm"], prefixes: ["CLOVER"], towns: [town])
  guarded = sample_lists(["Valley Farm"], ["Clover Valley"], prefixes: ["CLOVER"], towns: [town])
  expect labeled(town, unguarded).verdict.partner() == "Valley Farm"
  expect labeled(town, guarded).verdict == :ambiguous(["Clover Valley", "Valley Farm"])
}

test "each wrong guess that README.md lists for layouts is stopped as it says" {
  expect outcome("SHELL BAR", ["Shell"], ["Shell Bar"], :codes(1)) == "|SHELL||BAR Shell in_full"
  expect outcome("SHELL BAR", ["Shell"], ["Shell Bar"], :whole(22))
    == "|SHELL BAR|| other Shell Bar"

  expect when_full("TARGET SEA", ["Target"]) == "|TARGET||SEA Target in_full"
  expect when_full("TARGET SEA", ["Target"], ["Target Seafood"])
    == "|TARGET SEA|| Target or Target Seafood"
  expect outcome("TARGET SEA", ["Target"], layout: :unstated(10)) == "|TARGET SEA|| unknown"
}

test "a full name overrules a shorter one whose cut-off town spells the rest of it" {
  expect when_full("CAFE SAN", ["Cafe San"], ["Cafe"]) == "|CAFE SAN|| Cafe San in_full"
}

test "the wrong guess that README.md lists for outlets is stopped as it says" {
  text = "SHELL BEACH CAFE"
  expect outcome(text, ["Shell+"]) == "|SHELL|BEACH CAFE| Shell in_full"
  expect outcome(text, ["Shell+"], ["Shell Beach Cafe"]) == "|{text}|| other Shell Beach Cafe"
  expect outcome(text, ["Shell"]) == "|{text}|| unknown"
}

test "a listed look-alike is missed where README.md says, and an alias settles a chain's own" {
  others: [Str] = ["Shell Beach Cafe"]
  for text in ["SHELL BEAPISMO", "SHELL BEACH12 PISMO", "SHELL BCH CAFE"] {
    expect outcome(text, ["Shell+"], others).ends_with(" Shell in_full")
    expect when_full(text, ["Shell+"], others).ends_with(" Shell or Shell Beach Cafe")
  }

  expect outcome("SHELL BEACH CAF", ["Shell+"], others, :unstated(22))
    == "|SHELL|BEACH CAF| Shell in_full"
  expect labeled("SQ *SHELL BEAC", sample_lists(["Shell+"], towns: ["Shell Beach"])).with_status()
    == "SQ|SHELL|BEAC| partner"
  expect outcome("SHELL BEACH RD", ["Shell+|Shell Beach Rd"], others)
    == "|SHELL BEACH RD|| Shell in_full"
}

test "a longer prefix is missed where README.md says, and an alias settles a chain's own" {
  lists = sample_lists(["Amazon+|Amazon Payments"], prefixes: ["AMAZON PAY *"], towns: ["Paris"])
  (layout, text) = each(
    (no_layout, "AMAZON PAYMENTS"),
    (no_layout, "AMAZON PALUXEMBOURG"),
    (no_layout, "AMAZON PAPARIS"),
    (Layout.codes(1), "AMAZON PA"),
    (Layout.whole(9), "AMAZON PA"),
  )
  expect labeled(text, lists, layout).verdict.partner() == "Amazon"
}

test "an ambiguous outlet is settled as README.md says" {
  text = "DELTA DENTAL PLAN"
  expect outcome(text, ["Delta+"], ["Delta Dental+"]) == "|DELTA DENTAL|PLAN| other Delta Dental"
  expect outcome(text, ["Delta+"], ["Delta Dental|{text}"]) == "|{text}|| other Delta Dental"
}

test "a town that's an ordinary word credits a stranger, until the stranger is listed" {
  expect labeled("APPLEWOOD", sample_lists(["Apple"], towns: ["Wood"])).verdict.partner() == "Apple"
  guarded = sample_lists(["Apple"], ["Applewood"], towns: ["Wood"])
  expect labeled("APPLEWOOD", guarded).with_status() == "|APPLEWOOD|| not_partner"
}

test "a partner that's an intermediary gets a seller's purchase, until its prefix is listed" {
  text = "GOOGLE *1PASSWORD"
  unguarded = sample_lists(["Google"], ["1Password"], prefixes: [])
  expect labeled(text, unguarded).verdict.partner() == "Google"
  expect outcome(text, ["Google"], ["1Password"]) == "GOOGLE|1PASSWORD|| other 1Password"
}

test "a name's own number is taken for a branch, until that very name is listed" {
  expect outcome("CENTURY 16", ["Century 21"]) == "|CENTURY|16| Century 21 shortened"
  expect outcome("CENTURY 16", ["Century 21"], ["Century 16"]) == "|CENTURY 16|| other Century 16"

  text = "STUDIO 540310"
  expect outcome(text, ["Studio"], ["Studio 54"]) == "|STUDIO|540310| Studio in_full"
  expect outcome(text, ["Studio"], ["Studio 54|{text}"]) == "|{text}|| other Studio 54"
}

test "a prefix without its punctuation, or two words before a branch, hide a partner" {
  (text, pieces, alias) = each(
    ("SQ STARBUCKS", "|SQ STARBUCKS||", "SQ Starbucks"),
    ("STARBUCKS STORE NO 12", "|STARBUCKS STORE|NO 12|", "Starbucks Store"),
  )
  expect outcome(text, ["Starbucks"]) == "{pieces} unknown"
  expect outcome(text, ["Starbucks|{alias}"]) == "{pieces} Starbucks in_full"
}

test "a group's name may be a poor alias, or one that settles nothing" {
  texts: [Str] = ["1-800-FLOWERS.COM", "1-800-CONTACTS INC"]
  expect grouped(texts, sample_lists()).map(group => (group.records, group.name)) == [(2, "1")]
  expect labeled(texts[1], sample_lists(["Flowers|1"])).verdict.partner() == "Flowers"

  expect outcome("HILTON0042", [each("Hilton", "Hilton|HILTON")], ["Hilton Garden Inn"])
    == "|HILTON|0042| Hilton or Hilton Garden Inn"
}
