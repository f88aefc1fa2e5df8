import ./generated { Fragments, ShortName, Width, joined, spaced }
import ./labels { Verdict }
import ./layouts { Layout }
import ./samples { labeled, no_layout, outcome, sample_lists, when_full }
import ./spelling { key_of }

// ---- What an outlet takes ----

test "an outlet keeps its intermediary and its town, listed or not" {
  expect outcome("SUMUP DELI PIER #12 CORK", ["Deli+"]) == "SUMUP|DELI|PIER #12|CORK Deli in_full"
  expect outcome("DELI RIVERSIDEYORK", ["Deli+"]) == "|DELI|RIVERSIDE|YORK Deli in_full"
  expect outcome("SUMUP DELI PIER", ["SumUp Deli+"]) == "SUMUP|DELI PIER|| unknown"
  expect outcome("GYM 360 YOGA SOHO", ["Gym 360 Yoga+"]) == "|GYM|360|YOGA SOHO unknown"
}

test "a chain's name overrules a shorter one, even another chain's" {
  expect outcome("UBER EATS ORDER", ["Uber Eats+"], [each("Uber", "Uber+")])
    == "|UBER EATS|ORDER| Uber Eats in_full"
}

test "chains only stop a shortened match, or change where an unknown record's merchant piece ends" (
  name: ShortName,
  rest: Fragments,
  size: Width,
) {
  text = each("", "SQ *") + spaced(name) + joined(rest)
  layout = each(no_layout, Layout.name(size), Layout.codes(1), Layout.whole(size))
  lists = sample_lists(["{spaced(name)}+|Bluebell", "PayPal+"], ["Blue+", "San F"])
  without_chains = labeled(text, Lists { ..lists, chains: sample_lists().chains }, layout)
  with_chains = labeled(text, lists, layout)
  if with_chains == without_chains { return }
  if without_chains.verdict is :listed(_, :shortened) {
    expect with_chains.cuts == without_chains.cuts and with_chains.verdict is :ambiguous(_)
    return
  }

  expect without_chains.verdict == :unknown
    and with_chains.verdict is :listed(_, :in_full) | :ambiguous(_)
  expect [key_of(spaced(name)), key_of("blue")].any(key => key == with_chains.name)
  expect with_chains.cuts == Cuts { ..without_chains.cuts, branch: with_chains.cuts.branch }
  expect with_chains.cuts.branch < without_chains.cuts.branch
  expect with_chains.pieces.cells().join("") == text
}

// ---- Other merchants ----

test "a chain's name is stopped by whatever stops any full name" {
  (text, rival, expected) = each(
    ("DELI PIER", "DELI", "|DELI|PIER|"),
    ("DELI PIER HEAD", "Deli Pier", "|DELI|PIER HEAD|"),
    ("DELI 360 PIER HEAD #1", "Deli 360", "|DELI|360 PIER HEAD #1|"),
    ("DELI PIERL", "Deli Pier", "|DELI|PIERL|"),
    ("SUMUP DELI PIER", "SumUp Deli", "SUMUP|DELI|PIER|"),
    ("SQ *DELI PIER HEAD", "SQ Deli Pier", "SQ|DELI|PIER HEAD|"),
  )
  expect outcome(text, ["Deli+"], [rival]) == "{expected} {["Deli", rival].sorted().join(" or ")}"
  expect outcome(text, ["Deli+|{rival}"]) == "{expected} Deli in_full"
  expect outcome("SAN FRANC", ["San+"], ["San Francisco Soup"])
    == "|SAN|FRANC| San or San Francisco Soup"
}

test "a longer name stops an outlet if it's another's, and begins with the whole next word" {
  text = "SQ *DELI PIER'S END"
  for rival in ["Deli Piers", "Deli Pierside", "Deli Piers Head", "Delip"] {
    expect outcome(text, ["Deli+"], [rival]) == "SQ|DELI|PIER'S END| Deli or {rival}"
    expect outcome(text, ["Deli+|{rival}"]) == "SQ|DELI|PIER'S END| Deli in_full"
    expect outcome(text, [rival], ["Deli+"]) == "SQ|DELI|PIER'S END| Deli or {rival}"
  }

  expect outcome(text, ["Deli+"], [each("Deli Pier Head", "Del", "Piers End Deli")])
    == "SQ|DELI|PIER'S END| Deli in_full"
}

test "a longer name that the next word doesn't begin stops an outlet only in a full field" {
  for layout in [Layout.unstated(9), Layout.name(9), Layout.whole(9)] {
    expect outcome("UBER TRIP", ["Uber+"], ["Uber Eats"], layout) == "|UBER|TRIP| Uber or Uber Eats"
  }

  for layout in [no_layout, Layout.unstated(11), Layout.name(11), Layout.whole(11)] {
    expect outcome("UBER TRIP", ["Uber+"], ["Uber Eats"], layout) == "|UBER|TRIP| Uber in_full"
  }
}

test "a listed merchant's outlet is never credited to a chain whose name begins its own" (
  name: ShortName,
  outlet: ShortName,
) {
  truth = "the shop {spaced(name)}"
  lists = sample_lists(["the shop+"], [truth + each("", "+")])
  text = "{each("", "SQ *")}{truth} {spaced(outlet)}{each("", " #12", " YORK")}"
  for (layout, whole_text) in [
    (no_layout, copy text),
    (Layout.name(text.size), "{text}CORK"),
    (Layout.codes(1), "{text} US"),
    (Layout.whole(text.size), copy text),
  ] {
    label = labeled(whole_text, lists, layout)
    expect label.verdict.partner() is none
    expect label.verdict is :listed(_, _) | :ambiguous(_)
  }
}

// Labels the text where it may have been cut off: at an unknown width, and in each kind of full
// field.
fn verdicts_if_cut(text: Str, lists: Lists) -> List<Verdict> {
  laid_out: [(Layout, Text)] = [
    (no_layout, copy text),
    (Layout.name(text.size), "{text}CORK"),
    (Layout.codes(2), "{text} WA US"),
    (Layout.unstated(text.size), copy text),
  ]

  laid_out.map(((layout, whole_text)) => labeled(whole_text, lists, layout).verdict)
}

table Sequel | text: Str {
  nothing    | ""
  unlisted   | "PISMO BEACH"
  number     | "12 PISMO"
  cut_off    | "SEATT"
  with_codes | "SEATTLE WA US"
}

test "a look-alike's purchase isn't credited to a chain, though it's cut off or runs into more" (
  name: ShortName,
  kept: Width,
  sequel: Sequel,
) {
  truth = "the shop {spaced(name)}"
  lists = sample_lists(["the shop+"], [truth + each("", "+")])
  prefix = each("", "SQ *")
  cut_off = "the shop {spaced(name).first_bytes(kept)} {sequel.text}"
  for text in [prefix + cut_off.trim(), prefix + truth + sequel.text] {
    for verdict in verdicts_if_cut(text, lists) {
      expect verdict.partner() is none and verdict is :listed(_, _) | :ambiguous(_)
    }
  }

  roomy = labeled(prefix + truth + sequel.text, lists, :unstated(100))
  expect roomy.verdict.partner() is none
}

// ---- Prefixes ----

test "a chain's name that's only prefixes takes no words" {
  expect outcome("PAYPAL JOES", ["PayPal+"]) == "|PAYPAL JOES|| unknown"
  expect outcome("SQ *PAYPAL GOOGLE JOES", ["PayPal+", "PayPal Google+"])
    == "SQ|PAYPAL GOOGLE JOES|| unknown"
  expect outcome("PAYPAL EBAY JOES", ["PayPal+"]) == "|PAYPAL EBAY JOES|| unknown"
  expect outcome("PAYPAL CREDIT FEE", ["PayPal+", "PayPal Credit+"])
    == "|PAYPAL CREDIT|FEE| PayPal Credit in_full"
}

test "a chain's name that's the start of an opening prefix takes words only where it isn't one" {
  lists = sample_lists(["Amazon+"], prefixes: ["AMAZON PAY *"])
  expect labeled("AMAZON PAY JOES", lists).verdict == :unknown
  expect labeled("AMAZON PAY", lists).verdict == :no_merchant
  expect labeled(each("AMAZON PA", "AMAZON PAYMENTS"), lists).verdict == :unknown
  expect labeled("AMAZON PRIME", lists).verdict.partner() == "Amazon"
}

test "an intermediary's purchase is labeled as if no chain's name began its prefix" (
  name: ShortName,
  kept: Width,
  sequel: Sequel,
) {
  prefix = "the shop {spaced(name)}"
  listed = prefix + each("", " *")
  others: [Str] = [each("Another", "the shop", "the shop {spaced(name)} deli")]
  without_chains = sample_lists(["the shop"], others, prefixes: ["SQ *", listed])
  with_chains = sample_lists(["the shop+"], others, prefixes: ["SQ *", listed])
  cut_off = "SQ *the shop {spaced(name).first_bytes(kept)} {sequel.text}"
  for text in [copy cut_off.trim(), prefix + sequel.text] {
    before = verdicts_if_cut(text, without_chains)
    for at, verdict in verdicts_if_cut(text, with_chains) {
      // A chain's name may still stop another merchant's shortened match.
      if before[at] is not :listed(_, :shortened) { expect verdict == before[at] }
    }
  }
}

// ---- A plain version ----

// Short words that spell each other when they're joined.
type OutletWord = ab | abe | e | q
type OutletName = List<OutletWord> where 1 <= it.size <= 2
type Row { name: OutletName, is_chain: Bool, is_first_merchant: Bool }
type Rows = List<Row> where it.size <= 6

fn Row.text(self) -> Text { spaced(@name) }

// A plain version of the rule for outlets, for a description that has only a merchant piece.
fn by_outlet(words: [Str], rows: [Row], is_full: Bool) -> Text? {
  starts = List.filled_by(words.size, at => key_of(words[..at + 1].join(" ")))
  at = try starts.find_last_where(
    start => rows.any(row => row.is_chain and key_of(row.text()) == start)
  )

  fitting = rows.filter(row => {
    key = key_of(row.text())
    key.starts_with(starts[at]) and (is_full or key_of(words.join(" ")).starts_with(key))
  })

  status = if fitting.all(row => row.is_first_merchant) {
    "partner"
  } else if fitting.any(row => row.is_first_merchant) {
    "ambiguous"
  } else {
    "not_partner"
  }

  "|{words[..at + 1].join(" ")}|{words[at + 1..].join(" ")}| {status}"
}

// A plain version of the rule by which a chain's name stops a shortened match.
fn among_chains(words: [Str], rows: [Row], without_chains: Str) -> Text {
  text = words.join(" ")
  if rows.any(row => key_of(row.text()) == key_of(text)) { return without_chains }
  for count in reverse 1..words.size {
    chains =
      rows.filter(row => row.is_chain and key_of(row.text()) == key_of(words[..count].join(" ")))
    if chains.is_empty() { continue }
    is_first_matched = without_chains.ends_with(" partner_shortened")
    if chains.all(row => row.is_first_merchant == is_first_matched) { return without_chains }
    return "|{text}|| ambiguous"
  }

  without_chains
}

fn outcome_with_rows(layout: Layout, text: Str, rows: [Row], suffix: Str) -> Text {
  names = [true, false].map(is_first => {
    own = rows.filter(row => row.is_first_merchant == is_first)
    "id {is_first}"
      + own.map(row => "|{row.text()}{if row.is_chain { suffix } else { "" }}").join("")
  })

  labeled(text, sample_lists([names[0]], [names[1]]), layout).with_status()
}

test "chains change a name field's label just as the plain version says" (
  first: Row,
  others: Rows,
  outlet: OutletName,
) {
  words = (first.name + outlet).map(word => word.name)
  text = words.join(" ")
  rows = others + [first]
  is_full = each(true, false)
  layout = Layout.name(text.size + if is_full { 0 } else { 2 })
  without_chains = outcome_with_rows(layout, text, rows, suffix: "")
  expect outcome_with_rows(layout, text, rows, suffix: "+")
    == if without_chains.ends_with(" unknown") {
      by_outlet(words, rows, is_full) else without_chains
    } else {
      among_chains(words, rows, without_chains)
    }
}
