import io
import system { FakeDisk }
import ./generated { Fragments, ShortName, ShortWord, Width, joined, spaced }
import ./labels { Verdict }
import ./pieces
import ./samples { grouped, labeled, no_layout, outcome, sample_lists }
import ./sheet { BadInput }
import ./spelling { key_of }
import ./unmatched { Group }

with Fs, Disk, FileInfo, FileControl = FakeDisk.new()

fn blue_lists() -> Lists {
  sample_lists(["Blue", "Bluebell Blue", "SumUp San", "Us+"], ["Bluebell Lo", "Lo+"])
}

// A record's verdict, and all of its group but the example.
fn judgment(layout: Layout, text: Str) -> (Verdict, List<Group>) {
  groups = grouped([text], blue_lists(), layout).map(group => Group { ..group, example: "" })
  (labeled(text, blue_lists(), layout).verdict, groups)
}

// ---- Reading the layouts ----

fn read_from(rows: Str) -> Layouts {
  io.save("layouts", "source,kind,size\n{rows}")
  Layouts.read("layouts")
}

test "sources are compared exactly, after trimming spaces" {
  layouts = read_from(" west\u{a0}, codes , 1 \n,,\nWest,codes,2")
  expect layouts.find(each("west", " west ", "\u{a0}west")) == :codes(1)
  expect layouts.find("West") == :codes(2)
  expect layouts.find(each("WEST", "we st", "west.", "")) is none
  expect layouts.names_a_source()
}

test "a blank source covers those that have no row of their own" {
  layouts = read_from(" ,codes,1\nwest,codes,2")
  expect layouts.find("west") == :codes(2)
  expect layouts.find(each("east", "", " ")) == :codes(1)
  expect not read_from(each("", " ,codes,1")).names_a_source()
}

test "a repeated source is refused" {
  expect read_from(each("a,codes,1\n\n a ,codes,1", ",codes,1\n\n ,codes,2")) fails BadInput {
    message: "layouts: line 4: this source already has a layout",
  }
}

test "another kind is refused" {
  expect read_from("a,{each("", "code", "CODES", "unstated")},1") fails BadInput {
    message: "layouts: line 2: the kind isn't name, codes or whole",
  }
}

test "a size that isn't a whole number from 1 up is refused" {
  size = each("", "0", "-1", "1.5", "2 2", "two", "99999999999999999999")
  expect read_from("a,codes,{size}") fails BadInput {
    message: "layouts: line 2: the size isn't a whole number from 1 up",
  }
}

// ---- The field's width ----

test "in a full field, even a full name may be a longer one, cut off" {
  partners: [Str] = ["Blue Bottle Coffee"]
  others: [Str] = ["Blue Bottle Coffee Machines"]
  text = "SQ *BLUE BOTTLE COFFEE"
  expect outcome(text, partners, others, :unstated(each(22, 23)))
    == "SQ|BLUE BOTTLE COFFEE|| Blue Bottle Coffee or Blue Bottle Coffee Machines"
  expect outcome(text, partners, others, :unstated(24))
    == "SQ|BLUE BOTTLE COFFEE|| Blue Bottle Coffee in_full"
}

test "a field's size is counted in characters, and not in bytes" {
  partners: [Str] = ["Café Müller Bakery"]
  expect outcome("CAFÉ MÜLLER", partners, layout: :unstated(12))
    == "|CAFÉ MÜLLER|| Café Müller Bakery shortened"
  expect outcome("CAFÉ MÜLLER", partners, layout: :unstated(13)) == "|CAFÉ MÜLLER|| unknown"
  expect outcome("CAFÉ M", partners) == "|CAFÉ M|| unknown"
}

test "nothing was cut off in a field that has room to spare" {
  layout = Layout.unstated(22)
  expect outcome("GREEN VALLEY          ", ["Green Valley Farm"], layout: layout)
    == "|GREEN VALLEY|| unknown"
  expect outcome("SHELL FISHGU", ["Shell"], layout: layout) == "|SHELL FISHGU|| unknown"
  expect outcome("SQ *GREEN VALLEY FYORK", ["Green Valley Farm"], layout: layout)
    == "SQ|GREEN VALLEY F||YORK Green Valley Farm shortened"
}

// ---- Name fields ----

const name_field = Layout.name(16)

test "no town is looked for in a name field, for a split or a rival" {
  expect outcome("SHELL LONDON", ["Shell"], [], name_field) == "|SHELL LONDON|| unknown"
  expect outcome("CORNER CAFE LOND", ["Corner Cafe London"], ["Corner Cafe"], name_field)
    == "|CORNER CAFE LOND|| Corner Cafe London shortened"
}

test "in a name field, the words after a branch belong to it" {
  expect outcome("SHELL #1 LONDON", ["Shell"], [], name_field) == "|SHELL|1 LONDON| Shell in_full"
  expect outcome("JOES 123 MAIN ST", ["Shell"], [], name_field) == "|JOES|123 MAIN ST| unknown"
  expect outcome("GYM 360 ELM ST", ["Gym"], ["Gym 360"], name_field)
    == "|GYM|360 ELM ST| Gym or Gym 360"
}

test "what follows a name field changes neither verdict nor group" (
  name: Fragments,
  town: Fragments,
) {
  field = joined(name + [:word(:blue)]) + each("", " ", "  ", " *")
  layout = Layout.name(field.char_count())

  // An accent straight after the field's last letter is part of the field.
  rest = (if field.ends_with("blue") { "X" } else { "" }) + joined(town)
  expect judgment(layout, field + rest) == judgment(layout, field)
}

// ---- Codes ----

fn before_codes_with(prefixes: [Str], text: Str, count: Count = 1) -> Text {
  Layout.codes(count).judged_part(Spelling(text), sample_lists(prefixes: prefixes))
}

test "codes never start inside an opening prefix, with its punctuation or without" {
  prefixes: [Str] = ["SQ *", "PAYPAL *", each("AMAZON PAY", "Amazon Pay *", "AMAZONPAY")]
  text = each("", "SQ *", "SQ ", " paypal sq*") + each("AMAZON PAY", "Amázon  pay ", "PAYPAL SQ")
  expect before_codes_with(prefixes, text) == text
  expect before_codes_with(prefixes, "{text} US", 2) == "{text} US"
  expect before_codes_with(prefixes, "{text} US") == "{text} "
}

test "a prefix protects nothing unless it opens the description and ends a word" {
  prefixes: [Str] = ["SQ *", "AMAZON PAY", "APPLE PA", "PAY NOW"]
  start = each("JOES AMAZON ", "SQAMAZON ", "SQ *JOES AMAZON ", "APPLE ")
  expect before_codes_with(prefixes, "{start}PAY") == start
  expect before_codes_with(prefixes, "AMAZON PAY NOW") == "AMAZON PAY "
}

test "the longest opening prefix doesn't hide another from the codes" {
  prefixes: [Str] = ["PAYPAL *", "PAYPAL *EBAY", "EBAY PAY *"]
  expect before_codes_with(prefixes, "PAYPAL *EBAY PAY") == "PAYPAL *EBAY PAY"
}

test "which codes end a description changes neither verdict nor group" (
  name: Fragments,
  last: ShortWord,
) {
  start = joined(name + [:word(last)])
  codes = each(" BLU ELL", " SAN FR", "  lo\u{a0}ndo ", " 00421 98101")
  expect judgment(:codes(2), start + codes) == judgment(:unstated(none), start)
}

type Stack = List<ShortName> where 1 <= it.size <= 3

test "nothing but prefixes is judged whole, however many codes there should be" (
  stack: Stack,
  unused: Stack,
) {
  prefixes = (stack + unused).map(name => "{spaced(name)} *")
  text = stack.map(name => spaced(name)).join(each(" ", " * "))
  expect before_codes_with(prefixes.map(prefix => prefix[..]), text, each(1, 2, 3)) == text
}

// ---- Every layout ----

test "under any layout, the pieces are those that were judged, and give back the description" (
  fragments: Fragments,
  size: Width,
) {
  text = joined(fragments)
  layout = each(Layout.name(size), Layout.codes(1 + size % 3), Layout.whole(size))
  judged = Spelling(layout.judged_part(Spelling(text), blue_lists()))
  found = labeled(text, blue_lists(), layout)
  expect found.pieces.cells().join("") == text
  expect found.pieces.cells()[..6] == pieces.cut(judged, found.cuts).cells()[..6]
  expect key_of(found.pieces.merchant.text) == found.name
}
