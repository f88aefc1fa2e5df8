import ./generated { IntermediaryText, Name, unspaced }
import ./samples { labeled, outcome, sample_lists }

test "a longer name overrules or stops one that ends at a marked branch" {
  expect outcome("APPLE STORE 123 HWY 101 YORK", ["Apple"], ["Apple Store"])
    == "|APPLE STORE|123 HWY 101|YORK other Apple Store"
  expect outcome("CHINA NO 1 BUFFET HWY 101 YORK", ["China"], ["China No 1 Buffet"])
    == "|CHINA|NO 1 BUFFET HWY 101|YORK China or China No 1 Buffet"
}

test "an unmarked number before a marked branch and its address stays in the name" {
  expect outcome("STUDIO 54 #12 HWY 101", ["Studio"]) == "|STUDIO 54|12|HWY 101 unknown"
}

table ClearBranch | text: Str {
  marked          | "#7"
  long            | "1234"
  after_word      | "STORE 12"
  lettered        | "T-1234"
  reference       | "*2K3LM1"
}

table Street | text: Str {
  plain      | " MAIN ST"
  ordinal    | " 42ND ST"
  numbered   | " TERMINAL 5"
  lettered   | " HALL B2"
}

type Streets = List<Street> where it.size <= 3

test "a partner is matched whatever address follows its branch number" (
  name: Name,
  intermediary: IntermediaryText,
  branch: ClearBranch,
  streets: Streets,
) {
  truth = "THE{unspaced(name)}"
  address = streets.map(street => street.text).join("") + each("", " YORK", " DUBLIN 2", " CORK 4")
  text = "{intermediary.text}{truth} {branch.text}{address}"
  expect labeled(text, sample_lists([truth])).verdict.partner() == truth
}

table MarkedBranch | mark: Str | text: Str {
  hash             | " #"      | "7"
  after_word       | " "       | "STORE 5"
  both             | " "       | "UNIT #1234"
  star             | "*"       | "12"
  reference        | " *"      | "2K3LM1"
}

type AddressPart = street(Street) | number(u16) | zip_code | phone
type Address = List<AddressPart> where it.size <= 4

fn AddressPart.text(self) -> Text {
  match self {
    :street(street) => street.text
    :number(number) => " {number}"
    :zip_code => " 98101"
    :phone => " 555-0199"
  }
}

test "a marked branch ends a name, listed or not, whatever unmarked numbers follow it" (
  name: Name,
  branch: MarkedBranch,
  street: Street,
  parts: Address,
) {
  truth = "THE{unspaced(name)}{each("", " 360 YOGA", " NO 1 BAR")}"
  address = street.text + parts.map(part => part.text()).join("")
  text = "{truth}{branch.mark}{branch.text}{address}"
  for (partner, verdict) in [(copy truth, "{truth} in_full"), ("Another", "unknown")] {
    expect outcome(text, [partner]) == "|{truth}|{branch.text}|{address.trim()} {verdict}"
    expect outcome("{text} YORK", [partner]) == "|{truth}|{branch.text}{address}|YORK {verdict}"
  }
}

table Number | text: Str {
  dashed     | "800-555-0199"
  dotted     | "800.555.0199"
  spaced     | "800 555 0199"
  bracketed  | "1 (800) 555-0199"
  local      | "555 0199"
  foreign    | "44 20 7946 0958"
  short      | "12-3"
}

test "a number that goes straight on is all one branch, whatever its mark and whatever follows" (
  name: Name,
  number: Number,
  street: Street,
  parts: Address,
) {
  truth = "THE{unspaced(name)}"
  mark = each(" *", "*", " #")
  address = street.text + parts.map(part => part.text()).join("")
  for (partner, verdict) in [(copy truth, "{truth} in_full"), ("Another", "unknown")] {
    expect outcome("{truth}{mark}{number.text}{address}", [partner])
      == "|{truth}|{number.text}|{address.trim()} {verdict}"
  }
}
