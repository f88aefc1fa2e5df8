import ./generated { Ending, Opening }
import ./layouts { Layout }
import ./samples { grouped, labeled, no_layout, sample_lists }
import ./spelling { key_of }

fn groups_of(texts: [Str], layout: Layout = no_layout) -> List<Group> {
  grouped(texts, sample_lists(["Blue Bottle"], ["Blue Botany"]), layout)
}

fn ranking(texts: [Str], layout: Layout = no_layout) -> List<Text> {
  groups_of(texts, layout).map(group => "{group.records} {group.status.name} {group.name}")
}

test "a merchant's records are grouped across intermediaries, branches and towns" {
  expect ranking(["ZED", "Joe's #1 York", "BLUE BOTTLE", "SQ *JOES LONDON", "ABE", "JOES 1234"])
    == ["3 unknown Joe's", "1 unknown ABE", "1 unknown ZED"]
  expect ranking([]).is_empty()
}

test "a name's shortened forms count toward it" {
  groups = groups_of(["ZED", "JOES PIZYORK", "ZED", "JOES PIZZERIA", "JOES PIZZE 12"])
  expect groups.map(group => (group.records, group.name)) == [(3, "JOES PIZZERIA"), (2, "ZED")]
  expect groups[0].shortened_forms == ["JOES PIZZE", "JOES PIZ"]
}

test "a name keeps its own group if the longer alias wouldn't match it" {
  expect ranking(["JOES PIZZ", "JOES PIZZA", "JOES PIZZERIA"]).size == 3
  expect ranking(["JOES", "JOES PIZZA"]).size == 2
  expect ranking(["SQ *SAN FRANC", "SAN FRANCISCO SOUP"]).size == 2
  expect ranking(["JOES PIZZ", "JOES PIZZA"], :unstated(22)).size == 2
  expect ranking(["BLUE BOT", "BLUE BOTS"]) == ["1 ambiguous BLUE BOT", "1 unknown BLUE BOTS"]
}

test "groups that need no alias come last, however large they are" {
  expect ranking(["SQ *", "PAYPAL *", "SP *", "BLUE BOTANY", "BLUE BOTANY", "BLUE BOT"])
    == ["1 ambiguous BLUE BOT", "3 no_merchant ", "2 not_partner BLUE BOTANY"]
}

test "the report names the candidates, and can't run as a formula" {
  expect report(groups_of(["BLUE BOT YORK", "=cmd()", "BLUE BOT"])) == """
    \u{feff}records,status,name,shortened_forms,candidates,example
    "2","ambiguous","BLUE BOT","","Blue Botany; Blue Bottle","BLUE BOT YORK"
    "1","unknown","cmd","","","'=cmd()"

    """
}

type Word = joe | joes | pizza | pizzeria | bar
type Purchase { words: [Word; 2], is_through_square: Bool, has_branch: Bool, has_town: Bool }

fn Purchase.text(self) -> Text {
  (if @is_through_square { "SQ *" } else { "" })
    + "{@words[0].name} {@words[1].name}"
    + (if @has_branch { " #12" } else { "" })
    + (if @has_town { " YORK" } else { "" })
}

test "a group's name, added as an alias, matches as many records as it promised" (
  purchases: List<Purchase>,
) {
  texts = purchases.map(purchase => purchase.text())
  groups = groups_of(texts.map(text => text[..]))
  expect groups.sum(group => group.records) == texts.size

  lists = sample_lists(groups.map(group => group.name[..]))
  partners = texts.filter_map(text => labeled(text, lists).verdict.partner().map(id => copy id))
  for group in groups {
    expect partners.count(id => id == group.name) == group.records
  }
}

// Names that start one another, in a line and in a fork.
table Stray | text: Str {
  stem      | "SUBWAY"
  cut_off   | "SUBWAY TI"
  tile      | "SUBWAY TILE"
  company   | "SUBWAY TILE CO"
  fork      | "SUBWAY TIMES"
}

type Copies = Int where 0 <= it <= 3

test "a group is named after its commonest form, and a name joins one wherever it may" (
  copies: [Copies; 5],
) {
  texts = Stray.all.flat_map(stray => List.filled(copies[Int(stray)], stray.text))
  groups = groups_of(texts)
  for group in groups {
    own = texts.count(text => text == group.name)
    forms = group.shortened_forms.map(form => texts.count(text => text == form))
    expect forms.all(records => records <= own)
    expect group.records == own + forms.sum()

    longer = groups.filter(other => other.name != group.name and other.name.starts_with(group.name))
    if longer is [only] { expect own > texts.count(text => text == only.name) }
    for form in group.shortened_forms {
      expect groups.count(other => other.name.starts_with(form)) == 1
    }
  }
}

type Kept = Int where 3 <= it <= 17
type Width = Int where 8 <= it <= 24

// The network keeps the start of the name, adds the rest, and then cuts that to fit the field.
type CrampedPurchase { opening: Opening, words: [Word; 2], kept: Kept, ending: Ending }
type CrampedPurchases = List<CrampedPurchase> where it.size <= 16

fn CrampedPurchase.text(self, width: Width?) -> Text {
  name = "{@words[0].name} {@words[1].name}"
  text = "{@opening.text}{name.first_bytes(@kept)}{@ending.text}"
  text.first_bytes(width else text.size)
}

// Staff add one alias at a time, and it may match other groups' records too.
test "a group's name matches each of its records, though they're cut off or run into the town" (
  purchases: CrampedPurchases,
  width: Width?,
) {
  layout = Layout.unstated(if each(true, false) { width } else { none })
  texts = purchases.map(purchase => purchase.text(width))
  before = sample_lists(["Blue Bottle"], ["Blue Botany"])
  for group in groups_of(texts.map(text => text[..]), layout) {
    if not group.status.needs_alias { continue }
    keys = (group.shortened_forms + [group.name]).map(name => key_of(name))
    members = texts.filter(text => {
      label = labeled(text, before, layout)
      label.verdict is :unknown and keys.any(key => key == label.name)
    })

    expect members.size == group.records
    after = sample_lists(["Blue Bottle", "added|{group.name}"], ["Blue Botany"])

    // All that's left of BAR may be its B, which in a full field could be a listed name, cut off.
    is_rivaled = group.name == "b" and layout != no_layout
    for text in members {
      verdict = labeled(text, after, layout).verdict
      if is_rivaled {
        expect verdict == :ambiguous(["Blue Botany", "Blue Bottle", "added"])
      } else {
        expect verdict.partner() == "added"
      }
    }
  }
}

test "an alias doesn't settle a record that may be a longer listed name, cut off" {
  texts: [Str] = ["BLUE BOT YORK", "BLUE BOTYORK", "SQ *BLUE BOT #123 YORK"]
  expect ranking(texts) == ["3 ambiguous BLUE BOT"]

  lists = sample_lists(["Blue Bottle|BLUE BOT"], ["Blue Botany"])
  expect texts.map(text => {
    output.status_of(labeled(text, lists, :unstated(22)).verdict)
  }) == [:partner, :ambiguous, :ambiguous]
}

test "one letter that ends a full field isn't settled by an alias, if listed names start so" {
  lists = sample_lists(["Blue Bottle", "B"])
  expect labeled("PAYPAL *SQ*B", lists, :unstated(12)).verdict == :ambiguous(["B", "Blue Bottle"])
}
