import ./cutoff { Cutoff }
import ./samples { sample_lists }

fn groups_of(texts: [Str], cutoff: Cutoff = Cutoff {}) -> List<Group> {
  lists = sample_lists(["Blue Bottle"], ["Blue Botany"])
  var tally = Tally()
  for text in texts {
    description = Spelling(text)
    tally.add(description, matching.label(description, lists, cutoff))
  }

  tally.ranked()
}

fn ranking(texts: [Str], cutoff: Cutoff = Cutoff {}) -> List<Text> {
  groups_of(texts, cutoff).map(group => "{group.records} {group.status.name} {group.name}")
}

test "a merchant's records are grouped across intermediaries, branches and towns" {
  expect ranking(["ZED", "Joe's #1 York", "BLUE BOTTLE", "SQ *JOES LONDON", "ABE", "JOES 1234"])
    == ["3 unknown Joe's", "1 unknown ABE", "1 unknown ZED"]
  expect ranking([]).is_empty()
}

test "groups that need no alias come last, however large they are" {
  expect ranking(["SQ *", "PAYPAL *", "SP *", "BLUE BOTANY", "BLUE BOTANY", "BLUE BOT"])
    == ["1 ambiguous BLUE BOT", "3 no_merchant ", "2 not_partner BLUE BOTANY"]
}

test "the report names the candidates, and can't run as a formula" {
  expect report(groups_of(["BLUE BOT YORK", "=cmd()", "BLUE BOT"])) == """
    \u{feff}records,status,name,candidates,example
    "2","ambiguous","BLUE BOT","Blue Botany; Blue Bottle","BLUE BOT YORK"
    "1","unknown","cmd","","'=cmd()"

    """
}
