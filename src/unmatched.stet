// Groups the records that have no partner, so that staff can add the most useful aliases first.

import csv
import ./matching { Label }
import ./output { Status }
import ./pieces
import ./spelling { Key, Spelling }

// The unmatched records that have one status and one merchant name.
pub data Group {
  status: Status,
  key: Key,
  name: Text,     // as the first record spells it
  example: Text,  // the first record's description
  records: Size = 0,
  candidates: List<Text> = [],  // the listed merchants that fit
}

pub type Tally { groups: List<Group> = [], positions: Map<(Status, Key), Size> = Map() }

pub fn Tally.new() -> Tally { Tally {} }

pub spec fn Tally.records(self) -> Int { @groups.sum(group => group.records) }

pub fn Tally.add(edit self, description: Spelling, label: Label) {
  claim @records() == (old self).records() + if label.verdict.partner() is none { 1 } else { 0 }

  if label.verdict.partner() is not none { return }
  status = output.status_of(label.verdict)
  at = copy @positions.get_or_insert((status, copy label.name), @groups.size)
  if at == @groups.size {
    name = pieces.cut(description, label.cuts).merchant.text
    @groups.push(Group { status, key: label.name, name, example: description.text })
  }

  edit group = @groups[at]
  group.records += 1
  match label.verdict {
    :listed(merchant, _) => group.candidates.push_unique(merchant.id)
    :ambiguous(ids) => for id in ids { group.candidates.push_unique(id) }
    :unknown | :no_merchant => {}
  }
}

pub fn Tally.ranked(self) -> List<Group> {
  claim result.sum(group => group.records) == @records()
  claim every at in 1..result.size {
    if result[at - 1].status.needs_alias == result[at].status.needs_alias {
      result[at - 1].records >= result[at].records
    } else {
      result[at - 1].status.needs_alias
    }
  }

  var groups = @groups.sorted_by(group => (Int(group.status), group.key[..]))
  groups.sort_by(group => (not group.status.needs_alias, -group.records))
  groups
}

// Staff open this in a spreadsheet, which mustn't run a description as a formula, and which needs
// the byte-order mark to show accents.
pub fn report(groups: [Group]) -> Text {
  var writer =
    csv.Writer.for_people(',', [:general, :words, :words, :words, :words], line_ending: :lf)
  writer.write_row(["records", "status", "name", "candidates", "example"])
  for group in groups {
    candidates = group.candidates.sorted().join("; ")
    writer.write_row(["{group.records}", group.status.name, group.name, candidates, group.example])
  }

  "\u{feff}{writer.take_text()}"
}
