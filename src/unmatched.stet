// Groups the records that have no partner, so that staff can add the most useful aliases first.

part proofs/unmatched

import csv
import ./cutoff { Cutoff }
import ./lists { Lists }
import ./evidence
import ./labels { Label }
import ./output { Status }
import ./pieces
import ./spelling { Key, Spelling }
import ./terms

// The unmatched records that have one status and one merchant name, or shortened forms of it.
pub data Group {
  status: Status,
  key: Key,
  name: Text,     // as the first record spells it
  example: Text,  // the first record's description
  records: Size = 0,
  shortened_records: Size = 0,  // how many of those have a shortened form
  candidates: List<Text> = [],  // the listed merchants that fit
  shortened_forms: List<Text> = [],
  may_be_shortened: Bool = true,  // An alias that's longer than the name would match every record.
}

fn Group.own_records(self) -> Int { @records - @shortened_records }

pub type Tally { groups: List<Group> = [], positions: Map<(Status, Key), Size> = Map() }
  // There's one group for each status and name, and `positions` finds it.
  claim every at, group in @groups { @positions.get((group.status, group.key)) == at }
  claim every name, at in @positions {
    at < @groups.size and @groups[at].status == name.0 and @groups[at].key == name.1
  }
  // Names are merged only as they're ranked.
  claim every group in @groups { group.shortened_records == 0 }

pub fn Tally.new() -> Tally {
  claim result.groups.is_empty()

  Tally {}
}

pub spec fn Tally.records(self) -> Int { @groups.sum(group => group.records) }

pub spec fn Tally.records_of(self, status: Status, key: [u8]) -> Int {
  @groups.sum(group => if group.status == status and group.key == key { group.records } else { 0 })
}

// `description` is the part that was judged, and `example` is all of it.
pub fn Tally.add(
  edit self,
  description: Spelling,
  label: Label,
  lists: Lists,
  cutoff: Cutoff,
  example: Str,
) {
  claim @records() == (old self).records() + if label.verdict.partner() is none { 1 } else { 0 }

  // The record is counted under its own status and merchant name, and under no other.
  claim every status: Status {
    every key: Key {
      is_its_own = status is not (:partner | :partner_shortened)
        and status == output.status_of(label.verdict)
        and key == label.name
      @records_of(status, key)
        == (old self).records_of(status, key) + if is_its_own { 1 } else { 0 }
    }
  }

  // A group keeps the name that its first record gave it.
  claim every at, group in @groups {
    if (old @groups).get(at) is some(earlier) {
      group.key == earlier.key and group.name == earlier.name
    } else {
      group.key == label.name
        and group.name == description.text_between(label.cuts.merchant, label.cuts.branch)
    }
  }

  // A group can be taken for a shortened name only if each of its records can.
  claim every at, group in @groups {
    if group.may_be_shortened {
      (at >= (old @groups).size or (old @groups)[at].may_be_shortened)
        and if label.verdict is :unknown and group.status is :unknown and group.key == label.name {
          terms.is_enough_for_shortened(description, label.cuts, lists, cutoff)
        }
    }
  }

  if label.verdict.partner() is not none { return }
  status = output.status_of(label.verdict)
  at = copy @positions.get_or_insert((status, copy label.name), @groups.size)
  if at == @groups.size {
    name = pieces.cut(description, label.cuts).merchant.text
    @groups.push(Group { status, key: label.name, name, example })
  }

  edit group = @groups[at]
  group.records += 1
  if not evidence.may_be_shortened(description, label.cuts, lists, cutoff) {
    group.may_be_shortened = false
  }

  match label.verdict {
    :listed(merchant, _) => group.candidates.push_unique(merchant.id)
    :ambiguous(ids) => for id in ids { group.candidates.push_unique(id) }
    :unknown | :no_merchant => {}
  }
}

spec fn Group.is_named_like(self, other: Group) -> Bool {
  @status == other.status and @key == other.key
}

spec fn Group.could_join(self, longer: Group) -> Bool {
  @status is :unknown
    and longer.status is :unknown
    and @may_be_shortened
    and longer.key.starts_with(@key)
}

// A name's records belong in its own row, or else in the only row that it could be a shortened form
// of, if that row's name has as many.
spec fn Group.belongs_in(self, row: Group, rows: [Group]) -> Bool {
  @is_named_like(row)
    or (@could_join(row) and @records <= row.own_records() and every other in rows {
      if @could_join(other) { other.is_named_like(row) }
    })
}

spec fn records_in(row: Group, rows: [Group], groups: [Group]) -> Int {
  groups.sum(group => if group.belongs_in(row, rows) { group.records } else { 0 })
}

// Each group belongs in one row, and each row is named after a group and counts those that belong
// in it.
spec fn is_merged_from(rows: [Group], groups: [Group]) -> Bool {
  has_distinct_names(rows)
    and (every group in groups {
      any row in rows { group.belongs_in(row, rows) }
    })
    and (every row in rows {
      any group in groups {
        group.is_named_like(row) and group.name == row.name and group.records == row.own_records()
      }
    })
    and every row in rows { row.records == records_in(row, rows, groups) }
}

// No row is left by itself that could be a shortened form of just one other, and has no more
// records.
spec fn is_fully_merged(rows: [Group]) -> Bool {
  every row in rows {
    every longer in rows {
      if row.could_join(longer)
          and not row.is_named_like(longer)
          and row.own_records() <= longer.own_records() {
        any other in rows {
          row.could_join(other) and not row.is_named_like(other) and not longer.is_named_like(other)
        }
      }
    }
  }
}

spec fn has_distinct_names(groups: [Group]) -> Bool {
  every i in 0..groups.size {
    every j in i + 1..groups.size { not groups[i].is_named_like(groups[j]) }
  }
}

pub fn Tally.ranked(self) -> List<Group> {
  claim is_merged_from(result, @groups) and is_fully_merged(result)
  claim result.sum(group => group.records) == @records()
  claim every at in 1..result.size {
    if result[at - 1].status.needs_alias == result[at].status.needs_alias {
      result[at - 1].records >= result[at].records
    } else {
      result[at - 1].status.needs_alias
    }
  }

  // No name that's counted in a row has more records than the row's own name.
  claim every row in result {
    every form in @groups {
      every own in @groups {
        if form.belongs_in(row, result) and own.is_named_like(row) { form.records <= own.records }
      }
    }
  }

  var groups = with_shortened_forms_merged(@groups)
  spec merged = groups
  groups.sort_by(
    group => (not group.status.needs_alias, -group.records, Int(group.status), group.key[..])
  )
  proof merged_in_any_order(merged, groups, @groups, @groups)
  groups
}

// Merges an unknown name into a longer one that it starts, if there's only one, since a single
// alias would then match both. A name with more records is likelier to be a merchant of its own.
fn with_shortened_forms_merged(groups: [Group]) -> List<Group> {
  proved require has_distinct_names(groups)
  proved require every group in groups { group.shortened_records == 0 }
  claim result.sum(group => group.records) == groups.sum(group => group.records)
  claim is_merged_from(result, groups)
  claim is_fully_merged(result)

  // Going backward in this order, the longer names that a name starts are the last that were kept.
  in_order = groups.sorted_by(group => (Int(group.status), group.key[..]))
  var kept = List<Group>()
  prove has_distinct_names(in_order)
  prove every i in 0..in_order.size {
    every j in i + 1..in_order.size { in_order[i].comes_before(in_order[j]) }
  }

  for at, group in reverse in_order {
    invariant kept.sum(row => row.records) == in_order[at..].sum(done => done.records)
    invariant is_descending(kept)
    invariant is_fully_merged(kept)
    invariant is_merged_from(kept, in_order[at..])

    spec before = kept
    spec done = in_order[at + 1..]
    prove in_order[at..] == [group] + done
    prove every later in done { group.comes_before(later) }
    proof joins_only_the_last(group, before, done)
    if kept.last_items(2).count(longer => group.is_shortened_form_of(longer)) == 1
        and group.records <= kept[kept.size - 1].own_records() {
      edit longer = kept[kept.size - 1]
      longer.records += group.records
      longer.shortened_records += group.records
      longer.shortened_forms.push(group.name)
      proof merged_by_joining(group, before, kept, done)
    } else {
      kept.push(group)
      proof merged_by_keeping(group, before, done)
    }
  }

  proof merged_in_any_order(kept, kept, in_order, groups)

  kept
}

fn Group.is_shortened_form_of(self, longer: Group) -> Bool {
  @status is :unknown
    and longer.status is :unknown
    and @may_be_shortened
    and longer.key.starts_with(@key)
}

// Staff open this in a spreadsheet, which mustn't run a description as a formula, and which needs
// the byte-order mark to show accents.
pub fn report(groups: [Group]) -> Text {
  var writer =
    csv.Writer.for_people(',', [:general, :words, :words, :words, :words, :words], line_ending: :lf)
  writer.write_row(["records", "status", "name", "shortened_forms", "candidates", "example"])
  for group in groups {
    writer.write_row([
      "{group.records}",
      group.status.name,
      group.name,
      group.shortened_forms.join("; "),
      group.candidates.sorted().join("; "),
      group.example,
    ])
  }

  "\u{feff}{writer.take_text()}"
}
