// Why merging in one pass, from the last name back to the first, puts every group in the right row.

part of unmatched

spec fn Group.comes_before(self, other: Group) -> Bool {
  Int(@status) < Int(other.status) or (@status == other.status and @key < other.key)
}

spec fn is_descending(rows: [Group]) -> Bool {
  every i in 0..rows.size {
    every j in i + 1..rows.size { rows[j].comes_before(rows[i]) }
  }
}

proof fn starts_those_between(key: [u8], between: [u8], longer: [u8]) {
  claim if key <= between <= longer and longer.starts_with(key) { between.starts_with(key) }
}

// The names that start with a key are together in sorted order, so only the last two rows matter.
proof fn joins_only_the_last(group: Group, rows: [Group], done: [Group]) {
  require is_descending(rows), is_merged_from(rows, done)
  require every later in done { group.comes_before(later) }
  claim every row in rows { group.comes_before(row) }
  claim every i in 0..rows.size {
    every j in i..rows.size {
      if group.could_join(rows[i]) { group.could_join(rows[j]) }
    }
  }

  prove every i in 0..rows.size {
    every j in i..rows.size {
      if group.could_join(rows[i]) { group.could_join(rows[j]) }
    }
  } by {
    starts_those_between(group.key, rows[j].key, rows[i].key)
  }
}

proof fn same_records_in(a: Group, a_rows: [Group], b: Group, b_rows: [Group], groups: [Group]) {
  require every group in groups { group.belongs_in(a, a_rows) == group.belongs_in(b, b_rows) }
  claim records_in(a, a_rows, groups) == records_in(b, b_rows, groups)
}

// A new row sorts before every name that's done, so none of those could have joined it.
proof fn merged_by_keeping(group: Group, rows: [Group], done: [Group]) {
  require is_merged_from(rows, done), group.shortened_records == 0
  require every later in done { group.comes_before(later) }
  claim is_merged_from(rows + [group], [group] + done)

  prove every later in done {
    not later.could_join(group) and not later.is_named_like(group)
  }
}

// Joining changes no row's name or its own records, so every other group belongs where it did.
proof fn merged_by_joining(group: Group, rows: [Group], after: [Group], done: [Group]) {
  require is_merged_from(rows, done), rows.size > 0, after.size == rows.size
  require every row in rows { group.comes_before(row) }
  require group.records <= rows[rows.size - 1].own_records()
  require every at, row in rows {
    is_last = at == rows.size - 1
    group.could_join(row) == is_last
      and after[at].is_named_like(row)
      and after[at].name == row.name
      and after[at].own_records() == row.own_records()
      and after[at].records == row.records + if is_last { group.records } else { 0 }
  }

  claim is_merged_from(after, [group] + done)

  prove every at, row in after {
    every later in done {
      later.belongs_in(row, after) == later.belongs_in(rows[at], rows)
    }
  }

  prove every at, row in after { records_in(row, after, [group] + done) == row.records } by {
    same_records_in(row, after, rows[at], rows, done)
  }
}

proof fn merged_in_any_order(
  rows: [Group],
  other_rows: [Group],
  groups: [Group],
  other_groups: [Group],
) {
  require is_merged_from(rows, groups),
    is_permutation(rows, other_rows),
    is_permutation(groups, other_groups)
  claim is_merged_from(other_rows, other_groups)

  prove every row in rows { records_in(row, other_rows, other_groups) == row.records } by {
    same_records_in(row, other_rows, row, rows, groups)
  }
}
