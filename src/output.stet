// The rows of the labeled file.

import ./matching { Label, Verdict }
import ./pieces
import ./spelling { Spelling }

pub table Status    | needs_alias: Bool {
  partner           | false
  partner_shortened | false
  ambiguous         | true
  unknown           | true
  not_partner       | false
  no_merchant       | false
}

pub fn status_of(verdict: Verdict) -> Status {
  match verdict {
    :listed(merchant, _) if not merchant.is_partner => :not_partner
    :listed(_, :in_full) => :partner
    :listed(_, :shortened) => :partner_shortened
    :ambiguous(_) => :ambiguous
    :unknown => :unknown
    :no_merchant => :no_merchant
  }
}

// The names begin with split_, since the records may have a merchant or a town of their own.
pub fn added_columns() -> List<Text> {
  names: List<Text> = ["status", "partner"]
  (names + pieces.column_names).map(name => "split_{name}")
}

// Returns the record, followed by the cells for `added_columns`.
pub fn labeled_row(record: [Text], description: Spelling, label: Label) -> List<Text> {
  claim result.size == record.size + 11 and result[..record.size] == record
  claim result[record.size + 2..].join("") == description.text

  // Only a match with a partner puts an id in the partner column.
  claim if label.verdict is :listed(merchant, _) and merchant.is_partner {
    result[record.size + 1] == merchant.id
  } else {
    result[record.size + 1] == ""
  }

  var row = copy record
  row.push(status_of(label.verdict).name)
  row.push(label.verdict.partner() else "")
  row.append(pieces.cut(description, label.cuts).cells())
  row
}
