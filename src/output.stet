// The rows of the labeled file.

import ./labels { Label, Verdict }
import ./pieces
import ./spelling { Spelling }

pub table Status    | needs_alias: Bool {
  partner           | false
  partner_shortened | false
  ambiguous         | true
  unknown           | true
  not_partner       | false
  no_merchant       | false
}

pub fn status_of(verdict: Verdict) -> Status {
  // Only a record that no merchant was settled for is waiting for an alias.
  claim result.needs_alias == (verdict is :ambiguous(_) | :unknown)

  match verdict {
    :listed(merchant, _) if not merchant.is_partner => :not_partner
    :listed(_, :in_full) => :partner
    :listed(_, :shortened) => :partner_shortened
    :ambiguous(_) => :ambiguous
    :unknown => :unknown
    :no_merchant => :no_merchant
  }
}

// The names begin with split_, since the records may have a merchant or a town of their own.
pub fn added_columns() -> List<Text> {
  names: List<Text> = ["status", "partner"]
  (names + pieces.column_names).map(name => "split_{name}")
}

// Returns the record, followed by the cells for `added_columns`.
pub fn labeled_row(record: [Text], description: Spelling, label: Label) -> List<Text> {
  claim result.size == record.size + 11 and result[..record.size] == record
  claim result[record.size + 2..].join("") == description.text

  // The status cell has the README's word for the verdict.
  claim result[record.size] == match label.verdict {
    :listed(merchant, :in_full) if merchant.is_partner => "partner"
    :listed(merchant, :shortened) if merchant.is_partner => "partner_shortened"
    :listed(_, _) => "not_partner"
    :ambiguous(_) => "ambiguous"
    :unknown => "unknown"
    :no_merchant => "no_merchant"
  }

  // Only a match with a partner puts an id in the partner column.
  claim if label.verdict is :listed(merchant, _) and merchant.is_partner {
    result[record.size + 1] == merchant.id
  } else {
    result[record.size + 1] == ""
  }

  // Each piece's cell has the letters that the label gave to that piece.
  claim result[record.size + 3] == description.text_between(0, label.cuts.merchant)
  claim result[record.size + 5] == description.text_between(label.cuts.merchant, label.cuts.branch)
  claim result[record.size + 7] == description.text_between(label.cuts.branch, label.cuts.town)
  claim result[record.size + 9] == description.text_between(label.cuts.town, description.size())

  var row = copy record
  row.push(status_of(label.verdict).name)
  row.push(label.verdict.partner() else "")
  row.append(pieces.cut(description, label.cuts).cells())
  row
}
