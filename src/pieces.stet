// Cuts a description into its labeled pieces.

import ./spelling { Spelling }

// The letter at which each piece starts. The intermediary starts at 0, and any piece may be empty.
pub data Cuts { merchant: Size, branch: Size, town: Size } where merchant <= branch <= town

// A piece, and the spaces and punctuation before it. Both are empty if the piece is missing.
pub data Piece { separator: Text, text: Text }

pub data Pieces { intermediary: Piece, merchant: Piece, branch: Piece, town: Piece, ending: Text }

pub const column_names: List<Text> = [
  "before_intermediary", "intermediary", "before_merchant", "merchant", "before_branch", "branch",
  "before_town", "town", "ending",
]

// The cells for `column_names`.
pub fn Pieces.cells(self) -> List<Text> {
  [
    @intermediary.separator,
    @intermediary.text,
    @merchant.separator,
    @merchant.text,
    @branch.separator,
    @branch.text,
    @town.separator,
    @town.text,
    @ending,
  ]
}

pub fn cut(description: Spelling, cuts: Cuts) -> Pieces {
  claim result.cells().join("") == description.text

  Pieces {
    intermediary: piece_between(description, 0, cuts.merchant),
    merchant: piece_between(description, cuts.merchant, cuts.branch),
    branch: piece_between(description, cuts.branch, cuts.town),
    town: piece_between(description, cuts.town, description.size()),
    ending: description.gap_before(description.size()),
  }
}

fn piece_between(description: Spelling, start: Size, end: Size) -> Piece {
  Piece {
    separator: if start == end { "" } else { description.gap_before(start) },
    text: description.text_between(start, end),
  }
}
