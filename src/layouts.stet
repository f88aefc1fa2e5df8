// How each source lays out its descriptions, and what that means for judging them.

import unicode
import ./cutoff { Count, Cutoff }
import ./fields
import ./lists { Lists }
import ./matching { Label }
import ./sheet { Sheet }
import ./spelling { Spelling }

pub type Layout =
  | unstated(width: Count?)  // The source has no layout, so --width applies.
  | name(size: Count)
  | codes(count: Count)
  | whole(size: Count)

// Returns the start of the description, which alone decides its status, partner and group.
pub fn Layout.judged_part(self, description: Str) -> Str {
  from description

  match self {
    :unstated(_) | :whole(_) => description
    :name(size) => fields.name_field(description, size)
    :codes(count) => fields.before_codes(description, count)
  }
}

// Returns the rules by which that part is judged.
pub fn Layout.cutoff(self, shortest: Count) -> Cutoff {
  match self {
    :unstated(width) => Cutoff { shortest, width }
    :name(size) => Cutoff { shortest, width: size, towns: :absent }
    :codes(_) => Cutoff { shortest }
    :whole(size) => Cutoff { shortest, width: size }
  }
}

// Labels the judged part. A very short town is weak evidence, so it's tried last.
pub fn Layout.label(self, judged: Spelling, lists: Lists, shortest: Count) -> Label {
  cutoff = @cutoff(shortest)
  usual = matching.label(judged, lists, cutoff)
  if self is not :whole(_)
      or usual.verdict is not :unknown
      or cutoff.applied_to(judged).room is not :full {
    return usual
  }

  with_short_town = matching.label(judged, lists, Cutoff { ..cutoff, towns: :however_short })
  if with_short_town.verdict is :unknown | :no_merchant { usual } else { with_short_town }
}

// The blank source stands for all those that have no row of their own.
pub type Layouts { by_source: Map<Text, Layout> = Map() }

pub fn Layouts.new() -> Layouts { Layouts {} }

pub fn Layouts.read(path: Path) -> Layouts {
  var sheet = Sheet.open(path), by_source = Map<Text, Layout>()
  source_column = sheet.column("source")
  kind = sheet.column("kind")
  size = sheet.column("size")
  while sheet.next_filled_row() {
    source = unicode.trim(sheet.row()[source_column])
    if by_source.has(source) { fail sheet.row_problem("this source already has a layout") }
    by_source[source] = layout_in(sheet, kind, size)
  }

  Layouts { by_source }
}

fn layout_in(sheet: Sheet, kind_column: Size, size_column: Size) -> Layout {
  size = parse_size(unicode.trim(sheet.row()[size_column]))
    else fail sheet.row_problem("the size isn't a whole number from 1 up")
  match unicode.trim(sheet.row()[kind_column]) {
    "name" => :name(size)
    "codes" => :codes(size)
    "whole" => :whole(size)
    else => fail sheet.row_problem("the kind isn't name, codes or whole")
  }
}

fn parse_size(text: Str) -> Count? { Count.of(try text.to_int()) }

pub spec fn Layouts.is_empty(self) -> Bool { @by_source.is_empty() }

pub fn Layouts.names_a_source(self) -> Bool { @by_source.any((source, _) => not source.is_empty()) }

pub fn Layouts.find(self, source: Str) -> Layout? {
  @by_source.get(unicode.trim(source)) else @by_source.get("")
}
