// How each source lays out its descriptions, and what that means for judging them.

import unicode
import ./cutoff { Count, Cutoff, room_in }
import ./fields
import ./intermediaries
import ./lists { Lists }
import ./sheet { Sheet }
import ./spelling { Spelling }

pub type Layout =
  | unstated(width: Count?)  // The source has no layout, so --width applies.
  | name(size: Count)
  | codes(count: Count)
  | whole(size: Count)

// Returns the start of the description, which alone decides its status, partner and group.
pub fn Layout.judged_part(self, description: Spelling, lists: Lists) -> Str {
  from description

  claim description.text.starts_with(result)
  claim if self is :name(size) { result == fields.name_field(description.text, size) }

  // Codes never start inside an opening prefix, and nothing else keeps them in the judged part.
  claim if self is :codes(count) {
    before = fields.before_codes(description.text, count)
    is_in_prefix = any end in 1..=description.size() {
      intermediaries.is_opening(description, end, lists)
        and before.size < description.end_before(end)
    }

    result == if is_in_prefix { description.text } else { before }
  }

  match self {
    :unstated(_) | :whole(_) => description.text
    :name(size) => fields.name_field(description.text, size)
    :codes(count) => {
      before = fields.before_codes(description.text, count)

      // The PAY of AMAZON PAY is no code, so such a description has too few.
      prefix_bytes = description.end_before(intermediaries.opening_end(description, lists))
      if before.size < prefix_bytes { description.text } else { before }
    }
  }
}

// The judged part is at most one character short of `width`.
pub spec fn fills(judged: Spelling, width: Int) -> Bool {
  judged.text.trim_end().char_count() + 1 >= width
}

// Returns what the layout shows about how that part was cut off.
pub fn Layout.cutoff(self, judged: Spelling, shortest: Count) -> Cutoff {
  claim result.shortest == shortest
  claim if self is :name(_) { result.towns is :absent } else { result.towns is :listed }
  claim match self {
    :unstated(none) | :codes(_) => result.room is :unknown
    :unstated(some(width)) | :name(width) | :whole(width) => if fills(judged, width) {
      result.room is :full
    } else {
      result.room is :to_spare
    }
  }

  match self {
    :unstated(width) => Cutoff { shortest, room: room_in(judged, width) }
    :name(size) => Cutoff { shortest, room: room_in(judged, size), towns: :absent }
    :codes(_) => Cutoff { shortest, room: :unknown }
    :whole(size) => Cutoff { shortest, room: room_in(judged, size) }
  }
}

// The blank source stands for all those that have no row of their own.
pub type Layouts { by_source: Map<Text, Layout> = Map() }

pub fn Layouts.new() -> Layouts { Layouts {} }

pub fn Layouts.read(path: Path) -> Layouts {
  var sheet = Sheet.open(path), by_source = Map<Text, Layout>()
  source_column = sheet.column("source")
  kind = sheet.column("kind")
  size = sheet.column("size")
  while sheet.next_filled_row() {
    source = unicode.trim(sheet.row()[source_column])
    if by_source.has(source) { fail sheet.row_problem("this source already has a layout") }
    by_source[source] = layout_in(sheet, kind, size)
  }

  Layouts { by_source }
}

fn layout_in(sheet: Sheet, kind_column: Size, size_column: Size) -> Layout {
  size = parse_size(unicode.trim(sheet.row()[size_column]))
    else fail sheet.row_problem("the size isn't a whole number from 1 up")
  match unicode.trim(sheet.row()[kind_column]) {
    "name" => :name(size)
    "codes" => :codes(size)
    "whole" => :whole(size)
    else => fail sheet.row_problem("the kind isn't name, codes or whole")
  }
}

fn parse_size(text: Str) -> Count? { Count.of(try text.to_int()) }

pub spec fn Layouts.is_empty(self) -> Bool { @by_source.is_empty() }

pub fn Layouts.names_a_source(self) -> Bool { @by_source.any((source, _) => not source.is_empty()) }

pub fn Layouts.find(self, source: Str) -> Layout? {
  @by_source.get(unicode.trim(source)) else @by_source.get("")
}
