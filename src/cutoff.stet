// What's known about how descriptions are cut off.

import ./spelling { Spelling }

pub const default_shortest = 6

pub type Count = Int where it >= 1

// Which towns may end a description.
pub type Towns =
  | absent         // It's a name field, so its town is elsewhere.
  | listed         // One that's cut off needs `shortest` letters.
  | however_short  // It needs only one if it starts a word, straight after a full name.

// `shortest` is the fewest letters by which a shortened name or town is recognized, and `width` is
// the size of the field in characters, if that's known.
pub data Cutoff { shortest: Count = default_shortest, width: Count? = none, towns: Towns = :listed }

// Whether a description has used up its field, so that something may have been cut off to fit.
pub type Room = unknown | full | to_spare

fn Cutoff.room_in(self, description: Spelling) -> Room {
  width = @width else return :unknown

  // A cut that falls just after a space leaves the field one character short.
  if description.text.trim_end().char_count() >= width - 1 { :full } else { :to_spare }
}

// The rules for cut-off names in one description.
pub data Shortening { shortest: Count, room: Room, towns: Towns = :listed }

pub fn Cutoff.applied_to(self, description: Spelling) -> Shortening {
  claim result.shortest == @shortest and result.towns == @towns
  claim match result.room {
    :unknown => @width is none
    :full => @width is some(width) and description.text.trim_end().char_count() + 1 >= width
    :to_spare => @width is some(width) and description.text.trim_end().char_count() + 1 < width
  }

  Shortening { shortest: @shortest, room: @room_in(description), towns: @towns }
}

// What the claims mean by `allows`, kept apart from it so that a slip there breaks their proofs.
pub spec fn Shortening.is_long_enough(self, letters: Int) -> Bool {
  letters >= @shortest and (@room is :unknown | :full)
}

// Returns true if a piece with this many letters may be taken for the start of a longer name.
pub fn Shortening.allows(self, letters: Int) -> Bool {
  letters >= @shortest and @room is not :to_spare
}
