// What's known about how a description was cut off.

import ./spelling { Spelling }

pub const default_shortest = 6

pub type Count = Int where it >= 1

// Whether a description has used up its field, so that something may have been cut off to fit.
pub type Room = unknown | full | to_spare

// `width` is the size of the field in characters, if that's known.
pub fn room_in(description: Spelling, width: Count?) -> Room {
  size = width else return :unknown

  // A cut that falls just after a space leaves the field one character short.
  if description.text.trim_end().char_count() >= size - 1 { :full } else { :to_spare }
}

// Which towns may end a description.
pub type Towns =
  | absent         // It's a name field, so its town is elsewhere.
  | listed         // One that's cut off needs `shortest` letters.
  | however_short  // It needs only one if it starts a word, straight after a full name.

// `shortest` is the fewest letters by which a shortened name or town is recognized.
pub data Cutoff { shortest: Count, room: Room, towns: Towns = :listed }

// What the claims mean by `allows`, kept apart from it so that a slip there breaks their proofs.
pub spec fn Cutoff.is_long_enough(self, letters: Int) -> Bool {
  letters >= @shortest and (@room is :unknown | :full)
}

// Returns true if a piece with this many letters may be taken for the start of a longer name.
pub fn Cutoff.allows(self, letters: Int) -> Bool { letters >= @shortest and @room is not :to_spare }
