// The fewest notes in which the player has left each house.
import json { Json }

// These go by `Level.saved_as`.
pub type Scores { fewest_notes: Map<Text, Size> = Map() }
pub Scores is Json

pub fn Scores.new() -> Scores { Scores {} }

pub fn Scores.best(self, house: Str) -> Size? { @fewest_notes.get(house) }

pub fn Scores.record(edit self, house: Str, note_count: Size) {
  claim @best(house) == min(note_count, (old @best(house)) else note_count)

  // Playing again never loses a score or makes one worse, in this house or any other.
  claim every name, before in old @fewest_notes { @best(name) is some(now) and now <= before }

  // Nor does it earn a score in any other house.
  claim every name: Text { name == house or @best(name) == old @best(name) }

  @fewest_notes[house] = min(note_count, @best(house) else note_count)
}

pub const most_stars = 3

// Getting out earns one star, being within two notes of par earns two, and par earns three.
pub fn stars(note_count: Int, par: Int) -> Int {
  if note_count <= par { 3 } else if note_count - par <= 2 { 2 } else { 1 }
}

expect [4, 5, 6, 7].map(note_count => stars(note_count, 4)) == [3, 2, 2, 1]
