// The three notes that the piano holds, and the distances between them.

// Notes are numbered as in MIDI, so that neighbors are a semitone apart. The keyboard runs from C3
// to C5, and a note that isn't on it can't be written.
pub const lowest_note = 48
pub const highest_note = 72
pub type Note = Int where lowest_note <= it <= highest_note

// The distance in semitones that's marked on a door.
pub type Mark = Int where 1 <= it <= 12

// A key that's played while it still rings is held twice, so there are always three notes.
pub data Chord { oldest: Note, middle: Note, newest: Note }

// The notes from the oldest to the newest.
pub fn Chord.notes(self) -> List<Note> { [@oldest, @middle, @newest] }

pub fn Chord.with_note(self, note: Note) -> Chord {
  // The oldest note goes, the other two keep their order, and the new one comes last.
  claim result.notes() == @notes()[1..] + [note]

  Chord { oldest: @middle, middle: @newest, newest: note }
}

// Whether this chord opens a door with that mark.
pub fn Chord.opens(self, mark: Mark) -> Bool {
  claim result == any low in @notes() {
    any high in @notes() { high - low == mark }
  }

  (@oldest - @middle).abs() == mark
    or (@middle - @newest).abs() == mark
    or (@oldest - @newest).abs() == mark
}

// Returns none if any note would leave the keyboard, where it couldn't be shown.
pub fn Chord.shifted(self, semitones: i8) -> Chord? {
  claim (result is none)
    == any note in @notes() { not (lowest_note <= note + semitones <= highest_note) }
  claim if result is some(chord) {
    every age in 0..3 { chord.notes()[age] == @notes()[age] + semitones }
  }

  Chord {
    oldest: try Note.of(@oldest + semitones),
    middle: try Note.of(@middle + semitones),
    newest: try Note.of(@newest + semitones),
  }
}

// Stairs never open or shut a door.
pub proof fn shifting_keeps_intervals(chord: Chord, semitones: i8, mark: Mark) {
  claim if chord.shifted(semitones) is some(moved) { moved.opens(mark) == chord.opens(mark) }
}

// No note outstays its turn: after three keys, nothing is left of the chord before them.
pub proof fn three_notes_replace_all(chord: Chord, first: Note, second: Note, third: Note) {
  claim chord.with_note(first).with_note(second).with_note(third).notes() == [first, second, third]
}
