// The distances that the keyboard shows, so that nobody has to count keys or judge them by ear.
import ./chord { Chord, Mark, Note }
import ./house { House }

pub data Interval { low: Note, high: Note }

pub fn Interval.semitones(self) -> Int { @high - @low }

// A distance has the same color on doors, keys and brackets, and is far from its neighbors' colors.
pub fn hue_of(semitones: Int) -> Int { (semitones * 150 + 25) % 360 }

// Each pair of different notes in the chord, with the outer pair last.
pub fn intervals_of(chord: Chord) -> List<Interval> {
  // A number is shown over the keyboard exactly when it opens doors.
  claim every mark: Mark {
    chord.opens(mark) == result.any(pair => pair.semitones() == mark)
  }

  claim every pair in result {
    pair.low < pair.high and chord.notes().has(pair.low) and chord.notes().has(pair.high)
  }

  // Every two different notes get a bracket, even if they're too far apart for any door.
  claim every first in chord.notes() {
    every second in chord.notes() {
      first >= second or result.has(Interval { low: first, high: second })
    }
  }

  low = min(chord.oldest, min(chord.middle, chord.newest))
  high = max(chord.oldest, max(chord.middle, chord.newest))
  between = chord.oldest + chord.middle + chord.newest - low - high
  if low == high { return [] }
  if between == low or between == high { return [Interval { low, high }] }
  [Interval { low, high: between }, Interval { low: between, high }, Interval { low, high }]
}

// The marks in this house that a key would make with the two notes that stay, smallest first.
pub fn marks_made_by(note: Note, chord: Chord, house: House) -> List<Mark> {
  // The numbers on a key never promise a door that it wouldn't open.
  claim every mark in result { chord.with_note(note).opens(mark) }

  // Nor do they leave out a shut door that it would open.
  claim every mark: Mark {
    if house.has_door(mark) and not chord.opens(mark) and chord.with_note(note).opens(mark) {
      result.has(mark)
    }
  }

  distances = [(note - chord.middle).abs(), (note - chord.newest).abs()]
  var marks = List<Mark>()
  for mark in 1..=12 {
    if distances.has(mark) and house.has_door(mark) { marks.push(mark) }
  }

  marks
}
