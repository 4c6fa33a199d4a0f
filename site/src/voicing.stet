// How a chord is struck: which of its notes sound when, and how loudly.
import ./chord { Chord, Note }

// A tone with a `slide` begins that many semitones away, and glides to its note.
pub data Tone { note: Note, delay_ms: Int, loudness: F64, slide: Int = 0 }

pub type Touch =
  | newest_first  // A key was played, and the two notes that stay ring on behind it.
  | gentle
  | sliding(shift: Int)
  | broken(beat_ms: Int)  // The chord, and then its notes one by one, a beat apart.

pub fn voice(chord: Chord, touch: Touch) -> List<Tone> {
  // What sounds is the chord: all of its notes, and no others.
  claim every tone in result { chord.notes().has(tone.note) }
  claim every note in chord.notes() { result.any(tone => tone.note == note) }

  // None is left silent, or put off until the chord may have gone.
  claim every note in chord.notes() {
    result.any(tone => tone.note == note and tone.loudness >= 0.3 and 0 <= tone.delay_ms <= 120)
  }

  // Each is at its own pitch from the start, or on the stairs slides from where it was.
  claim every tone in result {
    tone.slide == if touch is :sliding(shift) { -shift } else { 0 }
  }

  Chord { oldest, middle, newest } = chord
  match touch {
    :newest_first => [tone(oldest, 0, 0.35), tone(middle, 0, 0.45), tone(newest, 0, 1.0)]
    :gentle => [tone(oldest, 0, 0.5), tone(middle, 60, 0.5), tone(newest, 120, 0.5)]
    :sliding(shift) => chord.notes().map(note => Tone { ..tone(note, 0, 0.6), slide: -shift })
    :broken(beat_ms) => {
      rising = chord.notes().sorted()
      [
        tone(oldest, 0, 0.6),
        tone(middle, 15, 0.6),
        tone(newest, 30, 0.8),
        tone(rising[1], beat_ms, 0.35),
        tone(rising[2], beat_ms * 2, 0.5),
        tone(rising[1], beat_ms * 3, 0.3),
      ]
    }
  }
}

fn tone(note: Note, delay_ms: Int, loudness: F64) -> Tone { Tone { note, delay_ms, loudness } }

// In hertz, with equal temperament and A4 at 440.
pub fn frequency(note: Note) -> F64 { 440.0 * 2.0.pow(F64(note - 69) / 12.0) }

expect frequency(69) == 440.0 and frequency(57) == 220.0 and frequency(60).to_fixed(2) == "261.63"
