// What notes and chords are called.
import ./chord { Chord, Note }

const letters: List<Text> = ["C", "C♯", "D", "E♭", "E", "F", "F♯", "G", "A♭", "A", "B♭", "B"]

// A kind of chord: its notes in semitones above the root, and what follows the root in its name.
data Shape { steps: List<Int>, suffix: Text }

// Where a chord fits several of these, the first one names it.
const shapes: List<Shape> = [
  Shape { steps: [0, 4, 7], suffix: "" },
  Shape { steps: [0, 3, 7], suffix: "m" },
  Shape { steps: [0, 5, 7], suffix: "sus4" },
  Shape { steps: [0, 3, 6], suffix: "dim" },
  Shape { steps: [0, 4, 8], suffix: "aug" },
  Shape { steps: [0, 4, 10], suffix: "7" },
  Shape { steps: [0, 3, 10], suffix: "m7" },
  Shape { steps: [0, 4, 11], suffix: "maj7" },
  Shape { steps: [0, 7, 11], suffix: "maj7" },
  Shape { steps: [0, 7, 10], suffix: "7" },
  Shape { steps: [0, 2, 4], suffix: "add9" },
  Shape { steps: [0, 2, 3], suffix: "m(add9)" },
  Shape { steps: [0, 4], suffix: "" },
  Shape { steps: [0, 3], suffix: "m" },
]

pub fn letter(note: Note) -> Text { letters[note % 12] }

// The letter and the octave, such as "C4" for middle C.
pub fn name(note: Note) -> Text { "{letter(note)}{note / 12 - 1}" }

pub fn is_black(note: Note) -> Bool { note % 12 is 1 | 3 | 6 | 8 | 10 }

// The chord as a lead sheet would write it, such as "Am". One with no usual name is spelled out.
pub fn chord_name(chord: Chord) -> Text {
  rising = chord.notes().sorted()
  for shape in shapes {
    for root in rising {
      steps = Set.of(rising.map(note => (note - root).floor_mod(12)))
      if steps.size == shape.steps.size and shape.steps.all(step => steps.has(step)) {
        return "{letter(root)}{shape.suffix}"
      }
    }
  }

  var spelled = List<Text>()
  for note in rising {
    if not spelled.has(letter(note)) { spelled.push(letter(note)) }
  }

  spelled.join("·")
}

// These let a house or a test be written in notes instead of numbers.
pub fn note_named(text: Str) -> Note {
  for note in chord.lowest_note..=chord.highest_note {
    if name(note) == text { return note }
  }

  panic("no key has that name")
}

pub fn notes_named(text: Str) -> List<Note> { text.words().list().map(note_named) }

pub fn chord_named(text: Str) -> Chord {
  [oldest, middle, newest] = notes_named(text) else panic("a chord has three notes")
  Chord { oldest, middle, newest }
}
