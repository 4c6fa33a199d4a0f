// Where each key is on the drawn keyboard, and which key of a computer plays it.
import ./chord { Note, highest_note, lowest_note }
import ./notes { is_black }

const white_key_count = 15.0

// The middle of each key in an octave, in widths of a white key.
const centers = [0.5, 1.0, 1.5, 2.0, 2.5, 3.5, 4.0, 4.5, 5.0, 5.5, 6.0, 6.5]

// These two are percentages of the keyboard's width.
pub fn center(note: Note) -> F64 {
  octave = (note - lowest_note) / 12
  (F64(octave * 7) + centers[note % 12]) * 100.0 / white_key_count
}

pub fn width(note: Note) -> F64 {
  (if is_black(note) { 0.62 } else { 1.0 }) * 100.0 / white_key_count
}

// The bottom two rows of a computer's keyboard are the lower octave, and the top two the upper.
const computer_keys = "ZSXDCVGBHNJMQ2W3ER5T6Y7UI"

pub fn computer_key(note: Note) -> Char { Char(computer_keys[note - lowest_note]) }

// `code` names a physical key, so the rows keep a piano's shape in any language's layout.
pub fn note_for_code(code: Str) -> Note? {
  for note in lowest_note..=highest_note {
    if code == "Key{computer_key(note)}" or code == "Digit{computer_key(note)}" { return note }
  }

  none
}
