// Which of its keys the piano has.
import ./chord { Note, highest_note, lowest_note }

// There's a bit for each key, so that the search for a route can copy and compare these cheaply.
pub type Keys { pub readonly bits: KeyBits = 0 }
pub type KeyBits = u32 where it < 1 << 25

pub fn Keys.from_bits(bits: KeyBits) -> Keys { Keys { bits } }

fn bit(note: Note) -> u32 { u32(1) << (note - lowest_note) }

pub fn Keys.of(notes: [Note]) -> Keys {
  claim every note: Note { result.has(note) == notes.has(note) }

  var keys = Keys {}
  for note in notes { keys = keys.including(note) }
  keys
}

pub fn Keys.those(is_wanted: fn(Note) -> Bool) -> Keys {
  var keys = Keys {}
  for note in lowest_note..=highest_note {
    if is_wanted(note) { keys = keys.including(note) }
  }

  keys
}

pub fn Keys.all() -> Keys {
  claim every note: Note { result.has(note) }

  Keys { bits: (bit(highest_note) << 1) - 1 }
}

pub fn Keys.has(self, note: Note) -> Bool { @bits & bit(note) != 0 }

pub fn Keys.including(self, note: Note) -> Keys {
  claim every other: Note { result.has(other) == (other == note or @has(other)) }

  Keys { bits: @bits | bit(note) }
}
