// What the piano may do in a house. Every move in the game goes through `attempt`.
import ./chord { Chord, Mark, Note }
import ./house { Direction, House, Place, opposite }
import ./keys { Keys }

pub data Position { place: Place, chord: Chord, keys: Keys }

pub type Move = play(note: Note) | roll(direction: Direction)

pub type Refusal =
  | hushed
  | missing_key(note: Note)
  | no_passage(direction: Direction)
  | shut_door(mark: Mark)
  | off_keyboard(shift: i8)
  | already_out

pub type Outcome = moved(to: Position) | refused(why: Refusal)

pub fn starting_position(house: House) -> Position {
  Position { place: house.start, chord: house.chord, keys: house.keys }
}

pub fn attempt(house: House, from: Position, move: Move) -> Outcome {
  if house.is_garden(from.place) { return :refused(:already_out) }
  match move {
    :play(note) => play(house, from, note)
    :roll(direction) => roll(house, from, direction)
  }
}

fn play(house: House, from: Position, note: Note) -> Outcome {
  if house.is_hushed(from.place) { return :refused(:hushed) }
  if not from.keys.has(note) { return :refused(:missing_key(note)) }
  :moved(Position { ..from, chord: from.chord.with_note(note) })
}

fn roll(house: House, from: Position, direction: Direction) -> Outcome {
  passage = house.passage(from.place, direction) else return :refused(:no_passage(direction))
  chord = match passage {
    :door(mark) if from.chord.opens(mark) => from.chord
    :door(mark) => return :refused(:shut_door(mark))
    :stairs(shift) => from.chord.shifted(shift) else return :refused(:off_keyboard(shift))
  }

  place = from.place.toward(direction)
  keys = if house.room_at(place)?.loose_key is some(note) {
    from.keys.including(note)
  } else {
    from.keys
  }

  :moved(Position { place, chord, keys })
}

// A key that the piano has can be played in any room that isn't hushed. It replaces the oldest
// note, and changes nothing else.
pub proof fn playing_replaces_the_oldest(house: House, from: Position, note: Note) {
  spec outcome = attempt(house, from, :play(note))
  claim (outcome is :moved(_))
    == (from.keys.has(note) and not house.is_hushed(from.place) and not house.is_garden(from.place))
  claim if outcome is :moved(to) {
    to.chord.notes() == [from.chord.middle, from.chord.newest, note]
      and to.place == from.place
      and to.keys == from.keys
  }
}

// A door lets the piano through exactly when two held notes are its mark apart.
pub proof fn doors_answer_to_the_chord(house: House, from: Position, way: Direction, mark: Mark) {
  require not house.is_garden(from.place) and house.passage(from.place, way) == some(:door(mark))

  spec outcome = attempt(house, from, :roll(way))
  spec held = from.chord.notes()
  claim (outcome is :moved(_)) == any low in held {
    any high in held { high - low == mark }
  }

  claim if outcome is :moved(to) {
    to.place == from.place.toward(way) and to.chord == from.chord
  }
}

// Stairs shift all three notes alike, upward if they go up, unless one would leave the keyboard.
pub proof fn stairs_shift_the_chord(house: House, from: Position, way: Direction, shift: i8) {
  require not house.is_garden(from.place) and house.passage(from.place, way) == some(:stairs(shift))

  spec outcome = attempt(house, from, :roll(way))
  claim (way == :up and shift > 0) or (way == :down and shift < 0)
  claim (outcome is :moved(_)) == (from.chord.shifted(shift) is not none)
  claim if outcome is :moved(to) {
    to.place == from.place.toward(way) and from.chord.shifted(shift) == some(to.chord)
  }
}

// The piano never goes through a wall or off the plan, and it gains a key only where one lies.
pub proof fn rolling_keeps_to_the_plan(house: House, from: Position, way: Direction, note: Note) {
  claim if attempt(house, from, :roll(way)) is :moved(to) {
    house.passage(from.place, way) is not none
      and house.room_at(to.place) is some(room)
      and to.keys.has(note) == (from.keys.has(note) or room.loose_key == some(note))
  }
}

// Looking into a room never traps the piano or spoils its chord: it can roll straight back.
pub proof fn any_roll_can_be_reversed(house: House, from: Position, way: Direction) {
  claim if attempt(house, from, :roll(way)) is :moved(to) and not house.is_garden(to.place) {
    attempt(house, to, :roll(opposite(way))) is :moved(back)
      and back.place == from.place
      and back.chord == from.chord
  }
}
