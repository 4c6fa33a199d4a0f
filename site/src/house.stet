// The plan of a house: its rooms, and the doors and stairs between them.
import ./chord { Chord, Mark, Note }
import ./keys { Keys }

pub table Direction | across: i8 | upward: i8 {
  left              | -1         | 0
  right             | 1          | 0
  up                | 0          | 1
  down              | 0          | -1
}

pub table opposite(direction: Direction) -> Direction {
  :left  => :right
  :right => :left
  :up    => :down
  :down  => :up
}

// Columns count from the left, and floors from the ground, so a cellar's is -1.
pub data Place { column: Int, floor: Int }

pub fn Place.toward(self, direction: Direction) -> Place {
  Place { column: @column + direction.across, floor: @floor + direction.upward }
}

// No key may be played in a hushed room, because somebody is asleep there. A link names a kind by
// its row, so a new one goes at the end.
pub table RoomKind | label: Str     | is_hushed: Bool {
  parlor           | "parlor"       | false
  hall             | "hall"         | false
  library          | "library"      | false
  kitchen          | "kitchen"      | false
  gallery          | "gallery"      | false
  conservatory     | "conservatory" | false
  attic            | "attic"        | false
  cellar           | "cellar"       | false
  nursery          | "nursery"      | true
  bedroom          | "bedroom"      | true
  snug             | "snug"         | true
  garden           | "garden"       | false
}

// How many semitones a flight of stairs raises the chord. Going down it lowers the chord as much.
pub type Rise = i8 where 1 <= it <= 12

// A room's door is in its right-hand wall, and its stairs lead to the room above. So each passage
// is written once, and can't differ between its two ends.
pub data Room {
  place: Place,
  kind: RoomKind,
  door: Mark? = none,
  stairs: Rise? = none,
  loose_key: Note? = none,
}

pub data House { rooms: List<Room>, start: Place, chord: Chord, keys: Keys }

pub type Passage = door(mark: Mark) | stairs(shift: i8)

pub fn House.room_at(self, place: Place) -> Room? {
  claim if result is some(room) {
    room.place == place and @rooms.has(room)
  } else {
    @rooms.all(room => room.place != place)
  }

  @rooms.first_where(room => room.place == place)
}

pub fn House.is_garden(self, place: Place) -> Bool { @room_at(place)?.kind == RoomKind.garden }

pub fn House.is_hushed(self, place: Place) -> Bool { @room_at(place)?.kind.is_hushed else false }

pub fn House.has_door(self, mark: Mark) -> Bool { @rooms.any(room => room.door == mark) }

pub fn House.has_loose_key(self, note: Note) -> Bool { @rooms.any(room => room.loose_key == note) }

// What leads out of a room in that direction. It's none for a wall, a floor or a ceiling.
pub fn House.passage(self, from: Place, direction: Direction) -> Passage? {
  // The numbers that are drawn on a room's door and stairs are the ones that the rules go by.
  claim if @room_at(from) is some(room) and @room_at(from.toward(direction)) is not none {
    (direction != :right or result == room.door.map(mark => Passage.door(mark)))
      and (direction != :up or result == room.stairs.map(rise => Passage.stairs(rise)))
  }

  // From the other side, it's the same door, or the same stairs going down.
  claim if @room_at(from) is not none and @room_at(from.toward(direction)) is some(room) {
    (direction != :left or result == room.door.map(mark => Passage.door(mark)))
      and (direction != :down or result == room.stairs.map(rise => Passage.stairs(-rise)))
  }

  here = try @room_at(from)
  there = try @room_at(from.toward(direction))
  match direction {
    :right => Passage.door(try here.door)
    :left => Passage.door(try there.door)
    :up => Passage.stairs(try here.stairs)
    :down => Passage.stairs(-(try there.stairs))
  }
}
