// What can be done to a design in the workshop.
import ./chord { Chord, Mark, Note }
import ./design { Design, Flaw, garden_at, is_tip }
import ./house { House, Place, Rise, Room, RoomKind }
import ./keys { Keys }
import ./notes { chord_named }

// A door or a staircase goes by the room to its left, or at its foot.
pub type Change =
  | name(Text)
  | tip(Text)
  | add_room(Place)
  | remove_room(Place)
  | kind(Place, RoomKind)
  | door(Place, Mark?)
  | stairs(Place, Rise?)
  | loose_key(Place, Note?)
  | start(Place)
  | chord(Chord)
  | keys(Keys)

pub fn new_design() -> Design {
  start = Place { column: 0, floor: 0 }
  rooms: List<Room> = [Room { place: start, kind: :parlor, door: 5 }]
  copy_of("My house", House { rooms, start, chord: chord_named("C4 E4 G4"), keys: Keys.all() })
}

pub fn copy_of(name: Str, house: House) -> Design {
  Design.of(name, "", tidied(house)) catch _ {
    panic("every house in the game keeps to the limits")
  }
}

pub fn changed(design: Design, change: Change) -> Design fails Flaw {
  // A new name or tip changes nothing else, and nothing else changes either of them.
  claim if succeeds {
    match change {
      :name(name) =>
        result.name == name and result.tip == design.tip and result.house == design.house
      :tip(tip) => result.name == design.name and result.tip == tip and result.house == design.house
      else => result.name == design.name and result.tip == design.tip
    }
  }

  // No tip that keeps to the limits is refused.
  claim if change is :tip(tip) { succeeds == is_tip(tip) }

  var house = design.house
  match change {
    :name(name) => return Design.of(name, design.tip, house)
    :tip(tip) => return Design.of(design.name, tip, house)
    :add_room(place) => {
      house.rooms.push(Room { place, kind: if place.floor < 0 { :cellar } else { :hall } })
      house = tidied(house)
    }
    :remove_room(place) => {
      if place == house.start { fail Flaw.no_starting_room }
      house.rooms.retain(room => room.place != place)
      house = tidied(house)
    }
    :kind(place, kind) => refit(edit house, place, room => room.kind = kind)
    :door(place, mark) => refit(edit house, place, room => room.door = mark)
    :stairs(place, rise) => refit(edit house, place, room => room.stairs = rise)
    :loose_key(place, note) => refit(edit house, place, room => room.loose_key = note)
    :start(place) => house.start = place
    :chord(chord) => house.chord = chord
    :keys(keys) => house.keys = keys
  }

  Design.of(design.name, design.tip, house)
}

fn refit(edit house: House, place: Place, change: fn(edit Room)) {
  for edit room in house.rooms {
    if room.place == place { change(edit room) }
  }
}

// Moves the first column to 0 and the garden beside the last, and drops whatever then leads
// nowhere.
fn tidied(house: House) -> House {
  var rooms = house.rooms.filter(room => room.kind != :garden)
  rooms.sort_by(room => (room.place.column, room.place.floor))
  first_column = rooms[0].place.column
  for edit room in rooms { room.place.column -= first_column }
  rooms.push(garden_at(rooms[rooms.size - 1].place.column + 1))

  places = rooms.map(room => room.place)
  for edit room in rooms {
    if not places.has(room.place.toward(:right)) { room.door = none }
    if not places.has(room.place.toward(:up)) { room.stairs = none }
  }

  House {
    ..house,
    rooms,
    start: Place { ..house.start, column: house.start.column - first_column },
  }
}
