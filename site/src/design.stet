// A house that a player has built, and the limits that it keeps to.
import unicode
import ./house { House, Place, Room }

pub const most_columns = 4
pub const most_floors = 3
pub const most_loose_keys = 3
pub const longest_name = 30
pub const longest_tip = 120

// Other files can't write these, so a design keeps to the limits wherever it came from. Its tip is
// empty if it has none.
pub type Design { pub readonly name: Text, pub readonly tip: Text, pub readonly house: House }
  claim is_name(@name) and is_tip(@tip) and is_within_limits(@house)

pub type Flaw =
  | bad_name
  | bad_tip
  | too_wide
  | too_high
  | too_deep
  | nothing_on_the_ground
  | no_starting_room
  | leads_nowhere
  | too_many_loose_keys
  | key_is_not_lost
  | key_lies_twice
  | key_at_the_start
  | misdrawn

pub fn Design.of(take name: Text, take tip: Text, take house: House) -> Design fails Flaw {
  claim succeeds == (is_name(name) and is_tip(tip) and is_within_limits(house))
  claim if succeeds {
    result.name == name and result.tip == tip and result.house == house
  }

  if not is_name(name) { fail Flaw.bad_name }
  if not is_tip(tip) { fail Flaw.bad_tip }
  check_rooms(house)
  check_fittings(house)
  Design { name, tip, house }
}

// A character is what a reader would count as one, however many code points it takes.
pub fn is_name(text: Str) -> Bool {
  not unicode.trim(text).is_empty() and unicode.grapheme_count(text) <= longest_name
}

pub fn is_tip(text: Str) -> Bool {
  unicode.trim(text) == text and is_one_line(text) and unicode.grapheme_count(text) <= longest_tip
}

// These are all the characters that Unicode says must end a line.
fn is_one_line(text: Str) -> Bool {
  not ["\n", "\u{b}", "\u{c}", "\r", "\u{85}", "\u{2028}", "\u{2029}"].any(
    end => text.contains(end)
  )
}

pub spec fn is_within_limits(house: House) -> Bool {
  has_sound_rooms(house) and has_sound_fittings(house)
}

// The rooms are in order, from column 0 to the garden, so there's only one way to write a house.
spec fn has_sound_rooms(house: House) -> Bool {
  garden = house.rooms.last() else return false
  indoors = house.rooms[..house.rooms.size - 1]
  garden == Room { place: Place { column: garden.place.column, floor: 0 }, kind: :garden }
    and garden.place.column <= 4
    and (every room in indoors { room.kind != :garden and room.place.floor >= -1 })
    and (every room in indoors { 0 <= room.place.column < garden.place.column })
    and (any room in indoors { room.place.column == 0 })
    and (any room in indoors { room.place.column + 1 == garden.place.column })
    and (any room in indoors { room.place.floor == 0 })
    and (every high in indoors {
      every low in indoors { high.place.floor - low.place.floor < 3 }
    })
    and (every i in 1..indoors.size { comes_before(indoors[i - 1].place, indoors[i].place) })
}

spec fn has_sound_fittings(house: House) -> Bool {
  (any room in house.rooms { room.place == house.start and room.kind != :garden })
    and house.rooms.count(room => room.loose_key is not none) <= 3
    and every room in house.rooms {
      (room.door is none or house.room_at(room.place.toward(:right)) is not none)
        and (room.stairs is none or house.room_at(room.place.toward(:up)) is not none)
        and if room.loose_key is some(note) {
          not house.keys.has(note)
            and room.place != house.start
            and every other in house.rooms { other.loose_key != note or other.place == room.place }
        }
    }
}

fn comes_before(a: Place, b: Place) -> Bool {
  a.column < b.column or (a.column == b.column and a.floor < b.floor)
}

fn check_rooms(house: House) fails Flaw {
  claim succeeds == has_sound_rooms(house)

  garden = house.rooms.last() else fail Flaw.misdrawn
  indoors = house.rooms[..house.rooms.size - 1]
  width = garden.place.column
  if width > most_columns { fail Flaw.too_wide }
  if not indoors.any(room => room.place.floor == 0) { fail Flaw.nothing_on_the_ground }
  if indoors.any(room => room.place.floor < -1) { fail Flaw.too_deep }
  lowest = if indoors.any(room => room.place.floor == -1) { -1 } else { 0 }
  if indoors.any(room => room.place.floor >= lowest + most_floors) { fail Flaw.too_high }

  // Only a link that was written by hand can get the rest wrong.
  if garden != garden_at(width)
      or indoors.any(room => room.kind == :garden or not (0 <= room.place.column < width))
      or not indoors.any(room => room.place.column == 0)
      or not indoors.any(room => room.place.column + 1 == width) {
    fail Flaw.misdrawn
  }

  for i in 1..indoors.size {
    if not comes_before(indoors[i - 1].place, indoors[i].place) { fail Flaw.misdrawn }
  }
}

fn check_fittings(house: House) fails Flaw {
  claim succeeds == has_sound_fittings(house)

  if not house.rooms.any(room => room.place == house.start and room.kind != :garden) {
    fail Flaw.no_starting_room
  }

  for room in house.rooms {
    if room.door is not none and house.room_at(room.place.toward(:right)) is none {
      fail Flaw.leads_nowhere
    }

    if room.stairs is not none and house.room_at(room.place.toward(:up)) is none {
      fail Flaw.leads_nowhere
    }

    note = room.loose_key else continue
    if house.keys.has(note) { fail Flaw.key_is_not_lost }
    if room.place == house.start { fail Flaw.key_at_the_start }
    if house.rooms.any(other => other.loose_key == note and other.place != room.place) {
      fail Flaw.key_lies_twice
    }
  }

  if house.rooms.count(room => room.loose_key is not none) > most_loose_keys {
    fail Flaw.too_many_loose_keys
  }
}

pub fn garden_at(column: Int) -> Room { Room { place: Place { column, floor: 0 }, kind: :garden } }
