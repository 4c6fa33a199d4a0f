// A design as letters and digits, which fit in a link or in the browser's storage. Links that have
// been sent and scores that have been saved both depend on this, so a code must never change its
// meaning.
import codec
import ./chord { Chord, Mark, Note }
import ./design { Design }
import ./house { House, Place, Rise, Room, RoomKind }
import ./keys { KeyBits, Keys }

// The start, the chord, the keys and the number of rooms come first, and then the rooms.
const head_size = 10
const room_size = 6

// This is no hex digit, so a code that's cut short can be told from one with a shorter name or tip.
const ending = "z"

// Nor is this. It comes between the name and the tip, and a house that has no tip goes without it.
const tip_mark = "t"

pub fn write_design(design: Design) -> Text {
  tip = if design.tip.is_empty() { "" } else { tip_mark + codec.hex(design.tip.bytes) }
  codec.hex(house_bytes(design) + design.name.bytes) + tip + ending
}

// What a score and a route are saved under. It leaves out the name and the tip.
pub fn house_key(design: Design) -> Text { "built " + codec.hex(house_bytes(design)) }

// Anyone can edit a code, so it's none unless it's whole and keeps to the limits.
pub fn read_design(code: Str) -> Design? {
  (digits, tip_digits) = (try code.strip_suffix(ending)).cut(tip_mark[0])
  if tip_digits == "" { return none }
  bytes = try codec.from_hex(digits)
  tip = try codec.from_hex(tip_digits else "")
  name_at = head_size + room_size * Int(try bytes.get(head_size - 1))
  if name_at > bytes.size { return none }
  name = try bytes[name_at..].utf8()
  Design.of(name, try tip.utf8(), try read_house(bytes[..name_at])) catch _ { none }
}

// A link opens exactly the house that was sent, with that very name and tip.
pub proof fn every_design_reads_back(design: Design) {
  claim read_design(write_design(design)) == some(design)

  spec bytes = house_bytes(design) + design.name.bytes
  spec digits = codec.hex(bytes)
  spec tip_digits = codec.hex(design.tip.bytes)
  prove not digits.has(tip_mark[0])
  prove (digits + (tip_mark + tip_digits)).cut(tip_mark[0]) == (digits, some(tip_digits))
}

// However little is lost from the end of a code, it opens no house at all.
pub proof fn no_cut_code_is_read(design: Design, cut: Str) {
  require write_design(design).starts_with(cut) and cut != write_design(design)
  claim read_design(cut) is none
}

// Two houses share a score and a route just when they differ in nothing but their names and tips.
pub proof fn keys_tell_houses_apart(a: Design, b: Design) {
  claim (house_key(a) == house_key(b)) == (a.house == b.house)
}

spec fn spells_room(bytes: [u8], at: Int, room: Room) -> Bool {
  bytes[at] == room.place.column
    and bytes[at + 1] == room.place.floor + 1
    and bytes[at + 2] == Int(room.kind)
    and bytes[at + 3] == (room.door else 0)
    and bytes[at + 4] == (room.stairs else 0)
    and bytes[at + 5] == (room.loose_key else 0)
}

spec fn spells(bytes: [u8], house: House) -> Bool {
  bytes.size == head_size + room_size * house.rooms.size
    and bytes[0] == house.start.column
    and bytes[1] == house.start.floor + 1
    and bytes[2] == house.chord.oldest
    and bytes[3] == house.chord.middle
    and bytes[4] == house.chord.newest
    and bytes.be32(5) == house.keys.bits
    and bytes[9] == house.rooms.size
    and every i, room in house.rooms { spells_room(bytes, head_size + room_size * i, room) }
}

fn house_bytes(design: Design) -> List<u8> {
  claim spells(result, design.house)

  house = design.house
  var bytes: List<u8> = [u8(house.start.column), u8(house.start.floor + 1)]
  for note in house.chord.notes() { bytes.push(u8(note)) }
  bytes.put_be32(house.keys.bits)
  bytes.push(u8(house.rooms.size))
  for room in house.rooms { bytes.extend(room_bytes(room)) }
  bytes
}

fn read_house(bytes: [u8]) -> House? {
  claim every house: House {
    if spells(bytes, house) { result == some(house) }
  }

  var rooms = List<Room>()
  for i in 0..(bytes.size - head_size) / room_size {
    invariant every house: House {
      if spells(bytes, house) { rooms == house.rooms[..i] }
    }

    at = head_size + room_size * i
    rooms.push(try read_room(bytes[at..at + room_size]))
  }

  House {
    rooms,
    start: read_place(bytes[0], bytes[1]),
    chord: Chord {
      oldest: try Note.of(bytes[2]),
      middle: try Note.of(bytes[3]),
      newest: try Note.of(bytes[4]),
    },
    keys: Keys.from_bits(try KeyBits.of(try bytes.be32(5))),
  }
}

// A door, stairs or a key that isn't there is a 0.
fn room_bytes(room: Room) -> [u8; room_size] {
  [
    u8(room.place.column),
    u8(room.place.floor + 1),
    u8(Int(room.kind)),
    u8(room.door else 0),
    u8(room.stairs else 0),
    u8(room.loose_key else 0),
  ]
}

fn read_room(bytes: [u8]) -> Room? {
  [column, floor, kind, door, stairs, loose_key] = bytes else return none
  Room {
    place: read_place(column, floor),
    kind: try RoomKind.all.get(kind),
    door: if door == 0 { none } else { some(try Mark.of(door)) },
    stairs: if stairs == 0 { none } else { some(try Rise.of(stairs)) },
    loose_key: if loose_key == 0 { none } else { some(try Note.of(loose_key)) },
  }
}

fn read_place(column: u8, floor: u8) -> Place { Place { column, floor: Int(floor) - 1 } }
