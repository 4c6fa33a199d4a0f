import ./changes { changed, copy_of, new_design }
import ./sample { largest_design, odd_tip, sleepers_code, sleepers_design, tipped_code }
import ./twelve { levels }

// A link that was sent has to go on working, and a score to be found, so these are written out.
test "a code is read and written as it always was" {
  expect write_design(sleepers_design(1)) == sleepers_code
  expect read_design(sleepers_code) == sleepers_design(1)
  expect house_key(copy_of("Any", levels[8].house))
    == "built 000141453e012002200700000708050000010006000001000704004001010a05000002000700040002010503000003010b000000"
}

test "a tip follows the name in a code, and is no part of a score's key" {
  tipped = changed(sleepers_design(1), :tip(odd_tip))
  expect write_design(tipped) == tipped_code and read_design(tipped_code) == tipped
  expect house_key(tipped) == house_key(sleepers_design(1))
  expect write_design(changed(tipped, :tip(""))) == sleepers_code
}

test "every kind of room keeps its number" {
  expect RoomKind.all.map(kind => kind.name).join(" ")
    == "parlor hall library kitchen gallery conservatory attic cellar nursery bedroom snug garden"
}

test "each of the twelve reads back, and so does the largest house" {
  for design in levels.map(level => copy_of(level.name, level.house)) + [largest_design(1)] {
    expect read_design(write_design(design)) == design
  }
}

test "a code that's cut short anywhere can't be read" {
  code = each(sleepers_code, tipped_code)
  for size in 0..code.size { expect read_design(code[..size]) is none }
}

// The house has C4 E4 G4 and every key, and starts at the left of the ground floor.
fn by_hand(rooms: [Str], name: Str = "41") -> Design? {
  read_design("00013c404301ffffff{rooms.size.hex(2)}{rooms.join("")}{name}z")
}

test "a code that breaks the limits can't be read" {
  (parlor, garden) = ("000100050000", "01010b000000")
  expect by_hand([parlor, garden]) == changed(new_design(), :name("A"))
  expect by_hand([parlor, garden], name: each("", "20", "ff", "41".repeat(31))) is none
  expect by_hand([each("0001000d0000", "000100050100", "00010c050000"), garden]) is none
  expect by_hand([parlor, each("000000000000", "000400000000", parlor, "00020000003c"), garden])
    is none
  expect by_hand(["000100000000", "040100000000", "05010b000000"]) is none
  expect by_hand([parlor]) is none and by_hand([garden]) is none and by_hand([]) is none
}

test "a code whose tip breaks the limits can't be read" {
  rooms = ["000100050000", "01010b000000"]
  expect by_hand(rooms, name: "41t{"78".repeat(120)}")?.tip == "x".repeat(120)
  tip = each("", "7", "20", "2078", "780a78", "ff", "78t78", "78".repeat(121))
  expect by_hand(rooms, name: "41t{tip}") is none
  expect by_hand(rooms, name: "t78") is none
}

test "whatever is done to a code, it's refused or is the very code of what it opens" (
  number: u8,
  at: u8,
  byte: u8,
  has_tip: Bool,
) {
  level = levels[Int(number) % levels.size]
  code = write_design(
    changed(copy_of(level.name, level.house), :tip(if has_tip { odd_tip } else { "" }))
  )
  cut = Int(at) % (code.size / 2) * 2
  damaged = code[..cut] + codec.hex([byte]) + code[cut + 2..]
  if read_design(damaged) is some(design) { expect write_design(design) == damaged }
}
