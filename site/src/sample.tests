// Houses and routes that the tests share.
import ./changes { Change, changed, new_design }
import ./chord { Mark }
import ./design { Design }
import ./house { House, Place, Room }
import ./keys { Keys }
import ./notes { chord_named, note_named, notes_named }

pub fn at(column: Int, floor: Int) -> Place { Place { column, floor } }

// A small house that has one of everything, for the tests of the rules.
//
//     attic (F4)
//       +2
//     parlor     4    nursery    5    garden
pub fn sample_house() -> House {
  House {
    rooms: [
      Room { place: at(0, 0), kind: :parlor, door: 4, stairs: 2 },
      Room { place: at(1, 0), kind: :nursery, door: 5 },
      Room { place: at(2, 0), kind: :garden },
      Room { place: at(0, 1), kind: :attic, loose_key: note_named("F4") },
    ],
    start: at(0, 0),
    chord: chord_named("C4 E4 G4"),
    keys: Keys.of(notes_named("C4 E4 C5")),
  }
}

pub fn with_changes(design: Design, changes: [Change]) -> Design {
  var now = design
  for change in changes {
    now = changed(now, change) catch _ { panic("a change was refused") }
  }

  now
}

pub const odd_name = "Zoë's <b> & 家 #1?"

// A parlor, a nursery and a snug in a row.
pub fn sleepers_design(garden_door: Mark) -> Design {
  var changes: List<Change> = [:add_room(at(1, 0)), :add_room(at(2, 0)), :name(odd_name)]
  changes += [:kind(at(1, 0), :nursery), :kind(at(2, 0), :snug)]
  changes += [:door(at(0, 0), 3), :door(at(1, 0), 4), :door(at(2, 0), garden_door)]
  with_changes(new_design(), changes)
}

// That house, with a 1 on its garden door.
pub const sleepers_code = "00013c404301ffffff0400010003000001010804000002010a01000003010b0000005a6fc3ab2773203c623e202620e5aeb62023313fz"

pub const odd_tip = "Zoë says: <b>5</b> & 家 #1? 100%"

// That house again, with that tip.
pub const tipped_code = "00013c404301ffffff0400010003000001010804000002010a01000003010b0000005a6fc3ab2773203c623e202620e5aeb62023313ft5a6fc3ab20736179733a203c623e353c2f623e202620e5aeb62023313f2031303025z"

// Four rooms across on each of three floors, with every key, and two sleepers before the garden.
pub fn largest_design(garden_door: Mark) -> Design {
  var changes: List<Change> = [:kind(at(0, 0), :hall)]
  for i in 1..12 { changes.push(:add_room(at(i % 4, i / 4))) }
  for i in 0..9 { changes.push(:door(at(i % 3, i / 3), 5)) }
  for i in [0, 1, 4, 5, 6, 7] { changes.push(:stairs(at(i % 4, i / 4), 2)) }
  changes += [:door(at(1, 0), 3), :door(at(2, 0), 4), :door(at(3, 0), garden_door)]
  changes += [:kind(at(2, 0), :nursery), :kind(at(3, 0), :snug), :name("W".repeat(30))]
  with_changes(new_design(), changes)
}

// A way out of each of the game's houses, at par. These were found by a separate solver, and not by
// the page's own search.
pub const solutions: List<Text> = [
  "right A4 right",
  "A4 right right D4 right right",
  "right C4 G4 right right",
  "B3 D4 right G3 right right right",
  "right A3 right C5 down B4 right",
  "up A4 down right up A4 down A4 right",
  "C4 A3 up A4 left right down C5 right right",
  "G3 B3 up E4 right right A4 right down B4 right",
  "down C5 right F3 A3 E4 right up E4 right",
  "F3 C4 up right down left F3 C4 up right down right right",
  "left B3 right down E4 right left G3 left C5 E4 C4 down right right G3 right",
  "right left D4 D4 up C5 F3 D4 right G4 up right left D4 down F4 right right D4 down right",
]
