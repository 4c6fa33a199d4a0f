// A small house that has one of everything, for the tests of the rules.
//
//     attic (F4)
//       +2
//     parlor     4    nursery    5    garden
import ./house { House, Place, Room }
import ./keys { Keys }
import ./notes { chord_named, note_named, notes_named }

pub fn at(column: Int, floor: Int) -> Place { Place { column, floor } }

pub fn sample_house() -> House {
  House {
    rooms: [
      Room { place: at(0, 0), kind: :parlor, door: 4, stairs: 2 },
      Room { place: at(1, 0), kind: :nursery, door: 5 },
      Room { place: at(2, 0), kind: :garden },
      Room { place: at(0, 1), kind: :attic, loose_key: note_named("F4") },
    ],
    start: at(0, 0),
    chord: chord_named("C4 E4 G4"),
    keys: Keys.of(notes_named("C4 E4 C5")),
  }
}
