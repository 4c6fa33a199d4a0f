// The game's own twelve houses, in the order in which they're played. A link names its house by
// number, so a new house goes at the end.
import ./house { House, Place, Room }
import ./keys { Keys }
import ./level { Level }
import ./notes { chord_named, note_named, notes_named }

pub const levels: List<Level> = List.filled_by(puzzles.size, index => {
  puzzle = puzzles[index]
  Level.numbered(index + 1, puzzle.name, puzzle.tip, puzzle.par, puzzle.house)
})

pub fn numbered(number: Int) -> Level? {
  if 1 <= number <= levels.size { levels[number - 1] } else { none }
}

// Even an exact copy of one of the twelve, with the same name, is saved apart from it.
pub proof fn built_houses_share_nothing(built: Level) {
  require built.origin is :built(_)
  claim every level in levels { level.saved_as() != built.saved_as() }
}

data Puzzle { name: Text, tip: Text, par: Int, house: House }

fn at(column: Int, floor: Int) -> Place { Place { column, floor } }

// The piano starts in the first room.
fn house_of(chord: Str, keys: Keys, take rooms: List<Room>) -> House {
  House { start: rooms[0].place, rooms, chord: chord_named(chord), keys }
}

fn only(names: Str) -> Keys { Keys.of(notes_named(names)) }

const puzzles: List<Puzzle> = [
  Puzzle {
    name: "The Gatehouse",
    tip: "Get the piano to the garden. A door is open while two held notes are its number of semitones apart. Click the next room to roll in, then play a key marked 5.",
    par: 1,
    house: house_of("C4 E4 G4", Keys.all(), [
      Room { place: at(0, 0), kind: :parlor, door: 4 },
      Room { place: at(1, 0), kind: :hall, door: 5 },
      Room { place: at(2, 0), kind: :garden },
    ]),
  },
  Puzzle {
    name: "The Long Gallery",
    tip: "A new note pushes out the oldest, and is measured against both that stay. So one key can open two doors.",
    par: 2,
    house: house_of("A3 C4 F4", Keys.all(), [
      Room { place: at(0, 0), kind: :library, door: 4 },
      Room { place: at(1, 0), kind: :gallery, door: 9 },
      Room { place: at(2, 0), kind: :parlor, door: 7 },
      Room { place: at(3, 0), kind: :conservatory, door: 3 },
      Room { place: at(4, 0), kind: :garden },
    ]),
  },
  Puzzle {
    name: "Nursery Cottage",
    tip: "No key may be played where somebody is asleep. Go in with a chord that will also get you out.",
    par: 2,
    house: house_of("B4 G3 E4", Keys.all(), [
      Room { place: at(0, 0), kind: :kitchen, door: 9 },
      Room { place: at(1, 0), kind: :parlor, door: 3 },
      Room { place: at(2, 0), kind: :nursery, door: 7 },
      Room { place: at(3, 0), kind: :garden },
    ]),
  },
  Puzzle {
    name: "Two Sleepers",
    tip: "Three doors must be open at once. In any chord, the two smaller distances add up to the largest.",
    par: 3,
    house: house_of("E4 B4 G4", Keys.all(), [
      Room { place: at(0, 0), kind: :hall, door: 5 },
      Room { place: at(1, 0), kind: :library, door: 4 },
      Room { place: at(2, 0), kind: :snug, door: 3 },
      Room { place: at(3, 0), kind: :bedroom, door: 7 },
      Room { place: at(4, 0), kind: :garden },
    ]),
  },
  Puzzle {
    name: "The Back Stairs",
    tip: "The piano has lost all but four of its keys. Stairs shift the whole chord, and can carry it to notes that you can't play.",
    par: 3,
    house: house_of("A4 C4 F4", only("A3 C4 B4 C5"), [
      Room { place: at(0, 1), kind: :gallery, door: 9 },
      Room { place: at(1, 1), kind: :library, door: 3 },
      Room { place: at(2, 1), kind: :parlor },
      Room { place: at(2, 0), kind: :kitchen, door: 4, stairs: 5 },
      Room { place: at(3, 0), kind: :garden },
    ]),
  },
  Puzzle {
    name: "One Good Key",
    tip: "Only A4 is left. Play it upstairs, and it's a different note by the time that you come down.",
    par: 3,
    house: house_of("E4 C4 A3", only("A4"), [
      Room { place: at(0, 0), kind: :parlor, door: 5, stairs: 4 },
      Room { place: at(0, 1), kind: :attic },
      Room { place: at(1, 0), kind: :hall, door: 7, stairs: 7 },
      Room { place: at(1, 1), kind: :library },
      Room { place: at(2, 0), kind: :garden },
    ]),
  },
  Puzzle {
    name: "Lost Property",
    tip: "One of the lost keys is lying upstairs. Roll in to pick it up, and it's yours to play.",
    par: 4,
    house: house_of("D4 A4 F4", only("A3 C4 A4"), [
      Room { place: at(1, 0), kind: :hall, door: 8, stairs: 5 },
      Room { place: at(0, 0), kind: :kitchen, door: 9 },
      Room { place: at(1, 1), kind: :gallery },
      Room { place: at(0, 1), kind: :attic, door: 4, loose_key: note_named("C5") },
      Room { place: at(2, 0), kind: :conservatory, door: 7 },
      Room { place: at(3, 0), kind: :garden },
    ]),
  },
  Puzzle {
    name: "Over the Top",
    tip: "The only way is up and across. Not every key that's lying about is worth the notes that it takes to fetch.",
    par: 5,
    house: house_of("C5 A4 E4", only("G3 B3 E4 A4 B4"), [
      Room { place: at(0, 0), kind: :kitchen, stairs: 2 },
      Room { place: at(0, 1), kind: :library, door: 4 },
      Room { place: at(1, 1), kind: :bedroom, door: 3 },
      Room { place: at(2, 1), kind: :gallery, door: 8 },
      Room { place: at(3, 1), kind: :attic },
      Room { place: at(3, 0), kind: :hall, door: 9, stairs: 2 },
      Room { place: at(2, 0), kind: :parlor, door: 7 },
      Room { place: at(1, 0), kind: :conservatory, door: 4, loose_key: note_named("F4") },
      Room { place: at(4, 0), kind: :garden },
    ]),
  },
  Puzzle {
    name: "The Cellar Steps",
    tip: "There are two ways across: past the cat, or underneath her.",
    par: 5,
    house: house_of("F4 A4 D4", only("F3 A3 A4 C5"), [
      Room { place: at(0, 0), kind: :parlor, door: 6 },
      Room { place: at(1, 0), kind: :snug, door: 5 },
      Room { place: at(2, 0), kind: :conservatory, door: 3 },
      Room { place: at(0, -1), kind: :cellar, door: 8, stairs: 5 },
      Room { place: at(1, -1), kind: :cellar, door: 4, loose_key: note_named("E4") },
      Room { place: at(2, -1), kind: :cellar, stairs: 4 },
      Room { place: at(3, 0), kind: :garden },
    ]),
  },
  Puzzle {
    name: "Penrose Lodge",
    tip: "Keys play only in the first room, and the two staircases don't match. Go round in a circle, and you come back in another key.",
    par: 4,
    house: house_of("E4 C4 A4", only("F3 C4"), [
      Room { place: at(0, 0), kind: :parlor, door: 9, stairs: 2 },
      Room { place: at(0, 1), kind: :bedroom, door: 7 },
      Room { place: at(1, 1), kind: :nursery },
      Room { place: at(1, 0), kind: :snug, door: 4, stairs: 5 },
      Room { place: at(2, 0), kind: :bedroom, door: 3 },
      Room { place: at(3, 0), kind: :garden },
    ]),
  },
  Puzzle {
    name: "The Tall House",
    tip: "It's a long way down. Work backward from the chord that you'll need to pass the cat.",
    par: 7,
    house: house_of("D4 A4 E4", only("B3 C4 C5"), [
      Room { place: at(1, 2), kind: :library },
      Room { place: at(0, 2), kind: :attic, door: 5, loose_key: note_named("E4") },
      Room { place: at(1, 1), kind: :gallery, door: 12, stairs: 7 },
      Room { place: at(0, 1), kind: :parlor, door: 9 },
      Room { place: at(2, 1), kind: :nursery, loose_key: note_named("G3") },
      Room { place: at(0, 0), kind: :kitchen, door: 4, stairs: 2 },
      Room { place: at(1, 0), kind: :snug, door: 8 },
      Room { place: at(2, 0), kind: :conservatory, door: 7 },
      Room { place: at(3, 0), kind: :garden },
    ]),
  },
  Puzzle {
    name: "Cadence Manor",
    tip: "The last house has a little of everything. Take your time: the garden will keep.",
    par: 9,
    house: house_of("C4 A4 F3", only("F3 D4 G4 B4"), [
      Room { place: at(0, 0), kind: :hall, door: 7, stairs: 7 },
      Room { place: at(1, 0), kind: :kitchen, loose_key: note_named("C5") },
      Room { place: at(0, 1), kind: :library, door: 10 },
      Room { place: at(1, 1), kind: :gallery, door: 2, stairs: 5 },
      Room { place: at(1, 2), kind: :attic, door: 9 },
      Room { place: at(2, 2), kind: :nursery, loose_key: note_named("F4") },
      Room { place: at(2, 1), kind: :bedroom, door: 8 },
      Room { place: at(3, 1), kind: :parlor },
      Room { place: at(3, 0), kind: :snug, door: 3, stairs: 5 },
      Room { place: at(2, 0), kind: :conservatory, door: 6, loose_key: note_named("C4") },
      Room { place: at(4, 0), kind: :garden },
    ]),
  },
]
