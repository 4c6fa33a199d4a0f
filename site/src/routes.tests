import ./chord { Chord, Mark, Note }
import ./house { Rise, Room }
import ./journey { Journey }
import ./keys { Keys }
import ./moves { starting_position }
import ./sample { at, sample_house }

test "a click finds the rolls to a room, but never plays a note to get there" {
  house = sample_house()
  start = starting_position(house)
  expect rolls_to(house, start, at(0, 0)) == some([])
  expect rolls_to(house, Position { ..start, place: at(0, 1) }, at(1, 0))
    == some([Move.roll(:down), Move.roll(:right)])
  expect rolls_to(house, start, at(2, 0)) is none
}

// The slow way: floods the house with rolls, then with one more note, and so on.
fn fewest_notes(house: House) -> Int? {
  var reached = Set.of([starting_position(house)]), note_count = 0
  loop {
    while spread(house, edit reached, Direction.all.map(way => Move.roll(way))) {}
    for position in reached {
      if house.is_garden(position.place) { return note_count }
    }

    var notes = List<Move>()
    for note in 48..=72 { notes.push(:play(note)) }
    if not spread(house, edit reached, notes) { return none }
    note_count += 1
  }
}

fn spread(house: House, edit reached: Set<Position>, moves: [Move]) -> Bool {
  before = copy reached
  for position in before {
    for move in moves {
      if attempt(house, position, move) is :moved(to) { reached.add(to) }
    }
  }

  reached.size > before.size
}

test "the best route gets out in as few notes as a flood does" (
  first: Mark,
  second: Mark,
  rise: Rise,
  chord: Chord,
  key: Note,
  loose_key: Note,
) {
  house = House {
    rooms: [
      Room { place: at(0, 0), kind: :parlor, door: first, stairs: rise },
      Room { place: at(1, 0), kind: :hall, door: second },
      Room { place: at(2, 0), kind: :garden },
      Room { place: at(0, 1), kind: :attic, loose_key },
    ],
    start: at(0, 0),
    chord,
    keys: Keys.of([key, 60]),
  }

  route = best_route(house, starting_position(house)) else {
    expect fewest_notes(house) is none
    return
  }

  var journey = Journey(house)
  for move in route { expect journey.make(move) is none }
  expect journey.is_over() and fewest_notes(house) == journey.notes_played()
}
