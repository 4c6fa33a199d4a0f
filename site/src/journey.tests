import ./notes { chord_named, note_named }
import ./sample { at, sample_house }

fn key(name: Str) -> Move { :play(note_named(name)) }

fn journey_of(moves: [Move]) -> Journey {
  var journey = Journey(sample_house())
  for move in moves { expect journey.make(move) is none }
  journey
}

fn way_out() -> List<Move> {
  [:roll(:up), :roll(:down), key("C4"), key("E4"), key("F4"), :roll(:right), :roll(:right)]
}

test "a journey ends in the garden, and counts its notes but not its rolls" {
  expect not journey_of(way_out()[..6]).is_over()
  expect journey_of(way_out()).is_over()
  expect journey_of(way_out()).notes_played() == 3
}

test "undo takes back a fetched key along with the roll" {
  var journey = journey_of([:roll(:up)])
  journey.undo()
  expect journey.position().place == at(0, 0)
  expect journey.make(key("F4")) == Refusal.missing_key(note_named("F4"))
  journey.undo()
  expect journey.steps.is_empty()
}

test "the progression has a chord for each note and flight of stairs, and none for a door" {
  expect journey_of(way_out()).progression() == [
    Bar { step_count: 0, chord: chord_named("C4 E4 G4"), cause: :opening },
    Bar { step_count: 1, chord: chord_named("D4 F♯4 A4"), cause: :stairs_up },
    Bar { step_count: 2, chord: chord_named("C4 E4 G4"), cause: :stairs_down },
    Bar { step_count: 3, chord: chord_named("E4 G4 C4"), cause: :note },
    Bar { step_count: 4, chord: chord_named("G4 C4 E4"), cause: :note },
    Bar { step_count: 5, chord: chord_named("C4 E4 F4"), cause: :note },
  ]
}
