import ./notes { chord_named, note_named }
import ./sample { at, sample_house }

// Makes each move in the sample house, and stops at the first that's refused.
fn outcome_of(moves: [Move]) -> Outcome {
  var position = starting_position(sample_house())
  for move in moves {
    match attempt(sample_house(), position, move) {
      :moved(to) => position = to
      :refused(why) => return :refused(why)
    }
  }

  :moved(position)
}

fn key(name: Str) -> Move { :play(note_named(name)) }

test "an open door lets the piano through, and a shut one or a wall doesn't" {
  expect outcome_of([:roll(:right)]) is :moved(to) and to.place == at(1, 0)
  expect outcome_of([:roll(:right), :roll(:right)]) == :refused(:shut_door(5))
  expect outcome_of([:roll(:left)]) == :refused(:no_passage(:left))
  expect outcome_of([:roll(:right), :roll(:up)]) == :refused(:no_passage(:up))
}

test "a door shuts when one of its notes is pushed out" {
  expect outcome_of([key("C5"), :roll(:right)]) == :refused(:shut_door(4))
}

test "no key plays in a hushed room" {
  expect outcome_of([:roll(:right), key("C5")]) == :refused(:hushed)
}

test "stairs raise the chord on the way up, and lower it on the way down" {
  expect outcome_of([:roll(:up)]) is :moved(above) and above.chord == chord_named("D4 F♯4 A4")
  expect outcome_of([:roll(:up), key("C4"), :roll(:down)]) is :moved(below)
    and below.chord == chord_named("E4 G4 B♭3")
}

test "stairs refuse a chord that would leave the keyboard" {
  expect outcome_of([key("C5"), :roll(:up)]) == :refused(:off_keyboard(2))
}

test "a missing key plays once it has been fetched" {
  expect outcome_of([key("F4")]) == :refused(:missing_key(note_named("F4")))
  expect outcome_of([:roll(:up), :roll(:down), key("F4")]) is :moved(to)
    and to.chord == chord_named("E4 G4 F4")
}

test "nothing moves once the piano is in the garden" {
  outside = Position { ..starting_position(sample_house()), place: at(2, 0) }
  expect attempt(sample_house(), outside, key("C4")) == :refused(:already_out)
  expect attempt(sample_house(), outside, :roll(:left)) == :refused(:already_out)
}
