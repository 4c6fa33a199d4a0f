import ./moves { Move }
import ./sample { sample_house }

test "a chord's bar is shared among the doors that it was carried through" {
  var journey = Journey(sample_house())
  moves: List<Move> = [:roll(:right), :roll(:left), :roll(:up), :play(60)]
  for move in moves { expect journey.make(move) is none }
  expect frames(journey).map(frame => frame.step_count) == [0, 1, 2, 3, 4]
  expect frames(journey).map(frame => frame.starts_bar) == [true, false, false, true, true]
  expect frames(journey).map(frame => frame.hold_ms) == [400, 400, 400, 1200, 1200]
}
