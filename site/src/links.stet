// A finished route as a few letters that fit in a link.
import ./chord { Note, lowest_note }
import ./house { Direction, House }
import ./journey { Journey }
import ./moves { Move }

table letter_for(direction: Direction) -> u8 {
  :left  => 'L'
  :right => 'R'
  :up    => 'U'
  :down  => 'D'
}

// The keys are "a" to "y", from the lowest up.
fn write_move(move: Move) -> u8 {
  match move {
    :play(note) => 'a' + u8(note - lowest_note)
    :roll(direction) => letter_for(direction)
  }
}

fn read_move(letter: u8) -> Move? {
  for direction in Direction.all {
    if letter == letter_for(direction) { return Move.roll(direction) }
  }

  Move.play(try Note.of(Int(letter) - 'a' + lowest_note))
}

pub proof fn moves_read_back(move: Move) { claim read_move(write_move(move)) == some(move) }

pub fn write_route(journey: Journey) -> Text {
  journey.steps.map(step => write_move(step.move)).utf8_lossy()
}

// Anyone can edit a link, so its moves are made by the rules, and have to end in the garden.
pub fn read_route(house: House, letters: Str) -> Journey? {
  claim if result is some(journey) { journey.is_over() }

  var journey = Journey(house)
  for letter in letters.bytes {
    if journey.make(try read_move(letter)) is not none { return none }
  }

  if journey.is_over() { journey } else { none }
}
