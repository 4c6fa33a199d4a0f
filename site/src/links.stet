// A route as a few letters, which fit in a link or in the browser's storage.
import ./chord { Note, lowest_note }
import ./house { Direction, House }
import ./journey { Journey }
import ./moves { Move }

table letter_for(direction: Direction) -> u8 {
  :left  => 'L'
  :right => 'R'
  :up    => 'U'
  :down  => 'D'
}

// The keys are "a" to "y", from the lowest up.
fn write_move(move: Move) -> u8 {
  match move {
    :play(note) => 'a' + u8(note - lowest_note)
    :roll(direction) => letter_for(direction)
  }
}

fn read_move(letter: u8) -> Move? {
  for direction in Direction.all {
    if letter == letter_for(direction) { return Move.roll(direction) }
  }

  Move.play(try Note.of(Int(letter) - 'a' + lowest_note))
}

pub proof fn moves_read_back(move: Move) { claim read_move(write_move(move)) == some(move) }

// The letters are this journey's moves, one for each and in order.
spec fn spells(letters: [u8], journey: Journey) -> Bool {
  letters.size == journey.steps.size
    and every i in 0..letters.size { letters[i] == write_move(journey.steps[i].move) }
}

pub fn write_route(journey: Journey) -> Text {
  claim spells(result.bytes, journey)

  journey.steps.map(step => write_move(step.move)).utf8_lossy()
}

spec fn is_spelling_of(journey: Journey, house: House, letters: Str) -> Bool {
  journey.house == house and spells(letters.bytes, journey)
}

// Anyone can edit the letters, so their moves are made by the rules. The route may end anywhere.
pub fn read_route(house: House, letters: Str) -> Journey? {
  claim if result is some(journey) { is_spelling_of(journey, house, letters) }

  // No route is ever refused.
  claim every written: Journey {
    if is_spelling_of(written, house, letters) { result == some(written) }
  }

  var journey = Journey(house)
  for at, letter in letters.bytes {
    invariant journey.house == house and spells(letters.bytes[..at], journey)
    invariant every written: Journey {
      if is_spelling_of(written, house, letters) { journey.steps == written.steps[..at] }
    }

    if journey.make(try read_move(letter)) is not none { return none }
  }

  journey
}

// A route that's kept for later comes back as it was, however far it had got.
pub proof fn every_route_reads_back(journey: Journey) {
  claim read_route(journey.house, write_route(journey)) == some(journey)
}

spec fn is_link_to(journey: Journey, house: House, letters: Str) -> Bool {
  journey.is_over() and is_spelling_of(journey, house, letters)
}

// A link's route has to end in the garden.
pub fn read_way_out(house: House, letters: Str) -> Journey? {
  claim if result is some(journey) { is_link_to(journey, house, letters) }

  // No way out is ever refused.
  claim every sent: Journey {
    if is_link_to(sent, house, letters) { result == some(sent) }
  }

  journey = try read_route(house, letters)
  if journey.is_over() { journey } else { none }
}

// Every way out makes a link that works, however long it is, and the link gives back that route.
pub proof fn every_way_out_reads_back(journey: Journey) {
  require journey.is_over()

  claim read_way_out(journey.house, write_route(journey)) == some(journey)
}
