// Finding a route through a house, for hints and for rolling to a room that was clicked.
import ./chord { highest_note, lowest_note }
import ./house { Direction, House, Place }
import ./moves { Move, Position, attempt }

// A way out with the fewest notes and, of those, the fewest moves. It's none if there's no way out.
pub fn best_route(house: House, from: Position) -> List<Move>? {
  var notes = List<Move>()
  for note in lowest_note..=highest_note { notes.push(:play(note)) }
  search(house, from, notes, place => house.is_garden(place))
}

// The shortest way to a room without playing a note.
pub fn rolls_to(house: House, from: Position, goal: Place) -> List<Move>? {
  search(house, from, [], place => place == goal)
}

// A position that the search has reached, and how. `parent` is an index among the visits.
data Visit { position: Position, move_count: Int, arrival: Arrival? }
data Arrival { parent: Int, move: Move }

// Each round rolls everywhere that it can, and only then tries one more note. So the first visit
// to a position is the cheapest.
fn search(house: House, from: Position, notes: [Move], is_goal: fn(Place) -> Bool) -> List<Move>? {
  rolls = Direction.all.map(direction => Move.roll(direction))
  var visits = List<Visit>(), seen = Set<Position>(), waiting = Heap<Visit>()
  waiting.push(Visit { position: from, move_count: 0, arrival: none }, is_shorter)
  while waiting.size > 0 {
    round_start = visits.size
    while waiting.pop(is_shorter) is some(visit) {
      if seen.has(visit.position) { continue }
      seen.add(visit.position)
      visits.push(visit)
      if is_goal(visit.position.place) { return route_to_last(visits) }
      try_moves(house, visits, visits.size - 1, rolls, seen, edit waiting)
    }

    for index in round_start..visits.size {
      try_moves(house, visits, index, notes, seen, edit waiting)
    }
  }

  none
}

fn is_shorter(a: Visit, b: Visit) -> Bool { a.move_count < b.move_count }

fn try_moves(
  house: House,
  visits: [Visit],
  parent: Int,
  moves: [Move],
  seen: Set<Position>,
  edit waiting: Heap<Visit>,
) {
  move_count = visits[parent].move_count + 1
  for move in moves {
    if attempt(house, visits[parent].position, move) is :moved(position)
        and not seen.has(position) {
      waiting.push(Visit { position, move_count, arrival: Arrival { parent, move } }, is_shorter)
    }
  }
}

fn route_to_last(visits: [Visit]) -> List<Move> {
  var route = List<Move>(), index = visits.size - 1
  while visits[index].arrival is some(arrival) {
    route.push(arrival.move)
    index = arrival.parent
  }

  route.reversed()
}
