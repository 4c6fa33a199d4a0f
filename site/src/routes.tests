import ./chord { Chord, Mark, Note }
import ./house { Rise, Room }
import ./journey { Journey }
import ./keys { Keys }
import ./moves { starting_position }
import ./sample { at, sample_house }
import ./twelve { levels }

test "a click finds the rolls to a room, but never plays a note to get there" {
  house = sample_house()
  start = starting_position(house)
  expect rolls_to(house, start, at(0, 0)) == some([])
  expect rolls_to(house, Position { ..start, place: at(0, 1) }, at(1, 0))
    == some([Move.roll(:down), Move.roll(:right)])
  expect rolls_to(house, start, at(2, 0)) is none
}

// The slow way: floods the house with rolls, then with one more note, and so on.
fn fewest_notes(house: House) -> Int? {
  var reached = Set.of([starting_position(house)]), note_count = 0
  loop {
    while spread(house, edit reached, Direction.all.map(way => Move.roll(way))) {}
    for position in reached {
      if house.is_garden(position.place) { return note_count }
    }

    var notes = List<Move>()
    for note in 48..=72 { notes.push(:play(note)) }
    if not spread(house, edit reached, notes) { return none }
    note_count += 1
  }
}

fn never_reached(house: House) -> List<Place> {
  var moves = Direction.all.map(way => Move.roll(way))
  for note in 48..=72 { moves.push(:play(note)) }
  var reached = Set.of([starting_position(house)])
  while spread(house, edit reached, moves) {}
  house.rooms.map(room => room.place).filter(place => reached.all(at => at.place != place))
}

fn spread(house: House, edit reached: Set<Position>, moves: [Move]) -> Bool {
  before = copy reached
  for position in before {
    for move in moves {
      if attempt(house, position, move) is :moved(to) { reached.add(to) }
    }
  }

  reached.size > before.size
}

test "the best route gets out in as few notes as a flood does" (
  first: Mark,
  second: Mark,
  rise: Rise,
  chord: Chord,
  key: Note,
  loose_key: Note,
) {
  house = House {
    rooms: [
      Room { place: at(0, 0), kind: :parlor, door: first, stairs: rise },
      Room { place: at(1, 0), kind: :hall, door: second },
      Room { place: at(2, 0), kind: :garden },
      Room { place: at(0, 1), kind: :attic, loose_key },
    ],
    start: at(0, 0),
    chord,
    keys: Keys.of([key, 60]),
  }

  route = best_route(house, starting_position(house)) else {
    expect fewest_notes(house) is none
    expect survey(house) == :no_way_out(never_reached(house))
    return
  }

  var journey = Journey(house)
  for move in route { expect journey.make(move) is none }
  expect journey.is_over() and fewest_notes(house) == journey.notes_played()
  expect survey(house) == :way_out(journey.notes_played())
}

test "a flood finds no way out of any of the game's houses in fewer notes than its par" {
  set_time_limit(120s)
  level = levels[each(0..levels.size)]
  expect fewest_notes(level.house) == level.par
  expect survey(level.house) is :way_out(par) and par == level.par
}

// The fewest notes, and then the fewest moves, to each position. It tries every move from every
// position, until none gets any cheaper.
fn cheapest(house: House, moves: [Move]) -> Map<Position, (Int, Int)> {
  var costs = Map.of([starting_position(house)], start => (start, (0, 0)))
  loop {
    before = copy costs
    for position, (note_count, move_count) in before {
      for move in moves {
        :moved(to) = attempt(house, position, move) else continue
        cost = (note_count + (if move is :play(_) { 1 } else { 0 }), move_count + 1)
        costs[to] = min(cost, costs.get(to) else cost)
      }
    }

    if costs == before { return costs }
  }
}

fn cheapest_to(costs: Map<Position, (Int, Int)>, goal: Place) -> (Int, Int)? {
  costs.keys().filter(position => position.place == goal).map(position => costs[position]).min()
}

fn cost_of(route: [Move]) -> (Int, Int) { (route.count(move => move is :play(_)), route.size) }

// Its doors are ones that the opening chord opens, or nearly, so that most of these can be crossed.
type CommonMark = Mark where it is 3 | 4 | 5 | 7

test "in a house with a way round, hints and clicks take the cheapest route, if there's any" (
  marks: [CommonMark; 3],
  rises: [Rise; 2],
  is_hushed: Bool,
  key: Note,
) {
  set_time_limit(120s)
  house = House {
    rooms: [
      Room { place: at(0, 0), kind: :parlor, door: marks[0], stairs: rises[0] },
      Room { place: at(0, 1), kind: :attic, door: marks[1] },
      Room { place: at(1, 1), kind: :library },
      Room {
        place: at(1, 0),
        kind: if is_hushed { :snug } else { :hall },
        door: marks[2],
        stairs: rises[1],
      },
      Room { place: at(2, 0), kind: :garden },
    ],
    start: at(0, 0),
    chord: Chord { oldest: 55, middle: 59, newest: 62 },
    keys: Keys.of([key]),
  }

  start = starting_position(house)
  rolls = Direction.all.map(way => Move.roll(way))
  by_rolling = cheapest(house, rolls)
  for room in house.rooms {
    expect rolls_to(house, start, room.place).map(cost_of) == cheapest_to(by_rolling, room.place)
  }

  by_playing = cheapest(house, rolls + [Move.play(key)])
  expect best_route(house, start).map(cost_of) == cheapest_to(by_playing, at(2, 0))
}
