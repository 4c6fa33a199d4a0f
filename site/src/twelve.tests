import ./journey { Journey }
import ./house { Direction, RoomKind }
import ./moves { Move, Position, attempt, starting_position }
import ./routes { best_route }

test "every house can be left, and its par is the fewest notes that do it" {
  level = levels[each(0..levels.size)]
  route = best_route(level.house, starting_position(level.house)) else panic("there's no way out")
  var journey = Journey(level.house)
  for move in route { expect journey.make(move) is none }
  expect journey.is_over() and journey.notes_played() == level.par
}

test "every door and staircase leads to a room, and no two rooms share a place" {
  house = levels[each(0..levels.size)].house
  for room in house.rooms {
    expect house.rooms.count(other => other.place == room.place) == 1
    expect (room.door is none) == (house.passage(room.place, :right) is none)
    expect (room.stairs is none) == (house.passage(room.place, :up) is none)
  }
}

// Tries every move from every position that the piano can get to.
test "the piano can get to every room, and so to every loose key" {
  set_time_limit(120s)
  house = levels[each(0..levels.size)].house
  var moves = Direction.all.map(way => Move.roll(way))
  for note in 48..=72 { moves.push(:play(note)) }

  var unreached = house.rooms.map(room => room.place)
  var seen = Set.of([starting_position(house)]), waiting = Deque<Position>()
  waiting.push_back(starting_position(house))
  while not unreached.is_empty() and waiting.pop_front() is some(position) {
    unreached.retain(place => place != position.place)
    for move in moves {
      if attempt(house, position, move) is :moved(to) and not seen.has(to) {
        seen.add(to)
        waiting.push_back(to)
      }
    }
  }

  expect unreached == []
}

test "the garden is at ground level and to the right of every room, where it's drawn" {
  house = levels[each(0..levels.size)].house
  [garden] = house.rooms.filter(room => room.kind == :garden) else panic("there must be one garden")
  expect garden.place.floor == 0
  expect house.rooms.all(room => room == garden or room.place.column < garden.place.column)
}

// A built house may have them, and the page then makes room for both signs.
test "none of the twelve has a staircase that stands on another" {
  house = levels[each(0..levels.size)].house
  for room in house.rooms {
    expect room.stairs is none or house.passage(room.place, :down) is none
  }
}

test "a loose key is one that the piano lacks" {
  house = levels[each(0..levels.size)].house
  for room in house.rooms {
    if room.loose_key is some(note) { expect not house.keys.has(note) }
  }
}

// A phone hides the rooms' names. Only the garden has a sign.
test "no tip depends on a room's name" {
  tip = levels[each(0..levels.size)].tip
  expect RoomKind.all.filter(kind => kind != :garden and tip.contains(kind.label)) == []
}

// Scores are saved under these.
expect Set.of(levels.map(level => level.name)).size == levels.size
