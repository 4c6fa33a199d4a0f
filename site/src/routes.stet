// Finding a route through a house: for hints, for a click on a room, and for a built house's par.
import ./chord { Chord, highest_note, lowest_note }
import ./house { Direction, House, Place }
import ./journey { Journey }
import ./moves { Move, Position, attempt, starting_position }

// Where these moves take the piano, in this order. It's none if any of them is refused.
spec fn end_of(house: House, from: Position, route: [Move]) -> Position? {
  last = route.last() else return from
  before = try end_of(house, from, route[..route.size - 1])
  if attempt(house, before, last) is :moved(to) { to } else { none }
}

spec fn notes_in(route: [Move]) -> Int { route.count(move => move is :play(_)) }

spec fn leads_out(house: House, route: [Move]) -> Bool {
  end_of(house, starting_position(house), route) is some(end) and house.is_garden(end.place)
}

// There's a way out in exactly this many notes, and none in fewer.
pub spec fn is_par(house: House, note_count: Int) -> Bool {
  (any route: List<Move> { leads_out(house, route) and notes_in(route) == note_count })
    and every route: List<Move> { not leads_out(house, route) or notes_in(route) >= note_count }
}

// However the player gets out, the count of notes that they're shown is never below par.
pub proof fn nobody_beats_par(journey: Journey, par: Int) {
  require journey.is_over(), is_par(journey.house, par)
  claim journey.notes_played() >= par

  journeys_are_routes(journey, journey.steps.size)
}

proof fn journeys_are_routes(journey: Journey, count: Int) {
  require 0 <= count <= journey.steps.size
  decreases count

  spec route = journey.steps[..count].map(step => step.move)
  claim end_of(journey.house, starting_position(journey.house), route) == journey.position_at(count)

  if count > 0 { journeys_are_routes(journey, count - 1) }
}

spec fn can_reach(house: House, from: Position, place: Place) -> Bool {
  any route: List<Move> { end_of(house, from, route)?.place == place }
}

pub type Survey = way_out(par: Size) | no_way_out(unreached: List<Place>)

pub spec fn is_survey_of(house: House, found: Survey) -> Bool {
  match found {
    :way_out(par) => is_par(house, par)
    :no_way_out(unreached) => (every route: List<Move> { not leads_out(house, route) })
      and every room in house.rooms {
        unreached.has(room.place) != can_reach(house, starting_position(house), room.place)
      }
  }
}

// This can take seconds in a large house that has most of its keys.
pub fn survey(house: House) -> Survey {
  claim is_survey_of(house, result)

  (start, notes) = (starting_position(house), every_note())
  match search(house, start, notes, place => house.is_garden(place)) {
    :found(route) => :way_out(route.count(move => move is :play(_)))
    :exhausted(nodes) => {
      prove every room in house.rooms {
        not has_node_at(nodes, room.place) or can_reach(house, start, room.place)
      } by {
        nodes_can_be_reached(house, start, notes, nodes, room.place)
      }

      :no_way_out(
        house.rooms.map(room => room.place).filter(place => not has_node_at(nodes, place))
      )
    }
  }
}

fn has_node_at(nodes: [Node], place: Place) -> Bool {
  nodes.any(node => node.position.place == place)
}

fn every_note() -> List<Move> {
  claim every move: Move { result.has(move) == (move is :play(_)) }

  var notes = List<Move>()
  for note in lowest_note..=highest_note { notes.push(:play(note)) }
  notes
}

// A way out with the fewest notes and, of those, the fewest moves. It's none if there's no way out.
pub fn best_route(house: House, from: Position) -> List<Move>? {
  claim if result is some(route) {
    end_of(house, from, route) is some(end) and house.is_garden(end.place)
  }

  claim if result is some(best) {
    every route: List<Move> {
      if end_of(house, from, route) is some(end) and house.is_garden(end.place) {
        notes_in(route) >= notes_in(best)
      }
    }
  }

  // The player is never told that there's no way out when there is one.
  claim if result is none {
    every route: List<Move> {
      if end_of(house, from, route) is some(end) { not house.is_garden(end.place) }
    }
  }

  search(house, from, every_note(), place => house.is_garden(place)).route()
}

// The shortest way to a room without playing a note.
pub fn rolls_to(house: House, from: Position, goal: Place) -> List<Move>? {
  claim if result is some(route) { end_of(house, from, route)?.place == goal }
  claim if result is some(route) { route.all(move => move is :roll(_)) }

  // A room that can be rolled to is never refused.
  claim if result is none {
    every route: List<Move> {
      if route.all(move => move is :roll(_)) { end_of(house, from, route)?.place != goal }
    }
  }

  search(house, from, [], place => place == goal).route()
}

// A search that doesn't find its goal has been everywhere that the piano can go.
type Search = found(route: List<Move>) | exhausted(nodes: List<Node>)

fn Search.route(self) -> List<Move>? {
  if self is :found(route) { route } else { none }
}

// A position that the search has reached, and how. `parent` is an index among the nodes.
data Node { position: Position, note_count: Int, move_count: Int, arrival: Arrival? }
data Arrival { parent: Int, move: Move }

fn notes_for(move: Move) -> Int {
  if move is :play(_) { 1 } else { 0 }
}

// The node is the start, or is one of these notes or a roll on from an earlier node.
spec fn follows(house: House, from: Position, notes: [Move], earlier: [Node], node: Node) -> Bool {
  arrival = node.arrival else return node.position == from and node.note_count == 0
  earlier.get(arrival.parent) is some(parent)
    and (arrival.move is :roll(_) or notes.has(arrival.move))
    and attempt(house, parent.position, arrival.move) == :moved(node.position)
    and node.note_count == parent.note_count + notes_for(arrival.move)
}

// Every node was reached by the rules, so the route that led to it can be followed.
spec fn is_tree(house: House, from: Position, notes: [Move], nodes: [Node]) -> Bool {
  every i, node in nodes { follows(house, from, notes, nodes[..i], node) }
}

// The position has been seen, or is waiting its turn.
spec fn is_found(seen: Set<Position>, waiting: [Node], position: Position) -> Bool {
  seen.has(position) or waiting.any(node => node.position == position)
}

// Wherever one of these moves leads from the position has been found.
spec fn is_tried(
  house: House,
  position: Position,
  moves: [Move],
  seen: Set<Position>,
  waiting: [Node],
) -> Bool {
  every move in moves {
    if attempt(house, position, move) is :moved(to) { is_found(seen, waiting, to) }
  }
}

// The same goes for the first `count` nodes.
spec fn are_tried(
  house: House,
  nodes: [Node],
  count: Int,
  moves: [Move],
  seen: Set<Position>,
  waiting: [Node],
) -> Bool {
  every i in 0..count { is_tried(house, nodes[i].position, moves, seen, waiting) }
}

// If no move leads out of a set of positions, no route does.
proof fn routes_stay_within(
  house: House,
  from: Position,
  moves: [Move],
  seen: Set<Position>,
  route: [Move],
) {
  require seen.has(from), every position in seen { is_tried(house, position, moves, seen, []) }
  decreases route.size
  claim if route.all(move => moves.has(move)) and end_of(house, from, route) is some(end) {
    seen.has(end)
  }

  if route.size > 0 {
    routes_stay_within(house, from, moves, seen, route[..route.size - 1])
  }
}

spec fn keeps_to(route: [Move], notes: [Move]) -> Bool {
  route.all(move => move is :roll(_) or notes.has(move))
}

// Every route of fewer than `note_count` notes ends at one of these positions.
spec fn covers(
  house: House,
  from: Position,
  notes: [Move],
  seen: Set<Position>,
  note_count: Int,
) -> Bool {
  every route: List<Move> {
    if keeps_to(route, notes)
        and notes_in(route) < note_count
        and end_of(house, from, route) is some(end) {
      seen.has(end)
    }
  }
}

// A round tries each note from what was seen before it, and then every roll, so it covers one note
// more.
proof fn a_round_covers_a_note(
  house: House,
  from: Position,
  notes: [Move],
  rolls: [Move],
  before: Set<Position>,
  seen: Set<Position>,
  round: Int,
  route: [Move],
) {
  require covers(house, from, notes, before, round), seen.has(from)
  require every way: Direction { rolls.has(Move.roll(way)) }
  require every position in before { is_tried(house, position, notes, seen, []) }
  require every position in seen { is_tried(house, position, rolls, seen, []) }
  decreases route.size
  claim if keeps_to(route, notes)
      and notes_in(route) <= round
      and end_of(house, from, route) is some(end) {
    seen.has(end)
  }

  if route.size > 0 {
    a_round_covers_a_note(house, from, notes, rolls, before, seen, round, route[..route.size - 1])
  }
}

// Each round rolls everywhere that it can, and only then tries one more note. So the first node
// at a position is the cheapest.
fn search(house: House, from: Position, notes: [Move], is_goal: fn(Place) -> Bool) -> Search {
  proved require notes.all(move => move is :play(_))
  claim if result is :found(route) {
    end_of(house, from, route) is some(end) and is_goal(end.place) and keeps_to(route, notes)
  }

  claim if result is :found(best) {
    every route: List<Move> {
      if keeps_to(route, notes) and end_of(house, from, route) is some(end) and is_goal(end.place) {
        notes_in(route) >= notes_in(best)
      }
    }
  }

  claim if result is :exhausted(nodes) {
    every route: List<Move> {
      if keeps_to(route, notes) and end_of(house, from, route) is some(end) {
        not is_goal(end.place) and nodes.any(node => node.position == end)
      }
    }
  }

  claim if result is :exhausted(nodes) { is_tree(house, from, notes, nodes) }

  rolls = Direction.all.map(direction => Move.roll(direction))
  prove every way: Direction { rolls.has(Move.roll(way)) }
  var nodes = List<Node>(), seen = Set<Position>(), waiting = Heap<Node>()
  var played = Set<Position>()
  spec var round = 0
  waiting.push(Node { position: from, note_count: 0, move_count: 0, arrival: none }, is_shorter)
  while waiting.size > 0 {
    invariant is_tree(house, from, notes, nodes)
    invariant every next in waiting.items() { follows(house, from, notes, nodes, next) }
    invariant is_found(seen, waiting.items(), from)
    invariant every position in seen {
      not is_goal(position.place) and nodes.any(node => node.position == position)
    }

    invariant are_tried(house, nodes, nodes.size, rolls, seen, waiting.items())
    invariant are_tried(house, nodes, nodes.size, notes, seen, waiting.items())
    invariant every position in played { is_tried(house, position, notes, seen, waiting.items()) }
    invariant covers(house, from, notes, seen, round)
    invariant every next in waiting.items() { next.note_count <= round }

    round_start = nodes.size
    spec before = seen
    while waiting.pop(is_shorter) is some(node) {
      invariant is_tree(house, from, notes, nodes)
      invariant every next in waiting.items() { follows(house, from, notes, nodes, next) }
      invariant round_start <= nodes.size
      invariant is_found(seen, waiting.items(), from)
      invariant every position in seen {
        not is_goal(position.place) and nodes.any(node => node.position == position)
      }

      invariant are_tried(house, nodes, nodes.size, rolls, seen, waiting.items())
      invariant are_tried(house, nodes, round_start, notes, seen, waiting.items())
      invariant every position in played { is_tried(house, position, notes, seen, waiting.items()) }
      invariant every position in before { is_tried(house, position, notes, seen, waiting.items()) }
      invariant every next in waiting.items() { next.note_count <= round }
      invariant every i in round_start..nodes.size { nodes[i].note_count <= round }

      if seen.has(node.position) { continue }
      seen.add(node.position)
      nodes.push(node)
      proof routes_arrive(house, from, notes, nodes, nodes.size - 1)
      if is_goal(node.position.place) { return :found(route_to_last(nodes)) }
      try_moves(house, nodes, nodes.size - 1, rolls, seen, edit waiting)
    }

    prove every route: List<Move> {
      if keeps_to(route, notes)
          and notes_in(route) <= round
          and end_of(house, from, route) is some(end) {
        seen.has(end)
      }
    } by {
      a_round_covers_a_note(house, from, notes, rolls, before, seen, round, route)
    }

    spec round += 1
    try_notes(house, nodes, round_start, notes, seen, edit played, edit waiting)
  }

  // Nothing is waiting, so every move from a position that was seen leads to another.
  prove every position in seen { is_tried(house, position, rolls + notes, seen, []) }
  prove every route: List<Move> {
    if route.all(move => (rolls + notes).has(move)) and end_of(house, from, route) is some(end) {
      seen.has(end)
    }
  } by {
    routes_stay_within(house, from, rolls + notes, seen, route)
  }

  :exhausted(nodes)
}

// Tries the notes from each node of a round. `played` has the positions that needn't be tried
// again.
fn try_notes(
  house: House,
  nodes: [Node],
  round_start: Int,
  notes: [Move],
  seen: Set<Position>,
  edit played: Set<Position>,
  edit waiting: Heap<Node>,
) {
  proved require notes.all(move => move is :play(_)) and 0 <= round_start <= nodes.size
  proved require every position in played {
    is_tried(house, position, notes, seen, waiting.items())
  }

  claim every position in played { is_tried(house, position, notes, seen, waiting.items()) }
  claim every i in round_start..nodes.size {
    is_tried(house, nodes[i].position, notes, seen, waiting.items())
  }

  claim every node in (old waiting).items() { waiting.items().has(node) }
  claim every node in waiting.items() {
    (old waiting).items().has(node)
      or any i in round_start..nodes.size { is_step(house, nodes, i, notes, node) }
  }

  for index in round_start..nodes.size {
    proof the_oldest_makes_no_difference(house, nodes[index].position)
    if played.add(without_oldest(nodes[index].position)) {
      try_moves(house, nodes, index, notes, seen, edit waiting)
    }
  }
}

proof fn the_oldest_makes_no_difference(house: House, position: Position) {
  claim every move: Move {
    if move is :play(_) {
      attempt(house, without_oldest(position), move) == attempt(house, position, move)
    }
  }
}

// A note pushes out the oldest, so of the positions that differ only in that, one has to be tried.
fn without_oldest(position: Position) -> Position {
  Position { ..position, chord: Chord { ..position.chord, oldest: lowest_note } }
}

fn is_shorter(a: Node, b: Node) -> Bool { a.move_count < b.move_count }

// The node is one of these moves on from the parent.
spec fn is_step(house: House, nodes: [Node], parent: Int, moves: [Move], node: Node) -> Bool {
  node.arrival is some(arrival)
    and arrival.parent == parent
    and moves.has(arrival.move)
    and attempt(house, nodes[parent].position, arrival.move) == :moved(node.position)
    and node.note_count == nodes[parent].note_count + notes_for(arrival.move)
}

fn try_moves(
  house: House,
  nodes: [Node],
  parent: Int,
  moves: [Move],
  seen: Set<Position>,
  edit waiting: Heap<Node>,
) {
  claim every node in waiting.items() {
    (old waiting).items().has(node) or is_step(house, nodes, parent, moves, node)
  }

  claim every node in (old waiting).items() { waiting.items().has(node) }
  claim is_tried(house, nodes[parent].position, moves, seen, waiting.items())

  move_count = nodes[parent].move_count + 1
  for move in moves {
    if attempt(house, nodes[parent].position, move) is :moved(position) and not seen.has(position) {
      note_count = nodes[parent].note_count + notes_for(move)
      arrival = Arrival { parent, move }
      waiting.push(Node { position, note_count, move_count, arrival }, is_shorter)
    }
  }
}

// The moves that led to a node, from first to last.
spec fn route_to(nodes: [Node], index: Int) -> [Move] {
  decreases index

  if nodes.get(index)?.arrival is some(arrival) and 0 <= arrival.parent < index {
    route_to(nodes, arrival.parent) + [arrival.move]
  } else {
    []
  }
}

proof fn routes_arrive(house: House, from: Position, notes: [Move], nodes: [Node], index: Int) {
  require is_tree(house, from, notes, nodes), 0 <= index < nodes.size
  decreases index
  claim end_of(house, from, route_to(nodes, index)) == nodes[index].position
  claim route_to(nodes, index).size <= index
  claim notes_in(route_to(nodes, index)) == nodes[index].note_count
  claim route_to(nodes, index).all(move => move is :roll(_) or notes.has(move))

  if nodes[index].arrival is some(arrival) {
    routes_arrive(house, from, notes, nodes, arrival.parent)
  }
}

proof fn nodes_can_be_reached(
  house: House,
  from: Position,
  notes: [Move],
  nodes: [Node],
  place: Place,
) {
  require is_tree(house, from, notes, nodes), nodes.size <= Size.max_items()
  claim if has_node_at(nodes, place) { can_reach(house, from, place) }

  if nodes.find_where(node => node.position.place == place) is some(index) {
    routes_arrive(house, from, notes, nodes, index)
  }
}

fn route_to_last(nodes: [Node]) -> List<Move> {
  proved require every i, node in nodes {
    if node.arrival is some(arrival) { 0 <= arrival.parent < i }
  }

  claim result == route_to(nodes, nodes.size - 1)

  var route = List<Move>(), index = nodes.size - 1
  while nodes[index].arrival is some(arrival) {
    invariant route_to(nodes, index) + route.reversed() == route_to(nodes, nodes.size - 1)

    route.push(arrival.move)
    index = arrival.parent
  }

  route.reversed()
}
