import ./notes { note_named, notes_named }
import ./routes { Survey, survey }
import ./sample { at, largest_design, with_changes }
import ./twelve { levels }

fn copy_of_house(number: Int) -> Design { copy_of("Copy", levels[number - 1].house) }

fn doors(design: Design) -> List<Mark?> { design.house.rooms.map(room => room.door) }

test "each of the twelve can be copied, with the same rooms and the same best possible" {
  level = levels[each(0..levels.size)]
  house = copy_of(level.name, level.house).house
  expect House { ..house, rooms: level.house.rooms } == level.house
  expect Set.of(house.rooms) == Set.of(level.house.rooms)
  expect survey(house) is :way_out(par) and par == level.par
}

test "a room takes its door, its key and the stairs that led to it" {
  no_attic = changed(copy_of_house(7), :remove_room(at(0, 1)))
  expect no_attic.house.rooms.all(room => room.loose_key is none)
  expect doors(no_attic) == [9, 8, none, 7, none] and survey(no_attic.house) == :way_out(5)

  no_gallery = changed(copy_of_house(7), :remove_room(at(1, 1)))
  expect doors(no_gallery) == [9, none, 8, 7, none]
  expect no_gallery.house.rooms.all(room => room.stairs is none)
}

test "the garden follows the last column, and a door stays only while it leads somewhere" {
  wider = changed(new_design(), :add_room(at(1, 0)))
  expect wider.house.is_garden(at(2, 0)) and doors(wider) == [5, none, none]
  expect changed(wider, :remove_room(at(1, 0))) == new_design()

  overhung = changed(new_design(), :add_room(at(1, 1)))
  expect overhung.house.is_garden(at(2, 0)) and doors(overhung) == [none, none, none]
}

test "a room on the left moves the rest along, start and all, and removing it moves them back" {
  wider = changed(new_design(), :add_room(at(-1, 0)))
  expect wider.house.start == at(1, 0) and doors(wider) == [none, 5, none]
  expect changed(wider, :remove_room(at(0, 0))) == new_design()
}

test "the order in which rooms were added makes no difference" {
  (up, down) = (Change.add_room(at(0, 1)), Change.add_room(at(0, -1)))
  expect with_changes(new_design(), [up, down]) == with_changes(new_design(), [down, up])
}

test "a house is at most four across and three high, with one cellar and a room on the ground" {
  expect changed(largest_design(6), :add_room(at(each(-1, 4), 1))) fails Flaw.too_wide
  expect changed(largest_design(6), :add_room(at(0, each(-1, 3)))) fails Flaw.too_high
  expect changed(copy_of_house(9), :add_room(at(0, -2))) fails Flaw.too_deep
  upstairs = with_changes(new_design(), [:add_room(at(0, 1)), :start(at(0, 1))])
  expect changed(upstairs, :remove_room(at(0, 0))) fails Flaw.nothing_on_the_ground
  expect changed(upstairs, :remove_room(at(0, 1))) fails Flaw.no_starting_room
  expect changed(upstairs, :door(at(0, 1), 4)) fails Flaw.leads_nowhere
  expect changed(upstairs, :stairs(at(0, 1), 4)) fails Flaw.leads_nowhere
  expect changed(upstairs, :kind(at(0, 1), :garden)) fails Flaw.misdrawn
}

test "up to three different lost keys lie about, and none where the piano starts" {
  design = copy_of_house(7)
  expect changed(design, :loose_key(at(0, 0), note_named("A4"))) fails Flaw.key_is_not_lost
  expect changed(design, :keys(Keys.of(notes_named("C5")))) fails Flaw.key_is_not_lost
  expect changed(design, :loose_key(at(0, 0), note_named("C5"))) fails Flaw.key_lies_twice
  expect changed(design, :loose_key(at(1, 0), note_named("D4"))) fails Flaw.key_at_the_start
  expect changed(design, :start(at(0, 1))) fails Flaw.key_at_the_start

  three = with_changes(design, [:loose_key(at(0, 0), 48), :loose_key(at(1, 1), 49)])
  expect changed(three, :loose_key(at(2, 0), 50)) fails Flaw.too_many_loose_keys
  expect changed(three, :loose_key(at(1, 1), 50)).house.room_at(at(1, 1))?.loose_key == 50
}

test "a name has 1 to 30 characters, as a reader of its language would count them" {
  letter = each("W", "家", "e\u{308}", "कि", "👩‍👩‍👧")
  expect changed(new_design(), :name(letter.repeat(each(1, 30)))).house == new_design().house
  expect changed(new_design(), :name(letter.repeat(31))) fails Flaw.bad_name
  expect changed(new_design(), :name(each("", " ", "\u{3000}"))) fails Flaw.bad_name
}

test "a tip has up to 120 characters, counted as a name's are" {
  letter = each("W", "家", "e\u{308}", "कि", "👩‍👩‍👧")
  tip = letter.repeat(each(0, 1, 120))
  expect changed(new_design(), :tip(tip)).tip == tip
  expect changed(new_design(), :tip(letter.repeat(121))) fails Flaw.bad_tip
}

test "a tip is one line, with no spaces round it" {
  line_end = each("\n", "\r", "\u{b}", "\u{c}", "\u{85}", "\u{2028}", "\u{2029}")
  expect changed(new_design(), :tip("Up{line_end}stairs")) fails Flaw.bad_tip
  expect changed(new_design(), :tip(each(" ", " Up", "Up\u{3000}"))) fails Flaw.bad_tip
  expect changed(new_design(), :tip("Go  up")).tip == "Go  up"
}

test "the largest house has no way out past a 6, and one of 3 notes past a 1" {
  expect survey(largest_design(6).house) == :no_way_out([at(4, 0)])
  expect survey(largest_design(1).house) == :way_out(3)
}

// The slow model is the rooms that are indoors, each where it was first put.
type Rooms = Map<Place, Room>

fn span(numbers: [Int]) -> Int { (numbers.max() else 0) - (numbers.min() else 0) + 1 }

fn is_allowed(rooms: Rooms, start: Place) -> Bool {
  floors = rooms.keys().map(place => place.floor)
  rooms.has(start)
    and floors.has(0)
    and not floors.has(-2)
    and span(floors) <= 3
    and span(rooms.keys().map(place => place.column)) <= 4
}

fn garden_of(rooms: Rooms) -> Place {
  at((rooms.keys().map(place => place.column).max() else 0) + 1, 0)
}

fn leads_right(rooms: Rooms, place: Place) -> Bool {
  rooms.has(at(place.column + 1, place.floor))
    or garden_of(rooms) == at(place.column + 1, place.floor)
}

test "rooms that are added and removed at random leave just what a plain model says" (
  number: u8,
  steps: List<(u8, u8)>,
) {
  var design = copy_of_house(Int(number) % 12 + 1)
  start = copy design.house.start
  var rooms =
    Map.of(design.house.rooms.filter(room => room.kind != :garden), room => (room.place, room))
  for (across, up) in steps {
    first_column = rooms.keys().map(place => place.column).min() else 0
    drawn = at(Int(across) % 6 - 1, Int(up) % 6 - 2)
    place = at(drawn.column + first_column, drawn.floor)
    var next = copy rooms
    is_removal = next.swap_remove(place) is not none
    if not is_removal {
      next[place] = Room { place, kind: if place.floor < 0 { :cellar } else { :hall } }
    }

    outcome = changed(
      design,
      if is_removal { :remove_room(drawn) } else { :add_room(drawn) },
    ) catch _ {
      none
    }

    expect (outcome is not none) == is_allowed(next, start)
    design = outcome else continue
    rooms = Map.of(
      next.values(),
      room => (
        room.place,
        Room {
          ..room,
          door: if leads_right(next, room.place) { room.door } else { none },
          stairs: if next.has(at(room.place.column, room.place.floor + 1)) {
            room.stairs
          } else {
            none
          },
        },
      ),
    )

    shift = design.house.start.column - start.column
    expected = (rooms.values() + [Room { place: garden_of(rooms), kind: :garden }]).map(
      room => Room { ..room, place: at(room.place.column + shift, room.place.floor) }
    )
    expect Set.of(design.house.rooms) == Set.of(expected)
      and design.house.start.floor == start.floor
  }
}
