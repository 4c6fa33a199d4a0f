import ./changes { new_design }
import ./sample { at, with_changes }

test "a roof doesn't bridge an empty column, or stand on a cellar" {
  house = with_changes(new_design(), [:add_room(at(2, 0)), :add_room(at(3, -1))]).house
  expect roofs(house)
    == [Roof { place: at(0, 0), width: 200 }, Roof { place: at(2, 0), width: 200 }]
}

test "an arch fills each gap under a room, even over another" {
  expect arches(with_changes(new_design(), [:add_room(at(0, 2))]).house) == [at(0, 1)]
  expect arches(with_changes(new_design(), [:add_room(at(1, 1)), :add_room(at(1, -1))]).house)
    == [at(1, 0)]
}
