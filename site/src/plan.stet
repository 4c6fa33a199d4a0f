// Where the parts of a house go in its picture. The ground is at y = 0, and y grows downward.
import ./house { House, Place }

pub const room_width = 200
pub const room_height = 140
const garden_width = 240
const roof_height = 78
const margin = 30

// The top left corner of a room.
pub fn left(place: Place) -> Int { place.column * room_width }
pub fn top(place: Place) -> Int { -(place.floor + 1) * room_height }

pub fn move_to(place: Place) -> Text { "translate({left(place)} {top(place)})" }

fn indoor_places(house: House) -> List<Place> {
  house.rooms.filter(room => room.kind != :garden).map(room => room.place)
}

fn column_count(house: House) -> Int {
  (indoor_places(house).map(place => place.column).max() else 0) + 1
}

fn floors_in(house: House, column: Int) -> List<Int> {
  indoor_places(house).filter(place => place.column == column).map(place => place.floor)
}

pub fn view_box(house: House) -> Text {
  tops = house.rooms.map(room => top(room.place))
  sky = (tops.min() else 0) - roof_height
  earth = (tops.max() else 0) + room_height + margin
  "{-margin} {sky} {margin + column_count(house) * room_width + garden_width} {earth - sky}"
}

// A roof starts over the room at `place`, and covers `width` of the picture.
pub data Roof { place: Place, width: Int }

// Neighboring columns of the same height share a roof. A cellar by itself has only the lawn.
pub fn roofs(house: House) -> List<Roof> {
  var found = List<Roof>()
  for column in 0..column_count(house) {
    floor = floors_in(house, column).max() else continue
    if floor < 0 { continue }
    if found.last()?.place.floor == floor and floors_in(house, column - 1).max() == floor {
      found[found.size - 1].width += room_width
    } else {
      found.push(Roof { place: Place { column, floor }, width: room_width })
    }
  }

  found
}

// The gaps under rooms that have nothing below them, where arches hold the house up.
pub fn arches(house: House) -> List<Place> {
  var found = List<Place>()
  for column in 0..column_count(house) {
    floors = floors_in(house, column)
    for floor in 0..(floors.max() else 0) {
      if not floors.has(floor) { found.push(Place { column, floor }) }
    }
  }

  found
}
