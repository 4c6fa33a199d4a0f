// Where the parts of a house go in its picture. The ground is at y = 0, and y grows downward.
import ./house { Direction, House, Place }

pub const room_width = 200
pub const room_height = 140
const garden_width = 240
const roof_height = 78
const margin = 30
const plot_offset = 42
const dormer_height = 27

// The top left corner of a room.
pub fn left(place: Place) -> Int { place.column * room_width }
pub fn top(place: Place) -> Int { -(place.floor + 1) * room_height }

pub fn move_to(place: Place) -> Text { "translate({left(place)} {top(place)})" }

fn indoor_places(house: House) -> List<Place> {
  house.rooms.filter(room => room.kind != :garden).map(room => room.place)
}

fn column_count(house: House) -> Int {
  (indoor_places(house).map(place => place.column).max() else 0) + 1
}

fn floors_in(house: House, column: Int) -> List<Int> {
  indoor_places(house).filter(place => place.column == column).map(place => place.floor)
}

fn ceiling(house: House) -> Int { house.rooms.map(room => top(room.place)).min() else 0 }

fn foundation(house: House) -> Int {
  (house.rooms.map(room => top(room.place)).max() else 0) + room_height
}

// The workshop needs wider margins, for its plots.
pub fn view_box(house: House, has_plots: Bool = false) -> Text {
  edge = if has_plots { 2 * plot_offset } else { margin }
  sky = ceiling(house) - max(roof_height, edge)
  earth = foundation(house) + edge
  "{-edge} {sky} {edge + column_count(house) * room_width + garden_width} {earth - sky}"
}

// An empty place beside a room, and the middle of the button that builds there.
pub data Plot { place: Place, x: Int, y: Int }

// Those outside the house's walls are drawn close to them, and the garden's is above its sign.
pub fn plots(house: House) -> List<Plot> {
  indoors = indoor_places(house)
  beside = indoors.flat_map(place => Direction.all.map(direction => place.toward(direction)))
  right = column_count(house) * room_width + 68
  Set.of(beside).keys().filter(place => not indoors.has(place)).map(place => {
    y = top(place) + (if house.is_garden(place) { 20 } else { room_height / 2 })
    Plot {
      place,
      x: (left(place) + room_width / 2).clamp(-plot_offset, right),
      y: y.clamp(ceiling(house) - dormer_height, foundation(house) + plot_offset),
    }
  })
}

// A roof starts over the room at `place`, and covers `width` of the picture.
pub data Roof { place: Place, width: Int }

// Neighboring columns of the same height share a roof. A cellar by itself has only the lawn.
pub fn roofs(house: House) -> List<Roof> {
  var found = List<Roof>()
  for column in 0..column_count(house) {
    floor = floors_in(house, column).max() else continue
    if floor < 0 { continue }
    if found.last()?.place.floor == floor and floors_in(house, column - 1).max() == floor {
      found[found.size - 1].width += room_width
    } else {
      found.push(Roof { place: Place { column, floor }, width: room_width })
    }
  }

  found
}

// The gaps under rooms that have nothing below them, where arches hold the house up.
pub fn arches(house: House) -> List<Place> {
  var found = List<Place>()
  for column in 0..column_count(house) {
    floors = floors_in(house, column)
    for floor in 0..(floors.max() else 0) {
      if not floors.has(floor) { found.push(Place { column, floor }) }
    }
  }

  found
}
