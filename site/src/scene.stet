// The house, drawn with its front taken off. Each part is drawn from its room's top left corner.
import ./chord { Mark, Note }
import ./furniture { Furniture }
import ./game
import ./house { House, Place, Rise, Room }
import ./intervals { hue_of }
import ./moves { Position }
import ./notes
import ./outdoors { Garden, Sky }
import ./piano { Piano }
import ./geometry { move_to, room_height, room_width }
import ./session

pub view Scene() {
  live house = session.journey.house

  <Sky is_day={session.journey.is_over()}/>
  <Picture
    house={@house}
    shown={game.shown}
    lit={game.shown.place}
    is_day={session.journey.is_over()}
    viewBox={geometry.view_box(@house)}
    on.choose={game.roll_to(value)}
  >
    <Piano place={game.shown.place} gesture={game.gesture} gesture_count={game.gesture_count}/>
  </Picture>
}

// The doors answer to the chord that's shown. The children are drawn over everything else.
pub view Picture(
  house: House,
  shown: Position,
  lit: Place,
  is_day: Bool = false,
  on.choose: Place,
  children: view(),
  ...svg,
) {
  <svg
    ...
    class.day={is_day}
    preserveAspectRatio="xMidYMax meet"
    role="group"
    aria-label="The house"
  >
    <Shell house={house}/>
    for room in house.rooms key room.place {
      <Interior
        room={room}
        is_lit={room.place == lit}
        is_stairhead={house.passage(room.place, :down) is not none}
        is_day={is_day}
        on.choose={on.choose(room.place)}
      />
    }
    <g class="fittings">
      for room in house.rooms key room.place {
        <g transform={move_to(room.place)}>
          if room.door is some(mark) { <Door mark={mark} is_open={shown.chord.opens(mark)}/> }
          if room.loose_key is some(note) and not shown.keys.has(note) { <LooseKey note={note}/> }
        </g>
      }
      // These go from the top down, so that no flight covers the sign of the one below it.
      for room in house.rooms.sorted_by(other => -other.place.floor) key room.place {
        rise = room.stairs else continue
        <g transform={move_to(room.place)}>
          <Stairs rise={rise} is_stacked={house.passage(room.place, :down) is not none}/>
        </g>
      }
      children()
    </g>
  </svg>
}

// The ground, the roofs and the arches.
view Shell(house: House) {
  <rect class="earth" x="-3000" width="7000" height="1000"/>
  <rect class="grass" x="-3000" y="-7" width="7000" height="16"/>
  for roof in geometry.roofs(house) key roof.place {
    <g transform={move_to(roof.place)}>
      <path class="chimney" d="M {roof.width - 74} -30 v -36 h -4 v -7 h 30 v 7 h -4 v 36 Z"/>
      <path class="roof" d="M -18 0 L 34 -54 H {roof.width - 34} L {roof.width + 18} 0 Z"/>
      <path class="tiles" d="M 20 -36 H {roof.width - 20} M 4 -19 H {roof.width - 4}"/>
      <circle class="dormer" cx={roof.width / 2} cy="-27" r="11"/>
    </g>
  }
  for place in geometry.arches(house) key place {
    <path
      class="wall"
      transform={move_to(place)}
      d="M -6 0 H 206 V 140 H 178 V 84 A 78 62 0 0 0 22 84 V 140 H -6 Z"
    />
  }
  for room in house.rooms if room.kind != :garden key room.place {
    <rect
      class="wall"
      transform={move_to(room.place)}
      x="-7"
      y="-6"
      width={room_width + 14}
      height={room_height + 10}
    />
  }
}

view Interior(room: Room, is_lit: Bool, is_stairhead: Bool, is_day: Bool, on.choose) {
  <g
    class="room {room.kind.name}"
    class.here={is_lit}
    class.hushed={room.kind.is_hushed}
    transform={move_to(room.place)}
    role="button"
    tabindex="0"
    aria-label="The {room.kind.label}, room {room.place.column + 1} of floor {room.place.floor}"
    aria-current={if is_lit { "location" }}
    data-place="{room.place.column},{room.place.floor}"
    on.click={on.choose()}
    on.keydown={
      if event.key is "Enter" | " " {
        event.prevent_default()
        on.choose()
      }
    }
  >
    <rect class="paper" x="4" y="2" width="192" height="132"/>
    if room.kind == :garden {
      <Garden is_day={is_day}/>
    } else {
      <rect class="wainscot" x="4" y="102" width="192" height="32"/>
      <rect class="boards" x="4" y="130" width="192" height="5"/>
      <Furniture room={room} has_stairs={room.stairs is not none or is_stairhead}/>
      <rect class="shade" x="4" y="2" width="192" height="133"/>
      <text class="room-name" x="174" y="17">
        {room.kind.label}
        if room.kind.is_hushed { " · hush!" }
      </text>
    }
  </g>
}

view Door(mark: Mark, is_open: Bool) {
  <g
    class="door"
    class.open={is_open}
    style.--hue={hue_of(mark)}
    transform="translate({room_width} 0)"
    role="img"
    aria-label="Door {mark}, {if is_open { "open" } else { "shut" }}"
  >
    <path class="doorway" d="M -17 134 V 72 a 17 17 0 0 1 34 0 V 134 Z"/>
    <g class="leaf">
      <path d="M -17 134 V 72 a 17 17 0 0 1 34 0 V 134 Z"/>
      <path class="panels" d="M -9 92 V 73 a 9 9 0 0 1 18 0 V 92 Z M -9 106 h 18 v 20 h -18 Z"/>
      <circle cx="10" cy="99" r="2.5"/>
    </g>
    <g class="plaque">
      <circle cy="32" r="17"/>
      <text y="40">"{mark}"</text>
    </g>
  </g>
}

// Where one staircase stands on another, its sign makes room for the other's.
view Stairs(rise: Rise, is_stacked: Bool) {
  <g class="stairs" role="img" aria-label="Stairs that shift the chord by {rise}">
    <path class="rail" d="M 88 122 V 104 L 46 58 M 28 66 V 42 L 88 -28 V -8"/>
    <path class="flight" d="M 88 132 {"v -11 h -10 ".repeat(6)} h -4 v 10 L 76 132 Z"/>
    <path class="flight" d="M 30 66 {"v -12 h 10 ".repeat(6)} v 12 L 42 66 Z"/>
    <Sign y={if is_stacked { 80 } else { 117 }} text="↑ +{rise}"/>
    <Sign y={-22} text="↓ −{rise}"/>
  </g>
}

view Sign(y: Int, text: Str) {
  <g transform="translate(46 {y})">
    <g class="sign">
      <rect x="-25" y="-12" width="50" height="24" rx="6"/>
      <text y="6">{text}</text>
    </g>
  </g>
}

view LooseKey(note: Note) {
  <g transform="translate(116 44)" role="img" aria-label="A loose key, {notes.name(note)}">
    <g class="loose-key">
      <rect class="ivory" x="-32" y="-12" width="64" height="24" rx="4"/>
      <rect class="ebony" x="-32" y="-12" width="24" height="9" rx="2"/>
      <text x="11" y="6">{notes.name(note)}</text>
    </g>
  </g>
}
