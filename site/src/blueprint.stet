// The picture of a house in the workshop, with the places where something can be added to it.
import ./bench { bench }
import ./changes { Change, changed }
import ./house { Direction, House, Place, Room }
import ./moves { starting_position }
import ./piano { Piano }
import ./geometry { move_to }
import ./scene { Picture }
import ./surveyor

table direction_for(key: Str) -> Direction? {
  "ArrowLeft"  => :left
  "ArrowRight" => :right
  "ArrowUp"    => :up
  "ArrowDown"  => :down
  else         => none
}

pub fn focus_room(place: Place) {
  Window.focus_match(".room[data-place='{place.column},{place.floor}']", 0)
}

pub view Blueprint(work: bench) {
  live house = work.design.house

  // Enter goes on to the room's fields, and Escape comes back from them.
  fn press(event: KeyEvent) {
    if event.key is "Enter" | " " and work.refusal == "" { Window.focus("kind") }
    next = work.room.place.toward(direction_for(event.key) else return)
    event.prevent_default()
    if @house.room_at(next) is not none and not @house.is_garden(next) {
      work.choose(next)
      focus_room(next)
    }
  }

  <Picture
    class="blueprint"
    house={@house}
    shown={starting_position(@house)}
    lit={work.room.place}
    viewBox={geometry.view_box(@house, has_plots: true)}
    on.choose={work.choose(value)}
    on.keydown={press(event)}
  >
    <Piano place={@house.start}/>
    if surveyor.survey_of(work.design) is some(:no_way_out(unreached)) {
      for room in @house.rooms if unreached.has(room.place) key room.place { <Cross room={room}/> }
    }
    for room in @house.rooms key room.place { <Passages work={work} room={room}/> }
    for plot in geometry.plots(@house) key plot.place { <Plot work={work} plot={plot}/> }
  </Picture>
}

view Cross(room: Room) {
  <g
    class="unreached"
    transform={move_to(room.place)}
    role="img"
    aria-label="The {room.kind.label} can never be reached"
  >
    <g transform="translate(124 98)">
      <g class="disc"><circle r="19"/><path d="M -8 -8 L 8 8 M 8 -8 L -8 8"/></g>
    </g>
  </g>
}

// These are shortcuts for a pointer, to the field for a door or a staircase. The chosen room also
// has an outline wherever one is missing, and a click there adds it.
view Passages(work: bench, room: Room) {
  fn is_shown(direction: Direction) -> Bool {
    neighbor = room.place.toward(direction)
    work.design.house.passage(room.place, direction) is not none
      or (work.design.house.room_at(neighbor) is not none
        and [room.place, neighbor].has(work.room.place))
  }

  fn fit(change: Change?, field: Str) {
    work.choose(room.place)
    if change is some(added) { work.make(added) }
    Window.focus(field)
  }

  <g
    transform={move_to(room.place)}
    data-sites="{room.place.column},{room.place.floor}"
    aria-hidden="true"
  >
    if is_shown(:right) {
      <g
        class="site for-door"
        role="presentation"
        on.click={fit(if room.door is none { :door(room.place, 4) } else { none }, "way-right")}
      >
        <rect class="reach" x="176" y="8" width="48" height="126"/>
        if room.door is none {
          <path class="outline" d="M 183 134 V 72 a 17 17 0 0 1 34 0 V 134 Z"/>
        }
      </g>
    }
    if is_shown(:up) {
      <g
        class="site for-stairs"
        role="presentation"
        on.click={fit(if room.stairs is none { :stairs(room.place, 2) } else { none }, "way-up")}
      >
        <rect
          class="reach"
          x="26"
          y="-36"
          width="56"
          height={if room.stairs is none { 72 } else { 168 }}
        />
        if room.stairs is none {
          <path class="outline" d="M 32 24 v -12 h 11 v -12 h 11 v -12 h 11 v -12 h 11 v 48 Z"/>
        }
      </g>
    }
  </g>
}

// One that would break the limits is faint, but can still be pressed, to learn why.
view Plot(work: bench, plot: geometry.Plot) {
  live is_allowed = (changed(work.design, :add_room(plot.place)) catch _ { none }) is not none

  <g
    class="site plot"
    class.barred={not @is_allowed}
    transform="translate({plot.x} {plot.y})"
    role="button"
    tabindex="0"
    aria-label="Add a room {plot_label(plot.place)}"
    data-place="{plot.place.column},{plot.place.floor}"
    on.click={work.make(:add_room(plot.place))}
    on.keydown={
      if event.key is "Enter" | " " {
        event.prevent_default()
        work.make(:add_room(plot.place))
      }
    }
  >
    <rect class="reach" x="-40" y="-40" width="80" height="72"/>
    <g class="disc"><circle r="17"/><path d="M -8 0 H 8 M 0 -8 V 8"/></g>
  </g>
}

fn plot_label(place: Place) -> Text {
  if place.column < 0 { return "at the left of floor {place.floor}" }
  "as room {place.column + 1} of floor {place.floor}"
}
