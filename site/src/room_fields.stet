// The fields for the room that's chosen in the workshop.
import icons { Icon }
import ./bench { bench }
import ./blueprint { focus_room }
import ./chord { Mark, Note, highest_note, lowest_note }
import ./house { Direction, Rise, RoomKind }
import ./notes

pub view RoomFields(work: bench) {
  live room = work.room
  live house = work.design.house

  <section aria-label="This room" on.keydown.escape={focus_room(@room.place)}>
    <div class="fields">
      <label>
        "Room"
        <select id="kind" value={@room.kind} on.change={work.make(:kind(@room.place, value))}>
          <Kinds is_hushed={false}/>
          <optgroup label="Somebody is asleep"><Kinds is_hushed={true}/></optgroup>
        </select>
      </label>
      <label>
        "Lost key"
        <select value={@room.loose_key} on.change={work.make(:loose_key(@room.place, value))}>
          <option value="">"none"</option>
          <LooseKeys work={work} is_free={true}/>
          <optgroup label="On the piano, or in another room">
            <LooseKeys work={work} is_free={false}/>
          </optgroup>
        </select>
      </label>
      for direction in Direction.all {
        if @house.room_at(@room.place.toward(direction)) is not none {
          <Way work={work} direction={direction}/>
        }
      }
    </div>
    <div class="buttons">
      <button disabled={@room.place == @house.start} on.click={work.make(:start(@room.place))}>
        <Icon name={icons.piano}/>"Start here"
      </button>
      <button on.click={work.make(:remove_room(@room.place))}>
        <Icon name={icons.x}/>"Remove room"
      </button>
    </div>
  </section>
}

view Kinds(is_hushed: Bool) {
  for kind in RoomKind.all if kind != :garden and kind.is_hushed == is_hushed {
    <option value={kind.name}>{kind.label}</option>
  }
}

// The keys that would be refused come last, or the arrows couldn't get past them to the others.
view LooseKeys(work: bench, is_free: Bool) {
  live house = work.design.house

  for note in lowest_note..=highest_note {
    is_taken = @house.keys.has(note) or (@house.has_loose_key(note) and work.room.loose_key != note)
    if is_taken != is_free { <option value="{note}">{notes.name(note)}</option> }
  }
}

table way_label(direction: Direction, is_to_garden: Bool) -> Str {
  :left  | _     => "Door on the left"
  :right | false => "Door on the right"
  :right | true  => "Door to the garden"
  :up    | _     => "Stairs up"
  :down  | _     => "Stairs down"
}

// The door or the stairs between the chosen room and a neighbor.
view Way(work: bench, direction: Direction) {
  live neighbor = work.room.place.toward(direction)
  live owner = if direction is :right | :up { work.room.place } else { @neighbor }
  live is_door = direction is :left | :right
  live number: Mark? = match work.design.house.passage(
    @owner,
    if @is_door { :right } else { :up },
  ) {
    some(:door(mark)) => mark
    some(:stairs(rise)) => Mark.of(rise)
    none => none
  }

  fn set(chosen: Mark?) {
    work.make(
      if @is_door { :door(@owner, chosen) } else { :stairs(@owner, chosen.map(n => Rise(n))) }
    )
  }

  <label>
    {way_label(direction, work.design.house.is_garden(@neighbor))}
    <select id="way-{direction.name}" value={@number} on.change={set(value)}>
      <option value="">"none"</option>
      for choice in 1..=12 { <option value="{choice}">"{choice}"</option> }
    </select>
  </label>
}
