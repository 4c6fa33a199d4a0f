// The keyboard, which shows the held chord and the distances in it.
import ./chord { Chord, Note, highest_note, lowest_note }
import ./game
import ./intervals { hue_of, intervals_of, marks_made_by }
import ./key_layout { center, computer_key, width }
import ./moves { Move }
import ./notes
import ./session

pub view Keyboard(shows_computer_keys: Bool) {
  live house = session.journey.house
  live is_silenced = @house.is_hushed(game.shown.place) or session.journey.is_over()

  <div class="keyboard" class.typed={shows_computer_keys} class.silenced={@is_silenced}>
    <Brackets chord={game.shown.chord}/>
    <div class="keybed keys" role="group" aria-label="Keyboard">
      for note in lowest_note..=highest_note { <Key note={note} is_silenced={@is_silenced}/> }
    </div>
  </div>
}

view Brackets(chord: Chord) {
  <ul class="brackets" aria-label="Semitones between the held notes">
    for i, pair in intervals_of(chord) key i {
      <li
        class.outer={i == 2}
        class.marked={session.journey.house.rooms.any(room => room.door == pair.semitones())}
        style.--hue={hue_of(pair.semitones())}
        style.left="{center(pair.low)}%"
        style.width="{center(pair.high) - center(pair.low)}%"
      >
        <b class="mark">"{pair.semitones()}"</b>
      </li>
    }
  </ul>
}

view Key(note: Note, is_silenced: Bool) {
  live chord = game.shown.chord
  live is_held = @chord.notes().has(note)
  live is_missing = not game.shown.keys.has(note)
  live marks = if @is_missing or is_silenced {
    []
  } else {
    marks_made_by(note, @chord, session.journey.house)
  }

  <button
    class="key"
    class.black={notes.is_black(note)}
    class.hinted={game.hinted == Move.play(note)}
    class.missing={@is_missing}
    class.leaving={note == @chord.oldest and note != @chord.middle and note != @chord.newest}
    data-note={notes.name(note)}
    aria-label={notes.name(note)}
    aria-pressed={@is_held}
    aria-description={
      if @is_missing {
        "Lost"
      } else if not @marks.is_empty() {
        "Opens {@marks.map(mark => "{mark}").join(" and ")}"
      }
    }
    style.left="{center(note) - width(note) / 2.0}%"
    style.width="{width(note)}%"
    on.click={game.make(:play(note))}
  >
    if not @is_missing { <kbd>"{computer_key(note)}"</kbd> }
    <span class="marks">
      for mark in @marks { <b class="mark" style.--hue={hue_of(mark)}>"{mark}"</b> }
    </span>
    <span class="name">{notes.name(note)}</span>
  </button>
}

// The held notes in the order in which they'll be pushed out.
pub view HeldNotes() {
  live chord = game.shown.chord

  <ol class="held" aria-label="Held notes, oldest first">
    <li class="leaving"><b>{notes.name(@chord.oldest)}</b><small>"goes next"</small></li>
    <li><b>{notes.name(@chord.middle)}</b><small>"stays"</small></li>
    <li><b>{notes.name(@chord.newest)}</b><small>"newest"</small></li>
  </ol>
}
