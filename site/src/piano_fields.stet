// The piano in the workshop: its three opening notes, and which keys it has. It makes no sound.
import ./bench { bench }
import ./chord { Chord, Note, highest_note, lowest_note }
import ./key_layout { center, width }
import ./keys { Keys }
import ./notes

const middle_c = 60

pub view PianoFields(work: bench) {
  live house = work.design.house
  live chord = @house.chord

  <section aria-label="The piano">
    <div class="desk">
      <div class="opening" role="group" aria-label="Opening notes">
        <OpeningNote
          label="First note"
          note={@chord.oldest}
          on.pick={work.make(:chord(Chord { ..@chord, oldest: value }))}
        />
        <OpeningNote
          label="Second note"
          note={@chord.middle}
          on.pick={work.make(:chord(Chord { ..@chord, middle: value }))}
        />
        <OpeningNote
          label="Third note"
          note={@chord.newest}
          on.pick={work.make(:chord(Chord { ..@chord, newest: value }))}
        />
      </div>
      <p>"The piano opens on these notes. Press a key to take it away, or to give it back."</p>
      <div class="all">
        <button on.click={work.make(:keys(Keys.those(note => not @house.has_loose_key(note))))}>
          "All keys"
        </button>
        <button on.click={work.make(:keys(Keys.of([])))}>"No keys"</button>
      </div>
    </div>
    <div class="octaves" role="group" aria-label="The piano's keys">
      <Octave work={work} first={lowest_note} last={middle_c - 1}/>
      <Octave work={work} first={middle_c} last={highest_note}/>
    </div>
  </section>
}

view OpeningNote(label: Str, note: Note, on.pick: Note) {
  <label>
    {label}
    <select value={note} on.change={on.pick(value)}>
      for choice in lowest_note..=highest_note {
        <option value="{choice}">{notes.name(choice)}</option>
      }
    </select>
  </label>
}

// A phone has the octaves one above the other, so that the keys are wide enough to press.
view Octave(work: bench, first: Note, last: Note) {
  live house = work.design.house
  live start = center(first) - width(first) / 2.0
  live span = center(last) + width(last) / 2.0 - @start

  <div class="keybed octave" style.flex-grow={@span}>
    for note in first..=last {
      is_present = @house.keys.has(note)
      <button
        class="key"
        class.black={notes.is_black(note)}
        class.missing={not is_present}
        role="checkbox"
        aria-checked={is_present}
        aria-label={notes.name(note)}
        style.left="{(center(note) - width(note) / 2.0 - @start) * 100.0 / @span}%"
        style.width="{width(note) * 100.0 / @span}%"
        on.click={work.make(:keys(Keys.those(other => @house.keys.has(other) != (other == note))))}
      >
        for age, held in @house.chord.notes() if held == note key age { <b>"{age + 1}"</b> }
        <span>{notes.name(note)}</span>
      </button>
    }
  </div>
}
