// The route so far as a player piano's paper roll, with a slot punched for each held note.
import ./chord { Note, highest_note, lowest_note }
import ./game
import ./journey { Bar }
import ./notes
import ./session

const bar_width = 64

fn caption(bar: Bar) -> Text {
  match bar.cause {
    :opening => "start"
    :note => notes.name(bar.chord.newest)
    :stairs_up => "up"
    :stairs_down => "down"
  }
}

pub view PaperRoll() {
  live bars = session.journey.progression()
  live current = @bars.count(bar => bar.step_count <= game.shown_step_count) - 1

  task keep_current_in_view {
    restart on @current

    await next_draw()
    Window.scroll("roll", max(@current - 3, 0) * bar_width, 0)
  }

  // While this has the focus, left and right scroll it and don't roll the piano.
  <ol
    id="roll"
    tabindex="0"
    aria-label="The route as a chord progression"
    on.keydown={if event.key is "ArrowLeft" | "ArrowRight" { event.stop_propagation() }}
  >
    for i, bar in @bars {
      <li style.width="{bar_width}px" aria-current={if i == @current { "step" }}>
        <small>{caption(bar)}</small>
        <Slots bar={bar}/>
        <b>{notes.chord_name(bar.chord)}</b>
      </li>
    }
  </ol>
}

// A note that rings on from the bar before runs on without a break.
view Slots(bar: Bar) {
  <div class="slots" role="img" aria-label={bar.chord.notes().map(notes.name).join(" ")}>
    for age, note in bar.chord.notes() key age {
      <i class.struck={bar.cause != :note or age == 2} style.bottom="{height_of(note)}%"></i>
    }
  </div>
}

fn height_of(note: Note) -> Int { (note - lowest_note) * 100 / (highest_note - lowest_note) }
