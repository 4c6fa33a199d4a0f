// A puzzle in which a piano finds its way out of a house whose doors answer to chords.
import icons { Icon }
import widgets/shortcuts
import widgets/toasts
import widgets/tooltips
import ./controls { Pad, commands }
import ./game
import ./help { Help }
import ./key_layout
import ./keyboard { HeldNotes, Keyboard }
import ./landing
import ./my_houses { MyHouses }
import ./outdoors { Sky }
import ./panel { Panel }
import ./picker { Picker }
import ./progress
import ./scene { Scene }
import ./screens
import ./session
import ./sharing { CopyByHand }
import ./shelf
import ./sound { SoundSwitch }
import ./synth { Speaker, WebSpeaker }
import ./workshop { Workshop }

with Speaker = WebSpeaker {}

// No handler, action or task can sound a chord of its own choosing. package.stet keeps Web Audio to
// the synthesizer, which only the Speaker reaches, and only `game.ring` gives that any tones.
claim never uses synth.strike_chord except [Speaker.strike]
claim never uses Speaker.strike except [game.ring, sound.silence]

// Only a move can earn a score.
claim never uses progress.record except [game.step]

// Only playing saves a route, so building, opening and keeping a house leave them all alone.
claim never uses progress.keep_route except [game.step, game.undo, game.start_over]

var listener = shortcuts.Listener()
var is_help_open = false

// Some of the computer's keys are digits, which could be taken for doors' numbers. So they're only
// written on the keyboard once somebody has typed a note.
var has_typed = false

fn press(event: KeyEvent) {
  if not screens.is_game_in_view { return }
  if @listener.press(event, commands) is some(command) {
    if not event.repeat or controls.repeats(command) { controls.run(command) }
  } else {
    play_key(event)
  }
}

fn play_key(event: KeyEvent) {
  if event.ctrl or event.meta or event.alt { return }
  note = key_layout.note_for_code(event.code) else return
  event.prevent_default()
  @has_typed = true

  // Every note counts, so a key that's held down plays only once.
  if not event.repeat { game.make(:play(note)) }
}

view Page() {
  // On a phone, the player may have scrolled down to the paper roll.
  task open_house_in_view {
    restart on session.level.saved_as(), screens.current

    Window.scroll("html", 0, 0)
  }

  <div class="page dark" on.keydown={press(event)}>
    <header>
      <h1>"A Piano Tries Its Keys"</h1>
      <Picker/>
      <div class="switches">
        <SoundSwitch/>
        <button class="ghost" on.click={screens.show(:my_houses)}>
          <Icon name={icons.hammer}/>"Build"
        </button>
        <button class="ghost" on.click={@is_help_open = true}>
          <Icon name={icons.circle_question_mark}/>"Rules"
        </button>
      </div>
    </header>
    match screens.current {
      :house => if landing.is_opening { <WorkingOut/> } else { <Game/> }
      :my_houses => <MyHouses/>
      // Another tab may have deleted it.
      :workshop(id) => if shelf.entry(id) is some(entry) {
        <Workshop key={id} entry={entry}/>
      } else if not shelf.is_loading {
        <MyHouses/>
      }
    }
    if @is_help_open { <Help on.close={@is_help_open = false}/> }
    <CopyByHand/>
    <toasts.ToastList/>
    <tooltips.Tooltips/>
  </div>
}

view Game() {
  <main class="game">
    <div class="stage"><Scene key={session.level.saved_as()}/></div>
    <section class="instrument" aria-label="The piano">
      <div class="desk">
        <HeldNotes/>
        <p role="status">{game.notice}</p>
        <Pad/>
      </div>
      <Keyboard shows_computer_keys={@has_typed}/>
    </section>
    <Panel/>
  </main>
}

// This stands in for the game while a link's built house is opening.
view WorkingOut() {
  <main class="working-out">
    <Sky is_day={false}/>
    <p role="status"><span class="spinner"></span>"Working out this house's best possible…"</p>
  </main>
}
