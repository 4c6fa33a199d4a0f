// Everything that the player can do in a house, and how the piano acts it out and sounds it.
import worker
import ./address
import ./house { Direction, Place }
import ./level { Level }
import ./moves { Move }
import ./playback
import ./routes
import ./screens
import ./session
import ./sound
import ./voicing { Touch }
import ./words

// How the drawn piano acts out what it last did.
pub type Gesture = rest | sing | trundle | climb | balk

pub var gesture = Gesture.rest
pub var gesture_count = 0

// A sentence about what just happened, or nothing.
pub var notice = ""

// The move that the last hint suggested, until the player does something.
pub var hinted: Move? = none

// While the route is being played back, this is how many of its steps have been shown.
var replayed: Int? = none

pub live shown_step_count = @replayed else session.journey.steps.size

// The house and the keyboard are both drawn from this.
pub live shown = session.journey.position_at(@shown_step_count)

// There can be two, since the clipboard may refuse a link after the rules have been opened.
var open_dialogs = 0

pub fn open(level: Level) {
  session.open(level)
  show_afresh()
}

// Leaves a friend's route for the player's own.
pub fn try_it_yourself() { open(session.level) }

pub fn start_over() {
  session.rewind(:start_over)
  show_afresh()
}

fn show_afresh() {
  come_to_rest()
  ring(:gentle)
  address.write(:house, session.level)
}

pub fn undo() {
  before = @shown.chord
  if not session.rewind(:undo) { return }
  come_to_rest()
  if @shown.chord != before { ring(:gentle) }
}

fn come_to_rest() {
  interrupt()
  @notice = ""
  act_out(:rest)
}

pub fn make(move: Move) {
  // One press too many at the garden door mustn't cut the playback short.
  if play_back.running { return }
  interrupt()
  step(move)
}

pub fn roll_to(place: Place) {
  if play_back.running { return }
  interrupt()
  from = session.journey.position()
  if routes.rolls_to(session.journey.house, from, place) is some(route) {
    follow(route)
  } else if place.floor == from.place.floor {
    // The piano goes as far as it can, and then says what stopped it.
    direction = if place.column < from.place.column { Direction.left } else { Direction.right }
    follow(List.filled((place.column - from.place.column).abs(), Move.roll(direction)))
  } else {
    balk(words.no_way_to(session.journey.house, from, place))
  }
}

pub fn hint() {
  if session.journey.is_over() or think.running { return }
  interrupt()
  if session.level.origin is :numbered(_) {
    advise(routes.best_route(session.journey.house, session.journey.position()))
  } else {
    think()
  }
}

// The twelve are searched in a moment, but a built house can take seconds.
action think() {
  skip if running

  (house, from) = (session.journey.house, session.journey.position())
  @notice = "Working out a hint…"
  if await worker.run(() => routes.best_route(house, from)) is some(found) {
    advise(found)
  } else {
    @notice = "The hint couldn't be worked out. Check the connection, and try again."
  }
}

fn advise(found: List<Move>?) {
  route = found else {
    balk("There's no way out from here. Undo a few moves, or start over.")
    return
  }

  @hinted = route[0]
  @notice = words.advise(route, session.journey.notes_played(), session.level.par)
}

// A rolling piano stops where it is, and a playback stops for good.
fn halt() {
  follow.stop()
  play_back.stop()
  if @replayed is not none { @notice = "" }
  @replayed = none
}

// Whatever the player does next takes over from anything that's playing out, and from a hint.
fn interrupt() {
  halt()
  if think.running { @notice = "" }
  think.stop()
  @hinted = none
}

// This is for when the game is covered. A hint stays, since the player hasn't moved.
pub fn fall_silent() {
  halt()
  sound.silence()
}

pub fn dialog_opened() {
  claim sound.silence called

  @open_dialogs += 1
  fall_silent()
}

pub fn dialog_closed() { @open_dialogs -= 1 }

pub action play_back(after: Duration = 0s) {
  restart if running

  await sleep(after)
  @notice = "The piano plays back its way out."
  for frame in playback.frames(session.journey) {
    @replayed = frame.step_count
    act_out(
      if session.journey.steps.get(frame.step_count - 1) is some(taken) {
        gesture_for(taken.move)
      } else {
        :rest
      }
    )
    if frame.starts_bar { ring(:broken(playback.beat_ms)) }
    await sleep(Duration.from_ms(frame.hold_ms))
  }

  end_playback()
}

pub fn stop_playback() {
  interrupt()
  end_playback()
}

fn end_playback() {
  @replayed = none
  @notice = ""
  ring(:gentle)
}

action follow(route: List<Move>) {
  restart if running

  for move in route {
    if not step(move) { return }
    await sleep(if @gesture == :climb { 550ms } else { 300ms })
  }
}

// Returns false if the move was refused.
fn step(move: Move) -> ignorable Bool {
  before = session.journey.position()
  if session.make(move) is some(refusal) {
    balk(words.explain(refusal))
    return false
  }

  @notice = words.describe(session.journey.house, before, session.journey.position())
  act_out(gesture_for(move))
  if @gesture == :sing { ring(:newest_first) }
  if @gesture == :climb { ring(:sliding(@shown.chord.newest - before.chord.newest)) }
  if session.journey.is_over() { play_back(after: 1400ms) }
  true
}

// A claim in app.stet makes this the only way to sound a chord.
fn ring(touch: Touch) {
  claim before sound.ring(chord, _) {
    chord == @shown.chord and @open_dialogs == 0 and screens.is_game_in_view
  }

  if @open_dialogs == 0 and screens.is_game_in_view { sound.ring(@shown.chord, touch) }
}

pub fn say(sentence: Str) { @notice = sentence }

fn balk(reason: Str) {
  @notice = reason
  act_out(:balk)
}

fn act_out(next: Gesture) {
  @gesture = next
  @gesture_count += 1
}

table gesture_for(move: Move) -> Gesture {
  :play(_)           => :sing
  :roll(:up | :down) => :climb
  :roll(_)           => :trundle
}
