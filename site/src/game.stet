// The game in progress, and everything that the player can do to it.
import worker
import ./address
import ./design { Design }
import ./house { Direction, Place }
import ./journey { Journey }
import ./levels { Level, levels }
import ./links
import ./moves { Move }
import ./playback
import ./progress
import ./routes
import ./sound
import ./surveyor
import ./visit { Visit }
import ./voicing { Touch }
import ./words

// How the drawn piano acts out what it last did.
pub type Gesture = rest | sing | trundle | climb | balk

// The game waits behind the other two screens.
pub type Screen = house | my_houses | workshop(id: Text)

pub var screen = address.named_screen()

pub var level = numbered_level() else progress.first_unfinished() else levels[0]

// A built house that's in the address, until its best possible has been worked out.
var opening: Design? = if address.named_house() is :built(design) { design } else { none }

pub live is_opening = @opening is not none

// Whether the house and the keyboard are on the screen.
pub live is_in_view = @screen == :house and not @is_opening

var visit = if names_another_house() { own_visit(@level) } else { first_visit(@level) }
pub live journey = @visit.journey
pub live is_from_link = @visit.is_from_link
pub live can_undo = @visit.can_undo()

pub var gesture = Gesture.rest
pub var gesture_count = 0

// A sentence about what just happened, or nothing.
pub var notice: Text = match address.named_house() {
  :built(_) => ""
  :unreadable => "That link's house can't be read. It may have been cut short."
  :no_such_number => "There's no such house. They're numbered from 1 to {levels.size}."
  :unnamed | :numbered(_) => route_notice(@visit)
}

// The move that the last hint suggested, until the player does something.
pub var hinted: Move? = none

// While the route is being played back, this is how many of its steps have been shown.
var replayed: Int? = none

pub live shown_step_count = @replayed else @journey.steps.size

// The house and the keyboard are both drawn from this.
pub live shown = @journey.position_at(@shown_step_count)

// There can be two, since the clipboard may refuse a link after the rules have been opened.
var open_dialogs = 0

fn numbered_level() -> Level? {
  if address.named_house() is :numbered(level) { level } else { none }
}

// The usual first house then stands in, and the address's route isn't meant for it.
fn names_another_house() -> Bool { address.named_house() is not :unnamed | :numbered(_) }

fn first_visit(level: Level) -> Visit { linked_visit(level) else own_visit(level) }

fn linked_visit(level: Level) -> Visit? {
  Visit.linked(try links.read_route(level.house, try address.route_letters()))
}

fn own_visit(level: Level) -> Visit { Visit.own(progress.kept_route(level)) }

fn route_notice(visit: Visit) -> Text {
  if address.route_letters() is none or visit.is_from_link { return "" }
  "That link's route can't be followed. It may have been cut short."
}

task open_built_house {
  run while @is_opening

  design = @opening else return
  await surveyor.work_out(design.house)
  @opening = none
  if surveyor.level_of(design) is some(built) {
    @level = built
    @visit = first_visit(built)
    @notice = route_notice(@visit)
  } else if surveyor.survey_of(design) is none {
    @notice = "That link's house couldn't be worked out. Reload to try again."
  } else {
    @notice = "That link's house has no way out."
  }
}

// It has to be noticed at once, since the other tab may go on to make this very route again.
task watch_other_tabs {
  restart on progress.kept_route(@level)

  check_saved_route()
}

fn check_saved_route() {
  progress.read_routes_again()
  @visit.compare_with(progress.kept_route(@level))
}

pub fn show(screen: Screen) {
  fall_silent()
  @screen = screen

  // The address goes on naming the house that was being played, and any route that came with it.
  if @is_from_link or @is_opening {
    address.write_screen(screen)
  } else {
    address.write(screen, @level)
  }
}

pub fn enter(level: Level) {
  @screen = :house
  @opening = none

  // It's the same house even with a new name or tip.
  if level.saved_as() == @level.saved_as() {
    @visit.come_back(progress.kept_route(level))
  } else {
    @visit = own_visit(level)
  }

  @level = level
  show_afresh()
}

pub fn start_over() {
  if @is_from_link { return enter(@level) }
  check_saved_route()
  if @visit.can_start_over() {
    @visit.start_over()
    if not @visit.is_overtaken() { progress.keep_route(@level, @visit) }
  }

  show_afresh()
}

fn show_afresh() {
  interrupt()
  @notice = ""
  act_out(:rest)
  ring(:gentle)
  address.write(:house, @level)
}

pub fn undo() {
  check_saved_route()
  if not @visit.can_undo() { return }
  before = @shown.chord
  @visit.undo()
  if not @visit.is_overtaken() { progress.keep_route(@level, @visit) }
  interrupt()
  @notice = ""
  act_out(:rest)
  if @shown.chord != before { ring(:gentle) }
}

pub fn make(move: Move) {
  // One press too many at the garden door mustn't cut the playback short.
  if play_back.running { return }
  interrupt()
  step(move)
}

pub fn roll_to(place: Place) {
  if play_back.running { return }
  interrupt()
  from = @journey.position()
  if routes.rolls_to(@journey.house, from, place) is some(route) {
    follow(route)
  } else if place.floor == from.place.floor {
    // The piano goes as far as it can, and then says what stopped it.
    direction = if place.column < from.place.column { Direction.left } else { Direction.right }
    follow(List.filled((place.column - from.place.column).abs(), Move.roll(direction)))
  } else {
    balk(words.no_way_to(@journey.house, from, place))
  }
}

pub fn hint() {
  if @journey.is_over() or think.running { return }
  interrupt()
  if @level.design is none {
    advise(routes.best_route(@journey.house, @journey.position()))
  } else {
    think()
  }
}

// The twelve are searched in a moment, but a built house can take seconds.
action think() {
  skip if running

  (house, from) = (@journey.house, @journey.position())
  @notice = "Working out a hint…"
  if await worker.run(() => routes.best_route(house, from)) is some(found) {
    advise(found)
  } else {
    @notice = "The hint couldn't be worked out. Check the connection, and try again."
  }
}

fn advise(found: List<Move>?) {
  route = found else {
    balk("There's no way out from here. Undo a few moves, or start over.")
    return
  }

  @hinted = route[0]
  @notice = words.advise(route, @journey.notes_played(), @level.par)
}

// Whatever the player does next takes over from anything that's still playing out.
fn interrupt() {
  if think.running { @notice = "" }
  think.stop()
  follow.stop()
  play_back.stop()
  @replayed = none
  @hinted = none
}

pub fn dialog_opened() {
  claim sound.silence called

  @open_dialogs += 1
  fall_silent()
}

// Whatever is playing out stops for good. A hint stays, since the player hasn't moved.
fn fall_silent() {
  follow.stop()
  play_back.stop()
  if @replayed is not none { @notice = "" }
  @replayed = none
  sound.silence()
}

pub fn dialog_closed() { @open_dialogs -= 1 }

pub action play_back(after: Duration = 0s) {
  restart if running

  await sleep(after)
  @notice = "The piano plays back its way out."
  for frame in playback.frames(@journey) {
    @replayed = frame.step_count
    act_out(
      if @journey.steps.get(frame.step_count - 1) is some(taken) {
        gesture_for(taken.move)
      } else {
        :rest
      }
    )
    if frame.starts_bar { ring(:broken(playback.beat_ms)) }
    await sleep(Duration.from_ms(frame.hold_ms))
  }

  end_playback()
}

pub fn stop_playback() {
  interrupt()
  end_playback()
}

fn end_playback() {
  @replayed = none
  @notice = ""
  ring(:gentle)
}

action follow(route: List<Move>) {
  restart if running

  for move in route {
    if not step(move) { return }
    await sleep(if @gesture == :climb { 550ms } else { 300ms })
  }
}

// Returns false if the move was refused.
fn step(move: Move) -> ignorable Bool {
  before = @journey.position()
  if @visit.make(move) is some(refusal) {
    balk(words.explain(refusal))
    return false
  }

  // The prover knows that this isn't a friend's route, but would lose track of the var at a save.
  moved = @visit
  progress.keep_route(@level, moved)
  @notice = words.describe(@journey.house, before, @journey.position())
  act_out(gesture_for(move))
  if @gesture == :sing { ring(:newest_first) }
  if @gesture == :climb { ring(:sliding(@shown.chord.newest - before.chord.newest)) }
  if @journey.is_over() {
    progress.record(@level, moved)
    play_back(after: 1400ms)
  }

  true
}

// A claim in app.stet makes this the only way to sound a chord.
fn ring(touch: Touch) {
  claim before sound.ring(chord, _) { chord == @shown.chord and @open_dialogs == 0 and @is_in_view }

  if @open_dialogs == 0 and @is_in_view { sound.ring(@shown.chord, touch) }
}

fn balk(reason: Str) {
  @notice = reason
  act_out(:balk)
}

fn act_out(next: Gesture) {
  @gesture = next
  @gesture_count += 1
}

table gesture_for(move: Move) -> Gesture {
  :play(_)           => :sing
  :roll(:up | :down) => :climb
  :roll(_)           => :trundle
}
