// The game in progress, and everything that the player can do to it.
import router
import ./house { Direction, Place }
import ./journey { Journey }
import ./levels { levels }
import ./moves { Move }
import ./routes
import ./sound
import ./voicing { Touch }
import ./words

// How the drawn piano acts out what it last did.
pub type Gesture = rest | sing | trundle | climb | balk

pub var level_index = first_level()
pub var journey = Journey(levels[@level_index].house)
pub var gesture = Gesture.rest
pub var gesture_count = 0

// A sentence about what just happened, or nothing.
pub var notice = ""

pub live level = levels[@level_index]

// The house and the keyboard are both drawn from this.
pub live shown = @journey.position()

// The address names the house, so a reload or a bookmark comes back to it.
fn first_level() -> Int {
  number = router.query("house")?.to_int() else return 0
  if 1 <= number <= levels.size { number - 1 } else { 0 }
}

pub fn enter(index: Int) {
  interrupt()
  @level_index = index
  @journey = Journey(levels[index].house)
  @notice = ""
  act_out(:rest)
  ring(:gentle)
  router.replace("?house={index + 1}")
}

pub fn start_over() { enter(@level_index) }

pub fn undo() {
  interrupt()
  before = @shown.chord
  @journey.undo()
  @notice = ""
  act_out(:rest)
  if @shown.chord != before { ring(:gentle) }
}

pub fn make(move: Move) {
  interrupt()
  step(move)
}

pub fn roll_to(place: Place) {
  interrupt()
  from = @journey.position()
  if routes.rolls_to(@journey.house, from, place) is some(route) {
    follow(route)
  } else if place.floor == from.place.floor {
    // The piano goes as far as it can, and then says what stopped it.
    direction = if place.column < from.place.column { Direction.left } else { Direction.right }
    follow(List.filled((place.column - from.place.column).abs(), Move.roll(direction)))
  } else {
    balk(words.no_way_to(@journey.house, from, place))
  }
}

// Whatever the player does next takes over from anything that's still playing out.
fn interrupt() { follow.stop() }

action follow(route: List<Move>) {
  restart if running

  for move in route {
    if not step(move) { return }
    await sleep(if @gesture == :climb { 550ms } else { 300ms })
  }
}

// Returns false if the move was refused.
fn step(move: Move) -> ignorable Bool {
  before = @journey.position()
  if @journey.make(move) is some(refusal) {
    balk(words.explain(refusal))
    return false
  }

  @notice = words.describe(@journey.house, before, @journey.position())
  act_out(gesture_for(move))
  if @gesture == :sing { ring(:newest_first) }
  if @gesture == :climb { ring(:sliding(@shown.chord.newest - before.chord.newest)) }
  true
}

// This is the only place that a chord is sounded, so it's always the one on the keyboard.
fn ring(touch: Touch) { sound.ring(@shown.chord, touch) }

fn balk(reason: Str) {
  @notice = reason
  act_out(:balk)
}

fn act_out(next: Gesture) {
  @gesture = next
  @gesture_count += 1
}

table gesture_for(move: Move) -> Gesture {
  :play(_)           => :sing
  :roll(:up | :down) => :climb
  :roll(_)           => :trundle
}
