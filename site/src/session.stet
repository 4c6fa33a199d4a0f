// The house that's being played and the route through it. This keeps them in step with what's
// saved, which another tab may change at any time.
import ./level { Level }
import ./links
import ./moves { Move, Refusal }
import ./progress
import ./twelve { levels }
import ./visit { Visit }

// This is the usual first house, which a link may replace before anything is drawn (landing.stet).
pub var level = progress.first_unfinished() else levels[0]

live saved_route = progress.kept_route(@level)
var visit = Visit.own(@saved_route)

pub live journey = @visit.journey
pub live is_from_link = @visit.is_from_link
pub live can_undo = @visit.can_undo()

// Opens a house at the player's own route.
pub fn open(level: Level) {
  // It's the same house even with a new name or tip.
  is_same_house = level.saved_as() == @level.saved_as()
  @level = level
  if is_same_house { @visit.come_back(@saved_route) } else { @visit = Visit.own(@saved_route) }
}

// Shows a friend's way out of this house. Returns false if the letters aren't one.
pub fn show_linked_route(letters: Str) -> Bool {
  @visit = Visit.linked(links.read_way_out(@level.house, letters) else return false)
  true
}

// Makes the move and saves what comes of it, or returns why it can't be made.
pub fn make(move: Move) -> Refusal? {
  if @visit.make(move) is some(refusal) { return refusal }

  // The prover knows that this isn't a friend's route, but would lose track of the var at a save.
  moved = @visit
  progress.keep_route(@level, moved)
  if moved.journey.is_over() { progress.record(@level, moved) }
  none
}

pub type Rewind = undo | start_over

// Neither of these is a move, so neither replaces a route that another tab has saved. Returns false
// if there was nothing to do.
pub fn rewind(how: Rewind) -> ignorable Bool {
  check_saved_route()
  match how {
    :undo if @visit.can_undo() => @visit.undo()
    :start_over if @visit.can_start_over() => @visit.start_over()
    else => return false
  }

  if not @visit.is_overtaken() { progress.keep_route(@level, @visit) }
  true
}

// A change has to be noticed at once, since the other tab may go on to make this very route again.
task watch_other_tabs {
  restart on @saved_route

  check_saved_route()
}

fn check_saved_route() {
  progress.read_routes_again()
  @visit.mark_if_overtaken(@saved_route)
}
