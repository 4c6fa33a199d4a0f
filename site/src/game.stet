// The game in progress, and everything that the player can do to it.
import ./journey { Journey }
import ./levels { levels }
import ./moves { Move }
import ./words

pub var level_index = 0
pub var journey = Journey(levels[0].house)

// A sentence about what just happened, or nothing.
pub var notice = ""

pub live level = levels[@level_index]

// The house and the keyboard are both drawn from this.
pub live shown = @journey.position()

pub fn make(move: Move) {
  @notice = if @journey.make(move) is some(refusal) { words.explain(refusal) } else { "" }
}
