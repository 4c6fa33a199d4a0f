// Which screen is showing, and going from one to another.
import ./address
import ./game
import ./landing
import ./level { Level }
import ./session

// The game waits behind the other two screens.
pub type Screen = house | my_houses | workshop(id: Text)

pub var current = address.named_screen()

// Whether the house and the keyboard are on the screen.
pub live is_game_in_view = @current == :house and not landing.is_opening

// The game stays as it is.
pub fn show(screen: Screen) {
  game.fall_silent()
  @current = screen

  // A reload has to find a friend's route again, or a built house that's still being worked out.
  if session.is_from_link or landing.is_opening {
    address.write_screen(screen)
  } else {
    address.write(screen, session.level)
  }
}

// Goes to the game, in this house.
pub fn enter(level: Level) {
  @current = :house
  landing.open_built_house.stop()
  game.open(level)
}
