// What a link opens. The game begins in the first house that hasn't been finished, and stays there
// if the link names no house, or one that can't be opened.
import ./address
import ./design { Design }
import ./game
import ./level { Level }
import ./session
import ./surveyor
import ./twelve { levels }

// This runs once, before the page is first drawn.
task follow_link {
  match address.named_house() {
    :unnamed => open(session.level)
    :numbered(level) => open(level)
    :built(design) => open_built_house(design)
    :no_such_number => game.say("There's no such house. They're numbered from 1 to {levels.size}.")
    :unreadable => game.say("That link's house can't be read. It may have been cut short.")
  }
}

// A built house can't be played until its best possible has been worked out.
pub action open_built_house(design: Design) {
  skip if running

  await surveyor.work_out(design.house)
  if surveyor.level_of(design) is some(level) {
    open(level)
  } else if surveyor.survey_of(design) is none {
    game.say("That link's house couldn't be worked out. Reload to try again.")
  } else {
    game.say("That link's house has no way out.")
  }
}

pub live is_opening = open_built_house.running

fn open(level: Level) {
  session.open(level)
  if address.route_letters() is some(letters) and not session.show_linked_route(letters) {
    game.say("That link's route can't be followed. It may have been cut short.")
  }
}
