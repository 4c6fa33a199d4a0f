// The commands that have shortcuts, and the arrow buttons that roll the piano.
import icons { Icon }
import widgets/shortcuts
import ./game
import ./house { Direction }
import ./moves { Move, attempt }
import ./session
import ./words { roll_label }

pub type Command = roll(Direction) | hint | undo | start_over

// Notes go by a key's place, where some layout may have any letter, digit or stop. So these keep to
// keys that type nothing, or that need Shift.
pub const commands: List<shortcuts.Command<Command>> = [
  shortcuts.Command { id: :roll(:left), label: roll_label(:left), keys: "left" },
  shortcuts.Command { id: :roll(:right), label: roll_label(:right), keys: "right" },
  shortcuts.Command { id: :roll(:up), label: roll_label(:up), keys: "up" },
  shortcuts.Command { id: :roll(:down), label: roll_label(:down), keys: "down" },
  shortcuts.Command { id: :hint, label: "Hint", keys: "?" },
  shortcuts.Command { id: :undo, label: "Undo", keys: "backspace" },
  shortcuts.Command { id: :start_over, label: "Start over", keys: "shift+backspace" },
]

// Whether it runs again while its key is held down. A held Backspace mustn't erase a route.
pub table repeats(command: Command) -> Bool {
  :roll(_) or :hint    => true
  :undo or :start_over => false
}

pub fn run(command: Command) {
  match command {
    :roll(direction) => game.make(:roll(direction))
    :hint => game.hint()
    :undo => game.undo()
    :start_over => if session.is_from_link { game.try_it_yourself() } else { game.start_over() }
  }
}

pub view Pad() {
  <div class="pad" role="group" aria-label="Roll the piano">
    <Arrow direction={:left}><Icon name={icons.arrow_left}/></Arrow>
    <Arrow direction={:up}><Icon name={icons.arrow_up}/></Arrow>
    <Arrow direction={:down}><Icon name={icons.arrow_down}/></Arrow>
    <Arrow direction={:right}><Icon name={icons.arrow_right}/></Arrow>
  </div>
}

// An arrow is lit when the way is clear. Otherwise it can still be pressed, to learn why not.
view Arrow(direction: Direction, children: view()) {
  live is_clear =
    attempt(session.journey.house, session.journey.position(), :roll(direction)) is :moved(_)

  <button
    class="icon"
    class.clear={@is_clear}
    class.hinted={game.hinted == Move.roll(direction)}
    aria-label={roll_label(direction)}
    data-tip={roll_label(direction)}
    on.click={game.make(:roll(direction))}
  >
    children()
  </button>
}
