// The row of houses to choose from.
import ./game
import ./levels { levels }

pub view Picker() {
  <nav aria-label="Houses">
    for index, level in levels {
      <button
        class="plain"
        aria-label="House {index + 1}, {level.name}"
        aria-current={if index == game.level_index { "step" }}
        on.click={game.enter(index)}
      >
        "{index + 1}"
      </button>
    }
  </nav>
}
