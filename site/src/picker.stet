// The row of houses to choose from.
import ./game
import ./levels { levels }
import ./progress { Stars }

pub view Picker() {
  <nav aria-label="Houses">
    for index, level in levels {
      <button
        class="plain"
        aria-label="House {index + 1}, {level.name}"
        data-tip={level.name}
        aria-description="{progress.stars(level)} of 3 stars"
        aria-current={if index == game.level_index { "step" }}
        on.click={if index != game.level_index { game.enter(index) }}
      >
        "{index + 1}"
        <small><Stars count={progress.stars(level)}/></small>
      </button>
    }
  </nav>
}
