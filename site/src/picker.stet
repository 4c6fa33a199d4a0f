// The row of houses to choose from.
import ./progress { Stars }
import ./screens
import ./session
import ./twelve { levels }

pub view Picker() {
  <nav aria-label="Houses">
    for index, level in levels {
      is_current = screens.is_game_in_view and session.level.origin == level.origin
      <button
        class="plain"
        aria-label="House {index + 1}, {level.name}"
        data-tip={level.name}
        aria-description="{progress.stars(level)} of 3 stars"
        aria-current={if is_current { "step" }}
        on.click={if not is_current { screens.enter(level) }}
      >
        "{index + 1}"
        <small><Stars count={progress.stars(level)}/></small>
      </button>
    }
  </nav>
}
