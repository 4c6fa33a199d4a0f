// What's beside the house: its name and tip, the count of notes, and the ways to take moves back.
import icons { Icon }
import ./game
import ./levels { levels }

pub view Panel() {
  <aside aria-label="This house">
    <hgroup>
      <p>"House {game.level_index + 1} of {levels.size}"</p>
      <h2>{game.level.name}</h2>
    </hgroup>
    <p class="tip">{game.level.tip}</p>
    <p class="tally">
      <strong>{game.journey.notes_played().with_noun("note", "notes")}</strong>
      <span>"can be done in {game.level.par}"</span>
    </p>
    <div class="buttons">
      <button disabled={game.journey.steps.is_empty()} on.click={game.undo()}>
        <Icon name={icons.undo_2}/>"Undo"
      </button>
      <button disabled={game.journey.steps.is_empty()} on.click={game.start_over()}>
        <Icon name={icons.rotate_ccw}/>"Start over"
      </button>
    </div>
  </aside>
}
