// What's beside the house: its name and tip, the route so far, and what can be done about it.
import icons { Icon }
import ./game
import ./levels { levels }
import ./paper_roll { PaperRoll }
import ./progress { Stars }
import ./scores
import ./words

pub view Panel() {
  live note_count = game.journey.notes_played()

  <aside aria-label="This house">
    <hgroup>
      <p>"House {game.level_index + 1} of {levels.size}"</p>
      <h2>{game.level.name}</h2>
    </hgroup>
    if game.journey.is_over() {
      <div class="verdict">
        <Stars count={scores.stars(@note_count, game.level.par)}/>
        <p class="tip">{words.verdict(@note_count, game.level.par)}</p>
      </div>
      if progress.first_unfinished() is none {
        <p class="tip">
          "The piano has left every house, with {levels.sum(progress.stars)} of {levels.size * scores.most_stars} stars."
        </p>
      }
    } else {
      <p class="tip">{game.level.tip}</p>
    }
    <PaperRoll/>
    <p class="tally">
      <strong>{@note_count.with_noun("note", "notes")}</strong>
      <span>"can be done in {game.level.par}"</span>
      if progress.best(game.level) is some(best) { <span class="best">"your best {best}"</span> }
    </p>
    if game.journey.is_over() { <GardenButtons/> } else { <IndoorButtons/> }
  </aside>
}

view IndoorButtons() {
  <div class="buttons">
    <button on.click={game.hint()}><Icon name={icons.lightbulb}/>"Hint"</button>
    <button disabled={game.journey.steps.is_empty()} on.click={game.undo()}>
      <Icon name={icons.undo_2}/>"Undo"
    </button>
    <button disabled={game.journey.steps.is_empty()} on.click={game.start_over()}>
      <Icon name={icons.rotate_ccw}/>"Start over"
    </button>
  </div>
}

view GardenButtons() {
  // After the last house, the next is any that was skipped.
  live next = if game.level_index + 1 < levels.size {
    some(game.level_index + 1)
  } else {
    progress.first_unfinished()
  }

  <div class="buttons">
    <button on.click={if game.play_back.running { game.stop_playback() } else { game.play_back() }}>
      if game.play_back.running {
        <Icon name={icons.square}/>"Stop"
      } else {
        <Icon name={icons.play}/>"Play it back"
      }
    </button>
  </div>
  <div class="buttons">
    <button on.click={game.start_over()}><Icon name={icons.rotate_ccw}/>"Start over"</button>
    if @next is some(next) {
      <button class="primary" on.click={game.enter(next)}>
        "Next house"<Icon name={icons.arrow_right}/>
      </button>
    }
  </div>
}
