// What's beside the house: its name and tip, the route so far, and what can be done about it.
import icons { Icon }
import widgets/toasts
import ./design { Design }
import ./game
import ./levels { levels }
import ./paper_roll { PaperRoll }
import ./progress { Stars }
import ./scores
import ./screens
import ./session
import ./sharing
import ./shelf { SaveWarning }
import ./words

pub view Panel() {
  live note_count = session.journey.notes_played()

  <aside aria-label="This house">
    <hgroup>
      <p>
        if session.level.number() is some(number) {
          "House {number} of {levels.size}"
        } else {
          "A built house"
        }
      </p>
      <h2 dir="auto" class.built={session.level.design is not none}>{session.level.name}</h2>
    </hgroup>
    if session.is_from_link {
      <p class="tip">
        "Somebody has sent you their way out. Hear it played, or try the house yourself."
      </p>
    } else if session.journey.is_over() {
      <div class="verdict">
        <Stars count={scores.stars(@note_count, session.level.par)}/>
        <p class="tip">{words.verdict(@note_count, session.level.par)}</p>
      </div>
      if session.level.design is none and progress.first_unfinished() is none {
        <p class="tip">
          "The piano has left every house, with {levels.sum(progress.stars)} of {levels.size * scores.most_stars} stars."
        </p>
      }
    } else {
      <p class="tip" dir="auto" class.written={session.level.design is not none}>
        {session.level.tip}
      </p>
    }
    if progress.is_route_unsaved {
      <p class="tip" role="alert">"This browser isn't saving your route."</p>
    }
    <PaperRoll/>
    <p class="tally">
      <strong>{@note_count.with_noun("note", "notes")}</strong>
      <span>"(best possible {session.level.par})"</span>
      if progress.best(session.level) is some(best) { <span class="best">"your best {best}"</span> }
    </p>
    if session.is_from_link {
      <LinkButtons/>
    } else if session.journey.is_over() {
      <GardenButtons/>
    } else {
      <IndoorButtons/>
    }
    if session.level.design is some(design) { <KeepButton design={design}/> }
  </aside>
}

view KeepButton(design: Design) {
  fn keep() {
    shelf.keep(design)
    toasts.show("It's now in “My houses”.", kind: :success)
  }

  <div class="buttons keeping">
    if shelf.has(design) {
      <SaveWarning/>
    } else if not shelf.is_loading {
      <button on.click={keep()}><Icon name={icons.house_plus}/>"Keep this house"</button>
    }
  </div>
}

view IndoorButtons() {
  <div class="buttons">
    <button on.click={game.hint()}><Icon name={icons.lightbulb}/>"Hint"</button>
    <button disabled={not session.can_undo} on.click={game.undo()}>
      <Icon name={icons.undo_2}/>"Undo"
    </button>
    <button disabled={session.journey.steps.is_empty()} on.click={game.start_over()}>
      <Icon name={icons.rotate_ccw}/>"Start over"
    </button>
  </div>
}

view GardenButtons() {
  // After the last house, the next is any that was skipped.
  live next = levels.get(session.level.number() else levels.size) else progress.first_unfinished()

  <div class="two-rows">
    <div class="buttons">
      <PlaybackButton/>
      <button on.click={sharing.copy_link(session.level, route: session.journey)}>
        <Icon name={icons.link}/>"Copy link"
      </button>
    </div>
    <div class="buttons">
      <button on.click={game.start_over()}><Icon name={icons.rotate_ccw}/>"Start over"</button>
      if session.level.design is not none {
        <button class="primary" on.click={screens.show(:my_houses)}>
          "My houses"<Icon name={icons.arrow_right}/>
        </button>
      } else if @next is some(next) {
        <button class="primary" on.click={screens.enter(next)}>
          "Next house"<Icon name={icons.arrow_right}/>
        </button>
      }
    </div>
  </div>
}

view LinkButtons() {
  <div class="buttons">
    <PlaybackButton class="primary"/>
    <button on.click={game.try_it_yourself()}>"Try it yourself"</button>
  </div>
}

view PlaybackButton(...button) {
  <button
    ...
    on.click={if game.play_back.running { game.stop_playback() } else { game.play_back() }}
  >
    if game.play_back.running {
      <Icon name={icons.square}/>"Stop"
    } else {
      <Icon name={icons.play}/>"Play it back"
    }
  </button>
}
