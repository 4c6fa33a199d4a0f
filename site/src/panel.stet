// What's beside the house: its name and tip, the route so far, and what can be done about it.
import icons { Icon }
import widgets/toasts
import ./design { Design }
import ./game
import ./level { Level }
import ./paper_roll { PaperRoll }
import ./progress { Stars }
import ./scores
import ./screens
import ./session
import ./sharing
import ./shelf { SaveWarning }
import ./twelve { levels }
import ./words

// Where the garden's main button leads.
type Onward = next_house(Level) | my_houses

// All that differs here between one of the twelve and a built house.
data Particulars {
  caption: Text,

  // A name or a tip that a player has typed may be far wider or taller than those of the twelve.
  is_typed: Bool = false,

  // What's said in the garden after the verdict.
  finale: Text? = none,
  onward: Onward?,
  to_keep: Design? = none,
}

fn particulars_of(level: Level) -> Particulars {
  match level.origin {
    :numbered(number) => Particulars {
      caption: "House {number} of {levels.size}",
      finale: finale(),
      onward: house_after(number).map(next => Onward.next_house(next)),
    }
    :built(design) => Particulars {
      caption: "A built house",
      is_typed: true,
      onward: :my_houses,
      to_keep: design,
    }
  }
}

fn finale() -> Text? {
  if progress.first_unfinished() is not none { return none }
  "The piano has left every house, with {levels.sum(progress.stars)} of {levels.size * scores.most_stars} stars."
}

// After the last house, the next is any that was skipped.
fn house_after(number: Int) -> Level? {
  twelve.numbered(number + 1) else progress.first_unfinished()
}

pub view Panel() {
  live particulars = particulars_of(session.level)
  live note_count = session.journey.notes_played()

  <aside aria-label="This house">
    <hgroup>
      <p>{@particulars.caption}</p>
      <h2 dir="auto" class.built={@particulars.is_typed}>{session.level.name}</h2>
    </hgroup>
    if session.is_from_link {
      <p class="tip">
        "Somebody has sent you their way out. Hear it played, or try the house yourself."
      </p>
    } else if session.journey.is_over() {
      <div class="verdict">
        <Stars count={scores.stars(@note_count, session.level.par)}/>
        <p class="tip">{words.verdict(@note_count, session.level.par)}</p>
      </div>
      if @particulars.finale is some(sentence) { <p class="tip">{sentence}</p> }
    } else {
      <p class="tip" dir="auto" class.written={@particulars.is_typed}>{session.level.tip}</p>
    }
    if progress.is_route_unsaved {
      <p class="tip" role="alert">"This browser isn't saving your route."</p>
    }
    <PaperRoll/>
    <p class="tally">
      <strong>{@note_count.with_noun("note", "notes")}</strong>
      <span>"(best possible {session.level.par})"</span>
      if progress.best(session.level) is some(best) { <span class="best">"your best {best}"</span> }
    </p>
    if session.is_from_link {
      <LinkButtons/>
    } else if session.journey.is_over() {
      <GardenButtons onward={@particulars.onward}/>
    } else {
      <IndoorButtons/>
    }
    if @particulars.to_keep is some(design) { <KeepButton design={design}/> }
  </aside>
}

view KeepButton(design: Design) {
  fn keep() {
    shelf.keep(design)
    toasts.show("It's now in “My houses”.", kind: :success)
  }

  <div class="buttons keeping">
    if shelf.has(design) {
      <SaveWarning/>
    } else if not shelf.is_loading {
      <button on.click={keep()}><Icon name={icons.house_plus}/>"Keep this house"</button>
    }
  </div>
}

view IndoorButtons() {
  <div class="buttons">
    <button on.click={game.hint()}><Icon name={icons.lightbulb}/>"Hint"</button>
    <button disabled={not session.can_undo} on.click={game.undo()}>
      <Icon name={icons.undo_2}/>"Undo"
    </button>
    <button disabled={session.journey.steps.is_empty()} on.click={game.start_over()}>
      <Icon name={icons.rotate_ccw}/>"Start over"
    </button>
  </div>
}

view GardenButtons(onward: Onward?) {
  <div class="two-rows">
    <div class="buttons">
      <PlaybackButton/>
      <button on.click={sharing.copy_link(session.level, route: session.journey)}>
        <Icon name={icons.link}/>"Copy link"
      </button>
    </div>
    <div class="buttons">
      <button on.click={game.start_over()}><Icon name={icons.rotate_ccw}/>"Start over"</button>
      if onward is some(:my_houses) {
        <button class="primary" on.click={screens.show(:my_houses)}>
          "My houses"<Icon name={icons.arrow_right}/>
        </button>
      } else if onward is some(:next_house(next)) {
        <button class="primary" on.click={screens.enter(next)}>
          "Next house"<Icon name={icons.arrow_right}/>
        </button>
      }
    </div>
  </div>
}

view LinkButtons() {
  <div class="buttons">
    <PlaybackButton class="primary"/>
    <button on.click={game.try_it_yourself()}>"Try it yourself"</button>
  </div>
}

view PlaybackButton(...button) {
  <button
    ...
    on.click={if game.play_back.running { game.stop_playback() } else { game.play_back() }}
  >
    if game.play_back.running {
      <Icon name={icons.square}/>"Stop"
    } else {
      <Icon name={icons.play}/>"Play it back"
    }
  </button>
}
