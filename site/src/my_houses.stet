// The list of the houses that the player has built or kept.
import icons { Icon }
import ./changes { copy_of, new_design }
import ./design { Design }
import ./landing
import ./level { Level }
import ./modal { Modal }
import ./moves { starting_position }
import ./piano { Piano }
import ./geometry
import ./scene { Picture }
import ./screens
import ./session
import ./shelf { Entry, SaveWarning }
import ./standing { PlayButton, SendButton, Standing }
import ./surveyor

fn begin(design: Design) { screens.show(:workshop(shelf.add(design))) }

pub view MyHouses() {
  // This is an id, since another tab may change or delete the house while the question is open.
  var doomed: Text? = none

  // They go one at a time, since a large house takes a lot of memory.
  task survey_each_house {
    restart on shelf.entries

    for house in shelf.entries.map(entry => entry.design.house) { await surveyor.work_out(house) }
  }

  <main tabindex="-1">
    <div class="heading">
      <h2 tabindex="-1" autofocus>"My houses"</h2>
      <button class="ghost" on.click={screens.show(:house)}>
        <Icon name={icons.arrow_left}/>"Back to the game"
      </button>
    </div>
    <div class="buttons beginnings">
      <button class="primary" on.click={begin(new_design())}>
        <Icon name={icons.plus}/>"New house"
      </button>
      if not landing.is_opening { <CopyButton level={session.level}/> }
    </div>
    <SaveWarning/>
    if shelf.entries.is_empty() and not shelf.is_loading {
      <p class="nothing">"There's nothing here yet. Build a house, and send it to a friend."</p>
    }
    <ul aria-label="My houses">
      for entry in shelf.entries { <Card entry={entry} on.delete={@doomed = entry.id}/> }
    </ul>
  </main>
  if @doomed is some(id) and shelf.entry(id) is some(entry) {
    <Modal class="question" aria-label="Delete this house?" on.close={@doomed = none}>
      <h2>"Delete “" <bdi>{entry.design.name}</bdi> "”?"</h2>
      <Tip design={entry.design}/>
      <p>"That can't be undone. Any link that you've sent will go on working."</p>
      <div class="answers">
        <button autofocus on.click={@doomed = none}>"Cancel"</button>
        <button
          class="danger"
          on.click={
            shelf.remove(entry.id)
            @doomed = none
          }
        >
          "Delete it"
        </button>
      </div>
    </Modal>
  }
}

// The game keeps a house as it was when it was opened, which may not be how it's listed.
view CopyButton(level: Level) {
  <button class="copy" on.click={begin(design_to_copy(level))}>
    <Icon name={icons.copy_plus}/>
    <span>
      "Copy “" <bdi>{level.name}</bdi> "”"
      if level.origin is :built(design) and not shelf.has(design) { " as last played" }
    </span>
  </button>
}

// The tip of one of the twelve would soon be untrue, so only a built house's is copied.
fn design_to_copy(level: Level) -> Design {
  match level.origin {
    :numbered(_) => copy_of(level.name, level.house)
    :built(design) => design
  }
}

view Card(entry: Entry, on.delete) {
  live design = entry.design
  live house = entry.design.house

  <li>
    <div class="portrait" aria-hidden="true" inert>
      <Picture
        house={@house}
        shown={starting_position(@house)}
        lit={@house.start}
        viewBox={geometry.view_box(@house)}
      >
        <Piano place={@house.start}/>
      </Picture>
    </div>
    <h3 dir="auto">{@design.name}</h3>
    <Tip design={@design}/>
    <Standing design={@design}/>
    <div class="buttons actions" role="group" aria-label={@design.name}>
      <PlayButton design={@design}/>
      <button on.click={screens.show(:workshop(entry.id))}>
        <Icon name={icons.pencil}/>"Change"
      </button>
      <SendButton design={@design}/>
      <button on.click={begin(@design)}><Icon name={icons.copy_plus}/>"Make a copy"</button>
      <button on.click={on.delete()}><Icon name={icons.trash}/>"Delete"</button>
    </div>
  </li>
}

view Tip(design: Design) {
  if not design.tip.is_empty() { <p class="tip" dir="auto">{design.tip}</p> }
}
