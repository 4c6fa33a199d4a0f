// The screen on which a house is built.
import icons { Icon }
import ./bench { bench }
import ./blueprint { Blueprint }
import ./level { usual_tip }
import ./outdoors { Sky }
import ./piano_fields { PianoFields }
import ./room_fields { RoomFields }
import ./screens
import ./shelf { Entry, SaveWarning }
import ./standing { PlayButton, SendButton, Standing }
import ./surveyor
import ./typing { Field }

pub view Workshop(entry: Entry) {
  live work = bench(entry)

  task survey_the_house {
    restart on @work.design.house

    await surveyor.work_out(@work.design.house)
  }

  <main aria-label="The workshop" tabindex="-1" autofocus>
    <div class="heading">
      <button class="ghost" on.click={screens.show(:my_houses)}>
        <Icon name={icons.arrow_left}/>"My houses"
      </button>
      <TextField work={@work} field={:name} aria-label="Name"/>
      <label>"Tip" <TextField work={@work} field={:tip} placeholder={usual_tip}/></label>
    </div>
    <div class="drawing-board">
      <div class="picture"><Sky is_day={false}/><Blueprint work={@work}/></div>
      <div class="bar">
        <div class="answer" role="status"><Standing design={@work.design}/></div>
        <p class="sentence" class.refused={@work.refusal != ""} aria-live="polite">
          if @work.refusal != "" {
            {@work.refusal}
          } else if surveyor.survey_of(@work.design) is some(:no_way_out(_)) {
            "The piano can never reach what's crossed out."
          } else {
            "Choose a room to change it, or a + to add one."
          }
        </p>
        <SaveWarning/>
      </div>
    </div>
    <aside><RoomFields work={@work}/></aside>
    <PianoFields work={@work}/>
    <div class="buttons">
      <button disabled={not @work.can_undo} on.click={@work.take_back()}>
        <Icon name={icons.undo_2}/>"Undo"
      </button>
      <SendButton design={@work.design}/>
      <PlayButton class="primary" design={@work.design}/>
    </div>
  </main>
}

view TextField(work: bench, field: Field, ...input) {
  <input
    ...
    dir="auto"
    autocomplete="off"
    value={work.text_in(field)}
    on.input={work.type_in(field, value)}
    on.blur={work.finish_typing()}
    on.keydown.enter={work.finish_typing()}
  />
}
