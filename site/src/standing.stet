// Whether a built house has a way out, and the buttons that need it to.
import icons { Icon }
import ./design { Design }
import ./progress { Stars }
import ./screens
import ./sharing
import ./surveyor

pub view Standing(design: Design) {
  <div class="standing">
    if surveyor.level_of(design) is some(level) {
      <p class="answer">"Best possible: " <b>{level.par.with_noun("note", "notes")}</b></p>
      <p class="score">
        <Stars count={progress.stars(level)}/>
        if progress.best(level) is some(best) { <span class="best">"your best {best}"</span> }
      </p>
    } else if surveyor.survey_of(design) is not none {
      <p class="answer closed">"There's no way out."</p>
    } else if surveyor.has_failed {
      <p class="answer">"The way out couldn't be worked out. Reload to try again."</p>
    } else {
      <p class="answer waiting"><span class="spinner"></span>"Working out the best possible…"</p>
    }
  </div>
}

pub view PlayButton(design: Design, ...button) {
  <button
    ...
    disabled={surveyor.level_of(design) is none}
    on.click={screens.enter(surveyor.level_of(design) else return)}
  >
    <Icon name={icons.play}/>"Play"
  </button>
}

pub view SendButton(design: Design, ...button) {
  <button
    ...
    disabled={surveyor.level_of(design) is none}
    on.click={sharing.copy_link(surveyor.level_of(design) else return)}
  >
    <Icon name={icons.link}/>"Copy link"
  </button>
}
