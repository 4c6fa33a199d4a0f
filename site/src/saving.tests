// Which route is shown, which is saved and what Undo brings back, against a plain model.
import test_tabs { BrowserTab, css, open_tab, wait }
import ./builder { change_house, open_workshop, play_house }
import ./player { QuietSpeaker, held, play, tally }
import ./synth { Speaker }

with test_tabs, Speaker = QuietSpeaker {}

// The first house and a new one both start with these, and allow any note.
const opening_chord: List<Text> = ["C4", "E4", "G4"]

type Detour = back_button | list | workshop | other_house | reload
type Act = low_note | high_note | start_over | undo | leave(Detour)
type Acts = List<Act> where it.size <= 12

// A route here is a list of notes.
data Model { shown: List<Text> = [], put_aside: List<Text> = [] }

fn Model.take_turn(edit self, act: Act, edit saved: List<Text>) {
  match act {
    :low_note | :high_note => {
      @shown.push(note_of(act))
      @put_aside = []
    }
    :start_over => if not @shown.is_empty() { @put_aside = replace(edit @shown, []) }
    :undo => if @put_aside.is_empty() {
      _ = @shown.pop()
    } else {
      @shown = replace(edit @put_aside, [])
    }
    :leave(:back_button | :list | :workshop) => return
    :leave(:other_house | :reload) => self = Model { shown: saved }
  }

  saved = copy @shown
}

fn note_of(act: Act) -> Text {
  if act == :low_note { "C3" } else { "C5" }
}

fn take_turn(tab: BrowserTab, act: Act, is_built: Bool) {
  match act {
    :low_note | :high_note => play(tab, note_of(act))
    :start_over => tab.press("shift+backspace")
    :undo => tab.press("backspace")
    :leave(:back_button) => for button in ["Build", "Back to the game"] { tab.click(button) }
    :leave(:list) => choose_house(tab, is_built)
    :leave(:workshop) => {
      change_house(tab)
      tab.type("Name", tab.value("Name") + "!")
      tab.type("Tip", tab.value("Tip") + "?")
      choose_house(tab, is_built)
    }
    :leave(:other_house) => {
      choose_house(tab, not is_built)
      choose_house(tab, is_built)
    }
    :leave(:reload) => {
      tab.reload()
      wait(1s)
    }
  }
}

fn choose_house(tab: BrowserTab, is_built: Bool) {
  tab.click("Build")
  if is_built { play_house(tab) } else { tab.click("House 1, The Gatehouse") }
}

fn check_shows(tab: BrowserTab, model: Model) {
  expect held(tab) == (opening_chord + model.shown)[model.shown.size..].join(" ")
  expect tally(tab) == model.shown.size.with_noun("note", "notes")
  expect tab.is_disabled("Undo") == (model.shown.is_empty() and model.put_aside.is_empty())
}

test "however a player comes and goes, they find the route and the Undo that they should" (
  is_built: Bool,
  acts: Acts,
) {
  set_time_limit(120s)
  tab = open_workshop()
  choose_house(tab, is_built)
  var model = Model {}, saved = List<Text>()
  for act in [Act.low_note, :start_over] + acts {
    take_turn(tab, act, is_built)
    model.take_turn(act, edit saved)
    check_shows(tab, model)
  }

  tab.reload()
  wait(1s)
  check_shows(tab, Model { shown: saved })
}
