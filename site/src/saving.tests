// Which route is shown, which is saved and what Undo brings back, against a plain model.
import test_tabs { BrowserTab, open_tab }
import ./builder { change_house, open_workshop, play_house }
import ./player { QuietSpeaker, held, play, tally }
import ./synth { Speaker }
import ./waits { wait_for_search }

with test_tabs, Speaker = QuietSpeaker {}

// The first house and a new one both start with these, and allow any note.
const opening_chord: List<Text> = ["C4", "E4", "G4"]

type Detour = back_button | list | workshop | other_house | reload
type Act = low_note | high_note | start_over | undo | leave(Detour)

// Each act is in the first tab or the second.
type TabIndex = Int where 0 <= it <= 1
type Turns = List<(TabIndex, Act)> where it.size <= 12

// One tab. A route here is a list of notes, and a tab is old once the other has changed what's
// saved.
data Model {
  shown: List<Text> = [],
  put_aside: List<Text> = [],
  saved_on_starting_over: List<Text> = [],
  is_old: Bool = false,
}

fn Model.take_turn(edit self, act: Act, edit saved: List<Text>) {
  has_new_moves = not saved.is_empty() and saved != @saved_on_starting_over
  match act {
    :low_note | :high_note => {
      @shown.push(note_of(act))
      @put_aside = []
      @is_old = false
    }
    :start_over => if not @shown.is_empty() {
      @put_aside = replace(edit @shown, [])
      @saved_on_starting_over = if @is_old { saved } else { [] }
    }
    :undo => if @put_aside.is_empty() {
      _ = @shown.pop()
    } else {
      @shown = replace(edit @put_aside, [])
    }
    :leave(:back_button) => return
    :leave(:list | :workshop) if not @put_aside.is_empty() and not has_new_moves => return
    :leave(_) => self = Model { shown: saved }
  }

  if not @is_old { saved = copy @shown }
}

fn note_of(act: Act) -> Text {
  if act == :low_note { "C3" } else { "C5" }
}

fn take_turn(tab: BrowserTab, act: Act, is_built: Bool) {
  match act {
    :low_note | :high_note => play(tab, note_of(act))
    :start_over => tab.press("shift+backspace")
    :undo => tab.press("backspace")
    :leave(:back_button) => for button in ["Build", "Back to the game"] { tab.click(button) }
    :leave(:list) => choose_house(tab, is_built)
    :leave(:workshop) => {
      change_house(tab)
      tab.type("Name", tab.value("Name") + "!")
      tab.type("Tip", tab.value("Tip") + "?")
      choose_house(tab, is_built)
    }
    :leave(:other_house) => {
      choose_house(tab, not is_built)
      choose_house(tab, is_built)
    }
    :leave(:reload) => {
      tab.reload()
      wait_for_search()
    }
  }
}

fn choose_house(tab: BrowserTab, is_built: Bool) {
  tab.click("Build")
  if is_built { play_house(tab) } else { tab.click("House 1, The Gatehouse") }
}

fn check_shows(tab: BrowserTab, model: Model) {
  expect held(tab) == (opening_chord + model.shown)[model.shown.size..].join(" ")
  expect tally(tab) == model.shown.size.with_noun("note", "notes")
  expect tab.is_disabled("Undo") == (model.shown.is_empty() and model.put_aside.is_empty())
}

fn check_saved(tab: BrowserTab, route: [Text]) {
  letters = route.map(note => if note == "C3" { "a" } else { "y" }).join("")
  expect (tab.stored(:local, "piano-routes") else "").ends_with(`:"` + letters + `"}}`)
}

test "whatever two tabs do in one house, each has its route and its Undo, and the right one is saved" (
  is_built: Bool,
  turns: Turns,
) {
  set_time_limit(120s)
  tabs = [open_workshop(), open_tab("/")]
  for tab in tabs { choose_house(tab, is_built) }
  var models = [Model {}, Model {}], saved = List<Text>()
  opening: Turns = [(0, :low_note), (0, :start_over)]
  for (i, act) in opening + turns {
    take_turn(tabs[i], act, is_built)
    saved_before = copy saved
    models[i].take_turn(act, edit saved)
    if saved != saved_before { models[1 - i].is_old = true }
    check_shows(tabs[i], models[i])
    check_saved(tabs[i], saved)
  }

  check_shows(tabs[1], models[1])
  take_turn(tabs[0], :leave(:reload), is_built)
  check_shows(tabs[0], Model { shown: saved })
}
