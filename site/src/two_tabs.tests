// Two tabs that play one house: which route each shows, which is saved and what Undo brings back.
import test_tabs { BrowserTab, css, open_tab }
import ./builder { change_house, open_workshop, play_house }
import ./player { QuietSpeaker, held, play, tally, walk, whereabouts }
import ./synth { Speaker }
import ./waits { wait_for_search }

with test_tabs, Speaker = QuietSpeaker {}

test "of two tabs in one house, each keeps to its own route, and the last to move is kept" {
  first = open_tab("/")
  second = open_tab("/")
  walk(first, "right")
  walk(second, "C3")
  walk(first, "A4")
  expect held(first) == "E4 G4 A4" and held(second) == "E4 G4 C3"
  expect held(open_tab("/")) == "E4 G4 A4"
}

test "an undo with nothing to undo doesn't erase another tab's route" {
  first = open_tab("/")
  second = open_tab("/")
  walk(first, "right A4")
  second.press("backspace")
  first.reload()
  expect tally(first) == "1 note"
}

test "starting over with nothing to clear doesn't erase another tab's route" {
  first = open_tab("/")
  second = open_tab("/")
  walk(first, "right A4")
  second.press("shift+backspace")
  second.press("backspace")
  first.reload()
  expect tally(first) == "1 note"
}

// The room and the count of notes at which a fresh tab opens the first house.
fn saved_route() -> (Text?, Text) {
  tab = open_tab("/?house=1")
  route = (whereabouts(tab), tally(tab))
  tab.close()
  route
}

test "an old tab's starting over and undoing change only what it shows, until it makes a move" {
  first = open_tab("/?house=1")
  walk(first, "right")
  walk(open_tab("/?house=1"), "A4 right")
  for (button, place) in [("Start over", "0,0"), ("Undo", "1,0"), ("Undo", "0,0")] {
    first.click(button)
    expect whereabouts(first) == place and tally(first) == "0 notes"
    expect saved_route() == ("2,0", "1 note")
  }

  // A move that's refused is no move.
  walk(first, "left")
  expect saved_route() == ("2,0", "1 note")
  walk(first, "right")
  expect saved_route() == ("1,0", "0 notes") and first.texts(css(".best")) == ["your best 1"]
  first.click("Undo")
  expect saved_route() == ("0,0", "0 notes")
}

test "undoing a start over doesn't replace a route that another tab has saved since" {
  first = open_tab("/?house=1")
  walk(first, "right")
  first.click("Start over")
  walk(open_tab("/?house=1"), "right A4 right")
  first.click("Undo")
  expect whereabouts(first) == "1,0" and tally(first) == "0 notes"
  first.reload()
  expect whereabouts(first) == "2,0" and tally(first) == "1 note"
}

test "a tab that was frozen, and never heard of the other's route, doesn't replace it" {
  tab = open_tab("/?house=1")
  walk(tab, "right")
  if each(true, false) { tab.click("Start over") }
  tab.store(:local, "piano-routes", `{"letters":{"The Gatehouse":"RvR"}}`, is_heard: false)
  tab.press(each("backspace", "shift+backspace"))
  expect saved_route() == ("2,0", "1 note")
}

test "an old tab that starts over can still undo that after the workshop, and saves nothing" {
  first = open_tab("/?house=1")
  walk(first, "right")
  walk(open_tab("/?house=1"), "C3 D3")
  for button in ["Start over", "Build", "House 1, The Gatehouse", "Undo"] { first.click(button) }
  expect whereabouts(first) == "1,0" and held(first) == "C4 E4 G4"
  expect saved_route() == ("1,0", "2 notes")

  // Once it has opened the newer route, it's no longer old.
  for button in ["Build", "House 1, The Gatehouse", "Undo"] { first.click(button) }
  expect held(first) == "E4 G4 C3" and saved_route() == ("1,0", "1 note")
}

test "a tab stays old even if the other goes on to make the very same route" {
  first = open_tab("/?house=1")
  walk(first, "right A4")
  first.hide()
  second = open_tab("/?house=1")
  second.click("Start over")
  walk(second, "right A4")
  first.show()
  first.click(each("Start over", "Undo"))
  expect saved_route() == ("1,0", "1 note")
}

test "a tab isn't made old by play in another house, or by a save of its own that failed" {
  tab = open_tab("/?house=1")
  walk(tab, "right")
  walk(open_tab("/?house=2"), "A4")
  tab.set_storage_full(true)
  walk(tab, "C3 D3")
  tab.set_storage_full(false)
  tab.click("Undo")
  expect saved_route() == ("1,0", "1 note")
}

test "coming back opens the moves that another tab has saved since starting over" {
  first = open_tab("/?house=1")
  walk(first, "right")
  for button in ["Start over", "Build"] { first.click(button) }
  walk(open_tab("/?house=1"), "C3 D3")
  first.click("House 1, The Gatehouse")
  expect held(first) == "G4 C3 D3"
  first.click("Undo")
  expect whereabouts(first) == "0,0" and held(first) == "E4 G4 C3"
}

// The rest of this file compares generated play with a plain model.

// The first house and a new one both start with these, and allow any note.
const opening_chord: List<Text> = ["C4", "E4", "G4"]

type Detour = back_button | list | workshop | other_house | reload
type Act = low_note | high_note | start_over | undo | leave(Detour)

// Each act is in the first tab or the second.
type TabIndex = Int where 0 <= it <= 1
type Turns = List<(TabIndex, Act)> where it.size <= 12

// One tab. A route here is a list of notes, and a tab is old once the other has changed what's
// saved.
data Model {
  shown: List<Text> = [],
  put_aside: List<Text> = [],
  saved_on_starting_over: List<Text> = [],
  is_old: Bool = false,
}

fn Model.take_turn(edit self, act: Act, edit saved: List<Text>) {
  has_new_moves = not saved.is_empty() and saved != @saved_on_starting_over
  match act {
    :low_note | :high_note => {
      @shown.push(note_of(act))
      @put_aside = []
      @is_old = false
    }
    :start_over => if not @shown.is_empty() {
      @put_aside = replace(edit @shown, [])
      @saved_on_starting_over = if @is_old { saved } else { [] }
    }
    :undo => if @put_aside.is_empty() {
      _ = @shown.pop()
    } else {
      @shown = replace(edit @put_aside, [])
    }
    :leave(:back_button) => return
    :leave(:list | :workshop) if not @put_aside.is_empty() and not has_new_moves => return
    :leave(_) => self = Model { shown: saved }
  }

  if not @is_old { saved = copy @shown }
}

fn note_of(act: Act) -> Text {
  if act == :low_note { "C3" } else { "C5" }
}

fn take_turn(tab: BrowserTab, act: Act, is_built: Bool) {
  match act {
    :low_note | :high_note => play(tab, note_of(act))
    :start_over => tab.press("shift+backspace")
    :undo => tab.press("backspace")
    :leave(:back_button) => for button in ["Build", "Back to the game"] { tab.click(button) }
    :leave(:list) => choose_house(tab, is_built)
    :leave(:workshop) => {
      change_house(tab)
      tab.type("Name", tab.value("Name") + "!")
      tab.type("Tip", tab.value("Tip") + "?")
      choose_house(tab, is_built)
    }
    :leave(:other_house) => {
      choose_house(tab, not is_built)
      choose_house(tab, is_built)
    }
    :leave(:reload) => {
      tab.reload()
      wait_for_search()
    }
  }
}

fn choose_house(tab: BrowserTab, is_built: Bool) {
  tab.click("Build")
  if is_built { play_house(tab) } else { tab.click("House 1, The Gatehouse") }
}

fn check_shows(tab: BrowserTab, model: Model) {
  expect held(tab) == (opening_chord + model.shown)[model.shown.size..].join(" ")
  expect tally(tab) == model.shown.size.with_noun("note", "notes")
  expect tab.is_disabled("Undo") == (model.shown.is_empty() and model.put_aside.is_empty())
}

fn check_saved(tab: BrowserTab, route: [Text]) {
  letters = route.map(note => if note == "C3" { "a" } else { "y" }).join("")
  expect (tab.stored(:local, "piano-routes") else "").ends_with(`:"` + letters + `"}}`)
}

test "whatever two tabs do in one house, each has its route and its Undo, and the right one is saved" (
  is_built: Bool,
  turns: Turns,
) {
  set_time_limit(120s)
  tabs = [open_workshop(), open_tab("/")]
  for tab in tabs { choose_house(tab, is_built) }
  var models = [Model {}, Model {}], saved = List<Text>()
  opening: Turns = [(0, :low_note), (0, :start_over)]
  for (i, act) in opening + turns {
    take_turn(tabs[i], act, is_built)
    saved_before = copy saved
    models[i].take_turn(act, edit saved)
    if saved != saved_before { models[1 - i].is_old = true }
    check_shows(tabs[i], models[i])
    check_saved(tabs[i], saved)
  }

  check_shows(tabs[1], models[1])
  take_turn(tabs[0], :leave(:reload), is_built)
  check_shows(tabs[0], Model { shown: saved })
}
