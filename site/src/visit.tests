// Starting over, and undoing that.
import test_tabs { BrowserTab, css, open_tab, wait }
import ./builder { change_house, copy_this_house, open_workshop, play_house }
import ./player { QuietSpeaker, heard, held, notice, play, tally, tip, walk, whereabouts }
import ./synth { Speaker }

with test_tabs, Speaker = QuietSpeaker {}

fn has_key(tab: BrowserTab, note: Str) -> Bool {
  tab.texts(css(".key:not(.missing) .name")).has(note)
}

test "undo brings back a route that was started over, with its room, chord and keys, and saves it" {
  tab = open_tab("/?house=7")
  walk(tab, "C4 A3 up A4 left")
  tab.click("Start over")
  tab.press("shift+backspace")
  tab.click("Hint")
  play(tab, "D3")
  expect notice(tab) == "The piano has lost its D3." and tally(tab) == "0 notes"
  if each(true, false) { tab.click("Undo") } else { tab.press("backspace") }
  expect heard().last() == "D4 F4 A4"

  if each(true, false) { tab.reload() }
  expect whereabouts(tab) == "0,1" and held(tab) == "F4 D4 A4"
  expect has_key(tab, "C5") and tally(tab) == "3 notes"
  tab.click("Undo")
  expect whereabouts(tab) == "1,1" and not has_key(tab, "C5")
}

test "a finished route comes back in the garden with no playback, unless a move has been made" {
  tab = open_tab("/?house=1")
  walk(tab, "right A4 right")
  tab.click("Start over")
  tab.click("Undo")
  wait(10s)
  expect whereabouts(tab) == "2,0" and tally(tab) == "1 note"
  expect tab.texts(css(".verdict .earned")) == ["★★★"]
  expect heard() == ["E4 G4 A4", "C4 E4 G4", "E4 G4 A4"] and tab.is_visible("Play it back")

  tab.click("Start over")
  walk(tab, "right")
  tab.click("Undo")
  expect whereabouts(tab) == "0,0" and tab.is_disabled("Undo")
}

test "a route that comes back earns no score, even where there's none" {
  tab = open_tab("/?house=1")
  tab.store(:local, "piano-routes", `{"letters":{"The Gatehouse":"RvR"}}`)
  tab.reload()
  tab.click("Start over")
  tab.click("Undo")
  expect whereabouts(tab) == "2,0" and tab.count(css(".best")) == 0
}

test "a move, another house or a reload ends the chance to undo starting over" {
  tab = open_tab("/?house=1")
  walk(tab, "right A4")
  tab.click("Start over")
  match each("note", "click", "house", "reload") {
    "note" => play(tab, "C3")
    "click" => tab.click(css(".room.hall"))
    "house" => {
      tab.click("House 2, The Long Gallery")
      expect tab.is_disabled("Undo")
      tab.click("House 1, The Gatehouse")
    }
    else => tab.reload()
  }

  tab.press("backspace")
  expect held(tab) == "C4 E4 G4" and whereabouts(tab) == "0,0" and tab.is_disabled("Undo")
}

test "whatever isn't a move leaves the chance to undo starting over" {
  tab = open_tab("/?house=2")
  walk(tab, "A4 right")
  tab.click("Start over")
  for target in [css(".room.library"), css(".room.garden"), "Roll left"] { tab.click(target) }
  for button in ["House 2, The Long Gallery", "Rules", "Back to the house"] { tab.click(button) }
  tab.click("Undo")
  expect whereabouts(tab) == "1,0" and held(tab) == "C4 F4 A4"
}

test "the chance to undo starting over outlasts coming back by the house's number" {
  tab = open_tab("/?house=2")
  walk(tab, "A4 right")
  for button in ["Start over", "Build", "House 2, The Long Gallery", "Undo"] { tab.click(button) }
  for _ in 0..2 {
    expect tab.is_visible(css(".gallery.here")) and held(tab) == "C4 F4 A4"
    expect tally(tab) == "1 note"
    tab.reload()
  }

  for button in ["Start over", "Build", "House 3, Nursery Cottage", "House 2, The Long Gallery"] {
    tab.click(button)
  }

  expect whereabouts(tab) == "0,0" and tally(tab) == "0 notes" and tab.is_disabled("Undo")
}

test "it outlasts Play on a house with a new name and tip, but not on one with a new door" {
  tab = open_workshop()
  play_house(tab)
  walk(tab, "A4 right")
  tab.click("Start over")
  change_house(tab)
  tab.type("Name", "Gift")
  tab.type("Tip", "Happy birthday!")
  play_house(tab)
  expect tab.texts(css("h2")) == ["Gift"] and tip(tab) == "Happy birthday!"
  expect tally(tab) == "0 notes"

  tab.click("Undo")
  already_heard = heard().size
  wait(10s)
  expect tab.is_visible(css(".garden.here")) and tally(tab) == "1 note"
  expect tab.texts(css(".verdict .earned")) == ["★★★"] and heard().size == already_heard

  tab.click("Start over")
  change_house(tab)
  tab.type("Door to the garden", "2")
  play_house(tab)
  expect tab.is_disabled("Undo")
}

test "an exact copy of one of the twelve is a different house, so playing it ends that chance" {
  tab = open_tab("/?house=1")
  walk(tab, "right A4")
  tab.click("Start over")
  copy_this_house(tab)
  play_house(tab)
  expect tab.is_disabled("Undo")
  tab.click("House 1, The Gatehouse")
  expect tab.is_disabled("Undo")
}

test "a friend's route never comes back by Undo" {
  tab = open_tab("/?house=1&route=RvR")
  if each(true, false) { tab.click("Try it yourself") } else { tab.press("shift+backspace") }
  tab.press("backspace")
  expect whereabouts(tab) == "0,0" and tally(tab) == "0 notes" and tab.is_disabled("Undo")
  expect tab.count(css(".best")) == 0 and tab.stored_keys(:local).is_empty()
}
