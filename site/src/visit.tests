import test_tabs { BrowserTab, css, open_tab, wait }
import ./player { QuietSpeaker, heard, held, notice, play, tally, walk, whereabouts }
import ./synth { Speaker }

with test_tabs, Speaker = QuietSpeaker {}

fn has_key(tab: BrowserTab, note: Str) -> Bool {
  tab.texts(css(".key:not(.missing) .name")).has(note)
}

test "undo brings back a route that was started over, with its room, chord and keys, and saves it" {
  tab = open_tab("/?house=7")
  walk(tab, "C4 A3 up A4 left")
  tab.click("Start over")
  tab.press("shift+backspace")
  tab.click("Hint")
  play(tab, "D3")
  expect notice(tab) == "The piano has lost its D3." and tally(tab) == "0 notes"
  if each(true, false) { tab.click("Undo") } else { tab.press("backspace") }
  expect heard().last() == "D4 F4 A4"

  if each(true, false) { tab.reload() }
  expect whereabouts(tab) == "0,1" and held(tab) == "F4 D4 A4"
  expect has_key(tab, "C5") and tally(tab) == "3 notes"
  tab.click("Undo")
  expect whereabouts(tab) == "1,1" and not has_key(tab, "C5")
}

test "a finished route comes back in the garden with no playback, unless a move has been made" {
  tab = open_tab("/?house=1")
  walk(tab, "right A4 right")
  tab.click("Start over")
  tab.click("Undo")
  wait(10s)
  expect whereabouts(tab) == "2,0" and tally(tab) == "1 note"
  expect tab.texts(css(".verdict .earned")) == ["★★★"]
  expect heard() == ["E4 G4 A4", "C4 E4 G4", "E4 G4 A4"] and tab.is_visible("Play it back")

  tab.click("Start over")
  walk(tab, "right")
  tab.click("Undo")
  expect whereabouts(tab) == "0,0" and tab.is_disabled("Undo")
}

test "a route that comes back earns no score, even where there's none" {
  tab = open_tab("/?house=1")
  tab.store(:local, "piano-routes", `{"letters":{"The Gatehouse":"RvR"}}`)
  tab.reload()
  tab.click("Start over")
  tab.click("Undo")
  expect whereabouts(tab) == "2,0" and tab.count(css(".best")) == 0
}

test "a move, another house or a reload ends the chance to undo starting over" {
  tab = open_tab("/?house=1")
  walk(tab, "right A4")
  tab.click("Start over")
  match each("note", "click", "house", "reload") {
    "note" => play(tab, "C3")
    "click" => tab.click(css(".room.hall"))
    "house" => {
      tab.click("House 2, The Long Gallery")
      expect tab.is_disabled("Undo")
      tab.click("House 1, The Gatehouse")
    }
    else => tab.reload()
  }

  tab.press("backspace")
  expect held(tab) == "C4 E4 G4" and whereabouts(tab) == "0,0" and tab.is_disabled("Undo")
}

test "whatever isn't a move leaves the chance to undo starting over" {
  tab = open_tab("/?house=2")
  walk(tab, "A4 right")
  tab.click("Start over")
  for target in [css(".room.library"), css(".room.garden"), "Roll left"] { tab.click(target) }
  for button in ["House 2, The Long Gallery", "Rules", "Back to the house"] { tab.click(button) }
  tab.click("Undo")
  expect whereabouts(tab) == "1,0" and held(tab) == "C4 F4 A4"
}

test "a friend's route never comes back by Undo" {
  tab = open_tab("/?house=1&route=RvR")
  if each(true, false) { tab.click("Try it yourself") } else { tab.press("shift+backspace") }
  tab.press("backspace")
  expect whereabouts(tab) == "0,0" and tally(tab) == "0 notes" and tab.is_disabled("Undo")
  expect tab.count(css(".best")) == 0 and tab.stored_keys(:local).is_empty()
}

test "starting over with nothing to clear doesn't erase another tab's route" {
  first = open_tab("/")
  second = open_tab("/")
  walk(first, "right A4")
  second.press("shift+backspace")
  second.press("backspace")
  first.reload()
  expect tally(first) == "1 note"
}
