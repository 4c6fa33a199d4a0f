// Keeping the player's route between visits.
import test_tabs { open_tab }
import ./player { QuietSpeaker, held, sent, tally, walk, whereabouts }
import ./synth { Speaker }

with test_tabs, Speaker = QuietSpeaker {}

test "a route outlasts a reload and a look at another house, and can still be undone" {
  tab = open_tab("/?house=5")
  walk(tab, "right A3 right C5 down")
  if each(true, false) {
    tab.reload()
  } else {
    tab.click("House 6, One Good Key")
    tab.click("House 5, The Back Stairs")
  }

  expect whereabouts(tab) == "2,0" and held(tab) == "C4 E3 G4" and tally(tab) == "2 notes"
  tab.click("Undo")
  expect whereabouts(tab) == "2,1" and held(tab) == "F4 A3 C5"
}

test "a way out can still be played back and sent after going on to the next house" {
  tab = open_tab("/")
  walk(tab, "right A4 right")
  tab.click("Next house")
  tab.click("House 1, The Gatehouse")
  expect tab.is_visible("Play it back")
  tab.click("Copy link")
  expect sent(tab) == "/?house=1&route=RvR"
}

test "a kept route that can't be read, or goes through a shut door, starts the house afresh" {
  tab = open_tab("/")
  tab.store(:local, "piano-routes", each("nonsense", `{"letters":{"The Gatehouse":"RR"}}`))
  tab.reload()
  expect whereabouts(tab) == "0,0"
  walk(tab, "right")
  tab.reload()
  expect whereabouts(tab) == "1,0"
}

test "a route that was kept by an earlier visit is read as it always was" {
  tab = open_tab("/")
  tab.store(:local, "piano-routes", `{"letters":{"The Gatehouse":"Rv"}}`)
  tab.reload()
  expect whereabouts(tab) == "1,0" and held(tab) == "E4 G4 A4"
}

test "when a route can't be saved, the page says so and the game goes on" {
  tab = open_tab("/")
  tab.set_storage_full(true)
  walk(tab, "right A4")
  expect tab.is_visible("This browser isn't saving your route.") and tally(tab) == "1 note"
  tab.click("Start over")
  expect tally(tab) == "0 notes"
  tab.set_storage_full(false)
  walk(tab, "right")
  expect not tab.is_visible("This browser isn't saving your route.")
}
