// Going between the game, "My houses" and the workshop, and what the address then says.
import test_tabs { css, open_tab, wait }
import ./player { QuietSpeaker, heard, held, tally, walk, whereabouts }
import ./sample { sleepers_code }
import ./synth { Speaker }
import ./waits { wait_for_search, wait_for_shelf }

with test_tabs, Speaker = QuietSpeaker {}

test "an address that names no house in the workshop shows the list, with the game behind it" {
  tab = open_tab("/?house=3&workshop=nonsense")
  wait_for_shelf()
  expect tab.texts(css("h2")) == ["My houses"]
  tab.click("Back to the game")
  expect tab.texts(css("h2")) == ["Nursery Cottage"] and tab.address() == "/?house=3"
}

test "the address names the screen and the house, and keeps the rest only with a friend's route" {
  (link, in_list, in_game) = each(
    ("house=1&route=RR&from=mail", "workshop=list&house=1", "house=1"),
    ("house=1&route=RvR", "workshop=list&house=1&route=RvR", "workshop=&house=1&route=RvR"),
  )

  tab = open_tab("/?{link}")
  tab.click("Build")
  expect tab.address() == "/?{in_list}"
  tab.click("Back to the game")
  expect tab.address() == "/?{in_game}"
  tab.press("shift+backspace")
  expect tab.address() == "/?house=1"
}

test "going back to the game keeps a friend's route, but the house's number opens the player's own" {
  tab = open_tab("/?house=1")
  walk(tab, "right")
  tab.visit("/?house=1&route=RvR")
  for button in ["Build", "Back to the game"] { tab.click(button) }
  expect tab.is_visible(css(".garden.here")) and tab.is_visible("Try it yourself")
  for button in ["Build", "House 1, The Gatehouse"] { tab.click(button) }
  expect tab.is_visible(css(".hall.here")) and held(tab) == "C4 E4 G4" and tally(tab) == "0 notes"
  expect tab.is_enabled("Undo") and tab.address() == "/?house=1"
}

test "the game stops behind the list, takes no keys, and is as it was on coming back" {
  tab = open_tab("/")
  walk(tab, "right A4 right")
  tab.click("Build")
  for key in ["backspace", "shift+backspace", "left", "q"] { tab.press(key) }
  wait(10s)
  expect heard() == ["E4 G4 A4", ""]
  if each(true, false) { tab.reload() }
  tab.click("Back to the game")
  expect tab.address() == "/?house=1" and whereabouts(tab) == "2,0" and tally(tab) == "1 note"
}

test "a friend's route is still there after a look at the list" {
  tab = open_tab("/?plan={sleepers_code}&route=pRRR")
  if each(true, false) { wait_for_search() }
  tab.click("Build")
  tab.reload()
  tab.click("Back to the game")
  tab.reload()
  wait_for_search()
  expect tab.is_visible("Try it yourself") and whereabouts(tab) == "3,0"
}

test "a chosen house is still there after a reload" {
  tab = open_tab("/")
  tab.click("House 3, Nursery Cottage")
  tab.reload()
  expect tab.is_visible("Nursery Cottage") and tab.is_visible("(best possible 2)")
  expect held(tab) == "B4 G3 E4"
}
