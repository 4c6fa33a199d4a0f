// Typing a house's name and its tip.
import test_tabs { css, open_tab, wait }
import ./builder { add_room, choose, copy_this_house, open_workshop, sentence }
import ./player { QuietSpeaker, all_saved, heard, held, listed, walk, whereabouts }
import ./synth { Speaker }
import ./waits { wait_for_save, wait_for_shelf }

with test_tabs, Speaker = QuietSpeaker {}

test "a name that's empty or too long is refused, and all of one name's typing is one change" {
  tab = open_workshop()
  tab.type("Name", "W".repeat(31))
  expect sentence(tab) == "A name has 1 to 30 characters."
  choose(tab, "0,0")
  expect tab.value("Name") == "W".repeat(30)
  tab.click("Undo")
  expect tab.value("Name") == "My house" and tab.is_disabled("Undo")

  tab.type("Name", "Ab ")
  expect tab.value("Name") == "Ab "
  for _ in 0..3 { tab.press("backspace") }
  expect tab.value("Name") == "" and sentence(tab) == "A name has 1 to 30 characters."
  expect listed(tab) == ["My house"]
}

test "a letter that's typed and rubbed out leaves nothing to undo in the tip, but does in the name" {
  tab = open_workshop()
  tab.focus("Tip")
  for key in ["x", "backspace"] { tab.press(key) }
  expect tab.is_disabled("Undo")

  tab.focus("Name")
  for key in ["end", "x", "backspace"] { tab.press(key) }
  expect tab.value("Name") == "My house" and tab.is_enabled("Undo")
  tab.click("Undo")
  expect tab.value("Name") == "My house" and tab.is_disabled("Undo")
}

test "each spell of typing is its own change, unless it ends where it began" {
  tab = open_workshop()
  tab.type("Tip", "One")
  tab.type("Name", "Manor")
  tab.type("Tip", "Two")
  tab.press("enter")
  for _ in 0..3 { tab.press("backspace") }
  choose(tab, "0,0")
  tab.type("Tip", "a")
  tab.press("backspace")
  for expected in [("Manor", ""), ("Manor", "Two"), ("Manor", "One"), ("My house", "One")] {
    expect tab.value("Name") == expected.0 and tab.value("Tip") == expected.1
    tab.click("Undo")
  }

  expect tab.value("Tip") == "" and tab.is_disabled("Undo")
}

test "a tip that's typed in one tab loses nothing that another has changed meanwhile" {
  first = open_workshop()
  first.type("Tip", "a")
  wait_for_save()
  second = open_tab(first.address())
  wait_for_shelf()
  add_room(second, "0,1")
  wait_for_save()
  first.press("backspace")
  wait_for_save()
  expect second.value("Tip") == "" and second.count(css(".room")) == 3
  first.click("Undo")
  expect first.value("Tip") == "a" and first.count(css(".room")) == 3 and first.is_disabled("Undo")
}

test "typing in the workshop sounds nothing, undoes nothing and makes no move" {
  tab = open_tab("/?house=1")
  walk(tab, "right A4")
  copy_this_house(tab)
  add_room(tab, "0,1")
  before = (heard(), all_saved(tab))
  tab.type("Name", "qwerty")
  keys = ["backspace", "left", "right", "up", "down", "shift+backspace", "?", "q"]
  for key in keys { tab.press(key) }
  choose(tab, "0,0")
  for key in keys { tab.press(key) }
  wait(5s)
  expect (heard(), all_saved(tab)) == before and tab.count(css(".room")) == 4
  for button in ["My houses", "Back to the game"] { tab.click(button) }
  expect whereabouts(tab) == "1,0" and held(tab) == "E4 G4 A4" and tab.count(css(".hinted")) == 0
}
