// Naming a house and setting up its piano, and what follows it or doesn't.
import test_tabs { css, open_tab, role, wait }
import ./builder {
  add_room, answer, choose, copy_this_house, open_workshop, renamed_sleepers, score, sentence,
}
import ./player { QuietSpeaker, all_saved, heard, held, listed, tally, walk, whereabouts }
import ./sample { odd_name }
import ./synth { Speaker }
import ./waits { wait_for_save, wait_for_search }

with test_tabs, Speaker = QuietSpeaker {}

test "a score and a route outlast a new name, go with a new door, and come back with the old one" {
  tab = renamed_sleepers()
  expect score(tab) == ["★★★", "your best 1"]
  tab.type("Door to the garden", "7")
  expect score(tab) == []
  if each(true, false) {
    tab.click("Undo")
  } else {
    tab.click("Play")
    expect whereabouts(tab) == "0,0" and tally(tab) == "0 notes" and score(tab) == []
    for button in ["Build", "Change"] { tab.click(button) }
    choose(tab, "2,0")
    tab.type("Door to the garden", "1")
  }

  expect score(tab) == ["★★★", "your best 1"]
  tab.click("Play")
  expect tab.texts(css("h2")) == [odd_name] and whereabouts(tab) == "3,0" and tally(tab) == "1 note"
}

test "a new kind of room, start, chord or set of keys has no score either" {
  tab = renamed_sleepers()
  match each("kind", "start", "chord", "keys") {
    "kind" => tab.type("Room", "bedroom")
    "start" => {
      add_room(tab, "0,1")
      tab.type("Stairs down", "1")
      tab.click("Start here")
    }
    "chord" => tab.type("First note", "C3")
    else => tab.click(role(:checkbox, "C3"))
  }

  expect answer(tab) == "Best possible: 1 note" and score(tab) == []
}

test "a name that's empty or too long is refused, and all of one name's typing is one change" {
  tab = open_workshop()
  tab.type("Name", "W".repeat(31))
  expect sentence(tab) == "A name has 1 to 30 characters."
  choose(tab, "0,0")
  expect tab.value("Name") == "W".repeat(30)
  tab.click("Undo")
  expect tab.value("Name") == "My house" and tab.is_disabled("Undo")

  tab.type("Name", "Ab ")
  expect tab.value("Name") == "Ab "
  for _ in 0..3 { tab.press("backspace") }
  expect tab.value("Name") == "" and sentence(tab) == "A name has 1 to 30 characters."
  expect listed(tab) == ["My house"]
}

test "a letter that's typed and rubbed out leaves nothing to undo in the tip, but does in the name" {
  tab = open_workshop()
  tab.focus("Tip")
  for key in ["x", "backspace"] { tab.press(key) }
  expect tab.is_disabled("Undo")

  tab.focus("Name")
  for key in ["end", "x", "backspace"] { tab.press(key) }
  expect tab.value("Name") == "My house" and tab.is_enabled("Undo")
  tab.click("Undo")
  expect tab.value("Name") == "My house" and tab.is_disabled("Undo")
}

test "the opening notes are chosen in order, and the keys one by one or all at once" {
  tab = open_workshop()
  for (field, note) in [("First note", "C5"), ("Second note", "C3"), ("Third note", "C5")] {
    tab.type(field, note)
  }

  tab.click("No keys")
  expect answer(tab) == "There's no way out."
  tab.click(role(:checkbox, "G4"))
  expect answer(tab) == "Best possible: 1 note" and tab.is_checked(role(:checkbox, "G4"))
  add_room(tab, "0,1")
  tab.type("Lost key", "D3")
  tab.click(role(:checkbox, "D3"))
  expect sentence(tab) == "A key can't both be on the piano and lie in a room."
  tab.click("All keys")
  tab.click(role(:checkbox, "G4"))
  wait_for_search()
  expect heard() == ["", ""]
  tab.click("Play")
  expect held(tab) == "C5 C3 C5" and tab.texts(css(".key.missing .name")) == ["D3", "G4"]
}

test "two tabs that take turns on different houses lose neither" {
  tabs = [open_tab("/"), open_tab("/")]
  for button in ["Build", "New house"] {
    for tab in tabs { tab.click(button) }
  }

  for i, tab in tabs { tab.type("Name", ["One", "Two"][i]) }
  for i, tab in tabs { tab.type("Door to the garden", ["4", "6"][i]) }
  for i, tab in tabs { add_room(tab, ["0,1", "0,-1"][i]) }
  wait_for_save()
  for tab in tabs {
    expect tab.is_enabled("Undo")
    tab.reload()
    expect listed(tab).sorted() == ["One", "Two"]
    expect tab.texts(css("li:has(.hall) :is(h3, .door text)")) == ["4", "One"]
    expect tab.texts(css("li:has(.cellar) :is(h3, .door text)")) == ["6", "Two"]
  }
}

test "typing in the workshop sounds nothing, undoes nothing and makes no move" {
  tab = open_tab("/?house=1")
  walk(tab, "right A4")
  copy_this_house(tab)
  add_room(tab, "0,1")
  before = (heard(), all_saved(tab))
  tab.type("Name", "qwerty")
  keys = ["backspace", "left", "right", "up", "down", "shift+backspace", "?", "q"]
  for key in keys { tab.press(key) }
  choose(tab, "0,0")
  for key in keys { tab.press(key) }
  wait(5s)
  expect (heard(), all_saved(tab)) == before and tab.count(css(".room")) == 4
  for button in ["My houses", "Back to the game"] { tab.click(button) }
  expect whereabouts(tab) == "1,0" and held(tab) == "E4 G4 A4" and tab.count(css(".hinted")) == 0
}

test "random building never breaks the page" {
  set_time_limit(120s)
  tab = open_tab("/?house={each(7, 9)}")
  copy_this_house(tab)
  wait_for_search()
  tab.run_random_steps(60)
}
