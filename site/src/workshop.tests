// Building a house on its picture and in its fields, and what the workshop says about it.
import test_tabs { css, open_tab, role, wait }
import ./builder {
  add_room, answer, build_sleepers, choose, copy_this_house, finish_changed_copy, marked,
  offers_nothing, open_workshop, sentence,
}
import ./player { QuietSpeaker, heard, held, keep, listed, tally, walk, whereabouts }
import ./sample { largest_design }
import ./synth { Speaker }
import ./twelve { levels }
import ./waits { wait_for_search }

with test_tabs, Speaker = QuietSpeaker {}

test "a house has no way out until its last door is changed, and is then played for three stars" {
  tab = open_workshop()
  build_sleepers(tab)
  for _ in 0..2 {
    expect answer(tab) == "There's no way out." and marked(tab) == "garden" and offers_nothing(tab)
    tab.reload()
  }

  expect listed(tab) == ["My house"]
    and answer(tab) == "There's no way out."
    and offers_nothing(tab)
  tab.click("Change")
  choose(tab, "2,0")
  tab.type("Door to the garden", "7")
  expect answer(tab) == "Best possible: 0 notes" and marked(tab) == ""
  tab.type("Door to the garden", "1")
  expect answer(tab) == "Best possible: 1 note"

  tab.click("Play")
  walk(tab, "E♭4 right right right")
  already_heard = heard().size
  wait(10s)
  expect tab.texts(css(".verdict .earned")) == ["★★★"] and tab.count(css("#roll li")) == 2
  expect heard()[already_heard..][..2] == ["C4 E4 G4", "E♭4 E4 G4"]
  expect tab.is_visible("My houses") and not tab.is_visible("Next house")
}

test "a copy can be changed and played, and its house keeps its stairs, its score and its route" {
  tab = finish_changed_copy()
  expect tab.texts(css("h2")) == ["One Good Key"] and tab.texts(css(".best")) == ["your best 2"]
  tab.click("House 6, One Good Key")
  expect tab.texts(css(".sign"))[0] == "↑ +4" and tab.texts(css(".best")) == ["your best 3"]
  expect whereabouts(tab) == "2,0" and tally(tab) == "3 notes"
}

test "a change that breaks a limit is refused with a sentence, and leaves nothing to undo" {
  tab = open_tab("/?house=7")
  copy_this_house(tab)
  tab.click("Remove room")
  expect sentence(tab) == "The piano starts in that room, so it can't be removed."
  choose(tab, "0,0")
  tab.type("Lost key", "A4")
  expect sentence(tab) == "A key can't both be on the piano and lie in a room."
  expect tab.value("Lost key") == "" and tab.texts(css(".loose-key")) == ["C5"]
  choose(tab, "0,1")
  tab.click("Start here")
  expect sentence(tab) == "No key can lie in the room where the piano starts."
  expect answer(tab) == "Best possible: 4 notes" and tab.is_disabled("Undo")
}

test "the garden can't be chosen, and the sentence that says so lasts until the next change" {
  tab = open_workshop()
  tab.click(css(".room.garden"))
  expect sentence(tab) == "The garden is always on the ground, right of the last column."
  expect tab.is_visible(css(".parlor.here")) and tab.is_disabled("Undo")
  tab.type("Door to the garden", "none")
  wait_for_search()
  expect sentence(tab) == "The piano can never reach what's crossed out."
}

test "a key that's lying in one room can't be laid in another too" {
  tab = open_tab("/?house=7")
  copy_this_house(tab)
  tab.click(css(".room.kitchen"))
  tab.type("Lost key", "C5")
  expect sentence(tab) == "That key is already lying in another room."
  expect answer(tab) == "Best possible: 4 notes" and tab.is_disabled("Undo")
}

test "the keys that can be laid in a room are offered first, and one can be moved to another room" {
  tab = open_tab("/?house=12")
  copy_this_house(tab)
  choose(tab, "1,0")
  expect tab.value("Lost key") == "72" and tab.count(css("optgroup[label^='On the'] option")) == 6
  tab.type("Lost key", "none")
  choose(tab, "0,1")
  tab.type("Lost key", "C5")
  expect tab.texts(css(".loose-key")) == ["C5", "C4", "F4"] and tab.value("Lost key") == "72"
  choose(tab, "2,2")
  expect tab.value("Lost key") == "65"
  choose(tab, "1,0")
  tab.type("Lost key", "C3")
  expect sentence(tab) == "At most three lost keys can lie about." and tab.value("Lost key") == ""
}

test "each of the twelve has the same best possible as its copy" {
  set_time_limit(120s)
  index = each(0..levels.size)
  tab = open_tab("/?house={index + 1}")
  copy_this_house(tab)
  expect answer(tab) == "Best possible: {levels[index].par.with_noun("note", "notes")}"
}

test "no older answer is offered while the largest house is worked out, and it can't grow" {
  set_time_limit(120s)
  tab = open_tab("/")
  keep(tab, largest_design(1))
  tab.click("Build")
  tab.click("Change")
  choose(tab, "3,0")
  expect answer(tab) == "Best possible: 3 notes"
  tab.type("Door to the garden", "6")
  expect tab.is_visible("Working out the best possible…") and offers_nothing(tab)
  tab.type("Door to the garden", "1")
  expect answer(tab) == "Best possible: 3 notes"

  for (place, why) in [
    ("4,0", "A house is at most four rooms across."),
    ("-1,2", "A house is at most four rooms across."),
    ("0,3", "A house is at most three floors high, counting its cellar."),
    ("0,-1", "A house is at most three floors high, counting its cellar."),
  ] {
    add_room(tab, place)
    expect sentence(tab) == why and tab.count(css(".room")) == 13
  }

  tab.click("Undo")
  expect answer(tab) == "There's no way out." and marked(tab) == "garden"
}

test "a click on the picture adds a door or stairs to the chosen room, or goes to their field" {
  tab = open_workshop()
  add_room(tab, "-1,0")
  tab.click(css("[data-sites='0,0'] .for-door"))
  expect tab.texts(css(".door text")) == ["4", "5"] and tab.is_focused("Door on the right")
  add_room(tab, "0,-1")
  tab.click(css("[data-sites='0,-1'] .for-stairs"))
  expect tab.texts(css(".sign")) == ["↑ +2", "↓ −2"] and tab.is_focused("Stairs up")
  tab.click(css("[data-sites='1,0'] .for-door"))
  expect tab.is_focused("Door to the garden") and tab.value("Door to the garden") == "5"
  choose(tab, "0,0")
  tab.type("Stairs down", "none")
  tab.type("Door on the right", "none")
  expect tab.count(css(".stairs")) == 0 and tab.texts(css(".door text")) == ["5"]
}

test "rooms can be added and chosen without a pointer" {
  tab = open_workshop()
  tab.press_in(css(".plot[data-place='0,1']"), "enter")
  expect whereabouts(tab) == "0,1" and tab.is_focused("Room")
  tab.press("escape")
  tab.press("down")
  tab.press("right")
  expect whereabouts(tab) == "0,0" and tab.is_focused(css(".room.parlor"))
  tab.press("space")
  expect tab.is_focused("Room") and tab.value("Room") == "parlor"
}

test "the opening notes are chosen in order, and the keys one by one or all at once" {
  tab = open_workshop()
  for (field, note) in [("First note", "C5"), ("Second note", "C3"), ("Third note", "C5")] {
    tab.type(field, note)
  }

  tab.click("No keys")
  expect answer(tab) == "There's no way out."
  tab.click(role(:checkbox, "G4"))
  expect answer(tab) == "Best possible: 1 note" and tab.is_checked(role(:checkbox, "G4"))
  add_room(tab, "0,1")
  tab.type("Lost key", "D3")
  tab.click(role(:checkbox, "D3"))
  expect sentence(tab) == "A key can't both be on the piano and lie in a room."
  tab.click("All keys")
  tab.click(role(:checkbox, "G4"))
  wait_for_search()
  expect heard() == ["", ""]
  tab.click("Play")
  expect held(tab) == "C5 C3 C5" and tab.texts(css(".key.missing .name")) == ["D3", "G4"]
}

test "random building never breaks the page" {
  set_time_limit(120s)
  tab = open_tab("/?house={each(7, 9)}")
  copy_this_house(tab)
  wait_for_search()
  tab.run_random_steps(60)
}
