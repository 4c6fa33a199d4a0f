// Undoing and saving changes in the workshop, in one tab or two.
import test_tabs { css, open_tab }
import ./builder { add_room, answer, choose, copy_this_house, open_workshop }
import ./player { QuietSpeaker, listed }
import ./synth { Speaker }
import ./waits { wait_for_save, wait_for_shelf }

with test_tabs, Speaker = QuietSpeaker {}

test "two tabs that take turns on different houses lose neither" {
  tabs = [open_tab("/"), open_tab("/")]
  for button in ["Build", "New house"] {
    for tab in tabs { tab.click(button) }
  }

  for i, tab in tabs { tab.type("Name", ["One", "Two"][i]) }
  for i, tab in tabs { tab.type("Door to the garden", ["4", "6"][i]) }
  for i, tab in tabs { add_room(tab, ["0,1", "0,-1"][i]) }
  wait_for_save()
  for tab in tabs {
    expect tab.is_enabled("Undo")
    tab.reload()
    expect listed(tab).sorted() == ["One", "Two"]
    expect tab.texts(css("li:has(.hall) :is(h3, .door text)")) == ["4", "One"]
    expect tab.texts(css("li:has(.cellar) :is(h3, .door text)")) == ["6", "Two"]
  }
}

test "a room goes with its door and its key, and one undo brings back all three" {
  tab = open_tab("/?house=7")
  copy_this_house(tab)
  expect answer(tab) == "Best possible: 4 notes" and tab.is_disabled("Undo")
  choose(tab, "0,1")
  tab.click("Remove room")
  expect answer(tab) == "Best possible: 5 notes" and tab.count(css(".attic, .loose-key")) == 0
  expect tab.texts(css(".door text")) == ["9", "8", "7"]
  tab.click("Undo")
  expect answer(tab) == "Best possible: 4 notes" and tab.texts(css(".loose-key")) == ["C5"]
  expect tab.texts(css(".door text")) == ["9", "4", "8", "7"] and tab.count(css(".attic")) == 1
}

test "undo goes back a change at a time, until the house is left" {
  tab = open_workshop()
  add_room(tab, "0,1")
  tab.click("Start here")
  tab.type("Room", "attic")
  tab.click("Undo")
  expect tab.value("Room") == "hall" and tab.is_disabled("Start here")
  tab.click("Undo")
  expect tab.is_enabled("Start here") and tab.is_enabled("Undo")
  tab.click("My houses")
  tab.click("Change")
  expect tab.count(css(".room")) == 3 and tab.is_disabled("Undo")
}

test "of two tabs on one house, neither undoes the other's change, or brings it back once deleted" {
  first = open_workshop()
  add_room(first, "0,1")
  wait_for_save()
  second = open_tab(first.address())
  wait_for_shelf()
  add_room(second, "0,2")
  wait_for_save()
  expect first.count(css(".room")) == 4 and first.is_disabled("Undo")
  first.type("Room", "attic")
  first.click("Undo")
  expect first.count(css(".room")) == 4 and first.is_disabled("Undo")

  for button in ["My houses", "Delete", "Delete it"] { second.click(button) }
  wait_for_save()
  expect first.texts(css("h2")) == ["My houses"] and listed(first) == []
}

test "when a change can't be saved, the workshop says so and goes on" {
  tab = open_workshop()
  tab.set_storage_full(true)
  tab.type("Door to the garden", "4")
  expect answer(tab) == "Best possible: 0 notes"
    and tab.is_visible("This browser isn't saving your houses.")
  tab.set_storage_full(false)
  add_room(tab, "0,1")
  wait_for_save()
  expect not tab.is_visible("This browser isn't saving your houses.")
}
