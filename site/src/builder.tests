// What the page tests do in the workshop, and read back from it.
import test_tabs { BrowserTab, css, open_tab }
import ./player { walk }
import ./sample { odd_name }
import ./waits { wait_for_search }

// Opens the workshop on a new house.
pub fn open_workshop() -> BrowserTab {
  tab = open_tab("/")
  tab.click("Build")
  tab.click("New house")
  tab
}

pub fn copy_this_house(tab: BrowserTab) {
  tab.click("Build")
  tab.click(css("button.copy"))
}

pub fn play_house(tab: BrowserTab) {
  wait_for_search()
  tab.click("Play")
}

pub fn change_house(tab: BrowserTab) {
  tab.click("Build")
  tab.click("Change")
}

// The cards in "My houses" count from 1, and the newest is first.
pub fn click_in_card(tab: BrowserTab, number: Int, button: Str) {
  tab.click(css("li:nth-child({number}) button", text: button))
}

pub fn choose(tab: BrowserTab, place: Str) { tab.click(css(".room[data-place='{place}']")) }

// The new room is then the chosen one.
pub fn add_room(tab: BrowserTab, place: Str) { tab.click(css(".plot[data-place='{place}']")) }

// A parlor, a nursery and a snug in a row, with doors 3, 4 and 6. The snug is left chosen.
pub fn build_sleepers(tab: BrowserTab) {
  for (place, kind, door) in [("1,0", "nursery", "3"), ("2,0", "snug", "4")] {
    add_room(tab, place)
    tab.type("Room", kind)
    tab.type("Door on the left", door)
  }

  tab.type("Door to the garden", "6")
}

// What the workshop says about the way out, once it has had time to work it out.
pub fn answer(tab: BrowserTab) -> Text {
  wait_for_search()
  tab.texts(css(".standing .answer")).join("")
}

pub fn score(tab: BrowserTab) -> List<Text> {
  wait_for_search()
  tab.texts(css(".score .earned:not(:empty), .best"))
}

pub fn sentence(tab: BrowserTab) -> Text { tab.texts(css(".sentence")).join("") }

// Which of these kinds of room are marked as out of reach.
pub fn marked(tab: BrowserTab) -> Text {
  kinds =
    "parlor hall library kitchen gallery conservatory attic cellar nursery bedroom snug garden"
  kinds.words()
    .list()
    .filter(kind => tab.count(css(".unreached[aria-label='The {kind} can never be reached']")) > 0)
    .join(" ")
}

pub fn offers_nothing(tab: BrowserTab) -> Bool {
  tab.is_disabled("Play") and tab.is_disabled("Copy link") and tab.count(css(".standing b")) == 0
}

// The house has been left in one note, and is then renamed.
pub fn renamed_sleepers() -> BrowserTab {
  tab = open_workshop()
  build_sleepers(tab)
  tab.type("Door to the garden", "1")
  play_house(tab)
  walk(tab, "E♭4 right right right")
  tab.click("My houses")
  tab.click("Change")
  tab.type("Name", odd_name)
  choose(tab, "2,0")
  tab
}

// Finishes house 6, copies it, and finishes the copy with stairs of 7.
pub fn finish_changed_copy() -> BrowserTab {
  tab = open_tab("/?house=6")
  walk(tab, "up A4 down right up A4 down A4 right")
  copy_this_house(tab)
  expect answer(tab) == "Best possible: 3 notes" and tab.count(css(".best")) == 0
  tab.type("Stairs up", "3")
  expect answer(tab) == "There's no way out." and marked(tab) == "hall library garden"
  tab.type("Stairs up", "9")
  expect answer(tab) == "There's no way out." and marked(tab) == "hall library attic garden"
  tab.type("Stairs up", "7")
  expect answer(tab) == "Best possible: 2 notes"
  tab.click("Play")
  walk(tab, "up A4 down right A4 right")
  tab
}
