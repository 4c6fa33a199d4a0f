// Which house a score belongs to, and that the best one is kept.
import test_tabs { BrowserTab, css, open_tab, role }
import ./builder { add_room, answer, choose, renamed_sleepers, score }
import ./changes { copy_of }
import ./player { QuietSpeaker, link_to, open_link, tally, walk, whereabouts }
import ./sample { odd_name, sleepers_design, solutions }
import ./synth { Speaker }
import ./twelve { levels }
import ./waits { wait_for_search }

with test_tabs, Speaker = QuietSpeaker {}

fn earned(tab: BrowserTab) -> List<Text> { tab.texts(css("nav .earned:not(:empty)")) }

test "the best score is kept, and a worse one doesn't replace it" {
  tab = open_tab("/")
  expect tab.count(css(".best")) == 0
  walk(tab, "right C3 C4 F4 right")
  expect tab.texts(css(".best")) == ["your best 3"] and earned(tab) == ["★★"]
  tab.click("Start over")
  walk(tab, "right A4 right")
  tab.click("Start over")
  walk(tab, "right C3 C3 C4 F4 right")
  expect tab.texts(css(".verdict .earned")) == ["★"]
  expect tab.name_of(css(".verdict .stars")) == "1 of 3 stars"
  tab.reload()
  expect tab.texts(css(".best")) == ["your best 1"] and earned(tab) == ["★★★"]
}

test "two tabs keep each other's scores, and a new visit starts at the first unfinished house" {
  first = open_tab("/")
  second = open_tab("/?house=2")
  walk(first, "right A4")
  walk(second, "A4 right right D4 right right")
  walk(first, "right")
  expect earned(first) == ["★★★", "★★★"] and earned(second) == ["★★★", "★★★"]
  expect open_tab("/").is_visible("Nursery Cottage")
}

test "scores that can't be read don't stop the game" {
  tab = open_tab("/")
  tab.store(:local, "piano-scores", each("nonsense", `{"fewest_notes":{"The Gatehouse":-1}}`))
  tab.reload()
  walk(tab, "right A4 right")
  expect tab.texts(css(".best")) == ["your best 1"]
}

test "a friend's own route and score are kept" {
  tab = open_link(link_to(sleepers_design(1)))
  walk(tab, "E♭4 right")
  tab.reload()
  wait_for_search()
  expect whereabouts(tab) == "1,0"
  walk(tab, "right right")
  expect tab.texts(css(".verdict .earned")) == ["★★★"] and not tab.is_visible("Next house")
  expect tab.texts(css(".best")) == ["your best 1"]
}

test "an exact copy shares no score or route with its house, and adds nothing to the stars" {
  tab = open_link(link_to(copy_of(levels[0].name, levels[0].house)))
  walk(tab, solutions[0])
  expect tab.count(css("nav .earned:not(:empty)")) == 0
  tab.visit("/")
  expect tab.is_visible("House 1 of 12")
    and tally(tab) == "0 notes"
    and tab.count(css(".best")) == 0
}

test "a score and a route outlast a new name, go with a new door, and come back with the old one" {
  tab = renamed_sleepers()
  expect score(tab) == ["★★★", "your best 1"]
  tab.type("Door to the garden", "7")
  expect score(tab) == []
  if each(true, false) {
    tab.click("Undo")
  } else {
    tab.click("Play")
    expect whereabouts(tab) == "0,0" and tally(tab) == "0 notes" and score(tab) == []
    for button in ["Build", "Change"] { tab.click(button) }
    choose(tab, "2,0")
    tab.type("Door to the garden", "1")
  }

  expect score(tab) == ["★★★", "your best 1"]
  tab.click("Play")
  expect tab.texts(css("h2")) == [odd_name] and whereabouts(tab) == "3,0" and tally(tab) == "1 note"
}

test "a new kind of room, start, chord or set of keys has no score either" {
  tab = renamed_sleepers()
  match each("kind", "start", "chord", "keys") {
    "kind" => tab.type("Room", "bedroom")
    "start" => {
      add_room(tab, "0,1")
      tab.type("Stairs down", "1")
      tab.click("Start here")
    }
    "chord" => tab.type("First note", "C3")
    else => tab.click(role(:checkbox, "C3"))
  }

  expect answer(tab) == "Best possible: 1 note" and score(tab) == []
}
