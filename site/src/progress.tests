import test_tabs { BrowserTab, css, open_tab }
import ./player { QuietSpeaker, held, sent, tally, walk, whereabouts }
import ./synth { Speaker }

with test_tabs, Speaker = QuietSpeaker {}

fn earned(tab: BrowserTab) -> List<Text> { tab.texts(css("nav .earned:not(:empty)")) }

test "the best score is kept, and a worse one doesn't replace it" {
  tab = open_tab("/")
  expect tab.count(css(".best")) == 0
  walk(tab, "right C3 C4 F4 right")
  expect tab.texts(css(".best")) == ["your best 3"] and earned(tab) == ["★★"]
  tab.click("Start over")
  walk(tab, "right A4 right")
  tab.click("Start over")
  walk(tab, "right C3 C3 C4 F4 right")
  expect tab.texts(css(".verdict .earned")) == ["★"]
  expect tab.name_of(css(".verdict .stars")) == "1 of 3 stars"
  tab.reload()
  expect tab.texts(css(".best")) == ["your best 1"] and earned(tab) == ["★★★"]
}

test "two tabs keep each other's scores, and a new visit starts at the first unfinished house" {
  first = open_tab("/")
  second = open_tab("/?house=2")
  walk(first, "right A4")
  walk(second, "A4 right right D4 right right")
  walk(first, "right")
  expect earned(first) == ["★★★", "★★★"] and earned(second) == ["★★★", "★★★"]
  expect open_tab("/").is_visible("Nursery Cottage")
}

test "scores that can't be read don't stop the game" {
  tab = open_tab("/")
  tab.store(:local, "piano-scores", each("nonsense", `{"fewest_notes":{"The Gatehouse":-1}}`))
  tab.reload()
  walk(tab, "right A4 right")
  expect tab.texts(css(".best")) == ["your best 1"]
}

test "a route outlasts a reload and a look at another house, and can still be undone" {
  tab = open_tab("/?house=5")
  walk(tab, "right A3 right C5 down")
  if each(true, false) {
    tab.reload()
  } else {
    tab.click("House 6, One Good Key")
    tab.click("House 5, The Back Stairs")
  }

  expect whereabouts(tab) == "2,0" and held(tab) == "C4 E3 G4" and tally(tab) == "2 notes"
  tab.click("Undo")
  expect whereabouts(tab) == "2,1" and held(tab) == "F4 A3 C5"
}

test "a way out can still be played back and sent after going on to the next house" {
  tab = open_tab("/")
  walk(tab, "right A4 right")
  tab.click("Next house")
  tab.click("House 1, The Gatehouse")
  expect tab.is_visible("Play it back")
  tab.click("Copy link")
  expect sent(tab) == "/?house=1&route=RvR"
}

test "a kept route that can't be read, or goes through a shut door, starts the house afresh" {
  tab = open_tab("/")
  tab.store(:local, "piano-routes", each("nonsense", `{"letters":{"The Gatehouse":"RR"}}`))
  tab.reload()
  expect whereabouts(tab) == "0,0"
  walk(tab, "right")
  tab.reload()
  expect whereabouts(tab) == "1,0"
}

test "a route that was kept by an earlier visit is read as it always was" {
  tab = open_tab("/")
  tab.store(:local, "piano-routes", `{"letters":{"The Gatehouse":"Rv"}}`)
  tab.reload()
  expect whereabouts(tab) == "1,0" and held(tab) == "E4 G4 A4"
}

test "of two tabs in one house, each keeps to its own route, and the last to move is kept" {
  first = open_tab("/")
  second = open_tab("/")
  walk(first, "right")
  walk(second, "C3")
  walk(first, "A4")
  expect held(first) == "E4 G4 A4" and held(second) == "E4 G4 C3"
  expect held(open_tab("/")) == "E4 G4 A4"
}

test "an undo with nothing to undo doesn't erase another tab's route" {
  first = open_tab("/")
  second = open_tab("/")
  walk(first, "right A4")
  second.press("backspace")
  first.reload()
  expect tally(first) == "1 note"
}

// The room and the count of notes at which a fresh tab opens the first house.
fn saved_route() -> (Text?, Text) {
  tab = open_tab("/?house=1")
  route = (whereabouts(tab), tally(tab))
  tab.close()
  route
}

test "an old tab's starting over and undoing change only what it shows, until it makes a move" {
  first = open_tab("/?house=1")
  walk(first, "right")
  walk(open_tab("/?house=1"), "A4 right")
  for (button, place) in [("Start over", "0,0"), ("Undo", "1,0"), ("Undo", "0,0")] {
    first.click(button)
    expect whereabouts(first) == place and tally(first) == "0 notes"
    expect saved_route() == ("2,0", "1 note")
  }

  // A move that's refused is no move.
  walk(first, "left")
  expect saved_route() == ("2,0", "1 note")
  walk(first, "right")
  expect saved_route() == ("1,0", "0 notes") and first.texts(css(".best")) == ["your best 1"]
  first.click("Undo")
  expect saved_route() == ("0,0", "0 notes")
}

test "undoing a start over doesn't replace a route that another tab has saved since" {
  first = open_tab("/?house=1")
  walk(first, "right")
  first.click("Start over")
  walk(open_tab("/?house=1"), "right A4 right")
  first.click("Undo")
  expect whereabouts(first) == "1,0" and tally(first) == "0 notes"
  first.reload()
  expect whereabouts(first) == "2,0" and tally(first) == "1 note"
}

test "a tab that was frozen, and never heard of the other's route, doesn't replace it" {
  tab = open_tab("/?house=1")
  walk(tab, "right")
  if each(true, false) { tab.click("Start over") }
  tab.store(:local, "piano-routes", `{"letters":{"The Gatehouse":"RvR"}}`, is_heard: false)
  tab.press(each("backspace", "shift+backspace"))
  expect saved_route() == ("2,0", "1 note")
}

test "an old tab that starts over can still undo that after the workshop, and saves nothing" {
  first = open_tab("/?house=1")
  walk(first, "right")
  walk(open_tab("/?house=1"), "C3 D3")
  for button in ["Start over", "Build", "House 1, The Gatehouse", "Undo"] { first.click(button) }
  expect whereabouts(first) == "1,0" and held(first) == "C4 E4 G4"
  expect saved_route() == ("1,0", "2 notes")

  // Once it has opened the newer route, it's no longer old.
  for button in ["Build", "House 1, The Gatehouse", "Undo"] { first.click(button) }
  expect held(first) == "E4 G4 C3" and saved_route() == ("1,0", "1 note")
}

test "a tab stays old even if the other goes on to make the very same route" {
  first = open_tab("/?house=1")
  walk(first, "right A4")
  first.hide()
  second = open_tab("/?house=1")
  second.click("Start over")
  walk(second, "right A4")
  first.show()
  first.click(each("Start over", "Undo"))
  expect saved_route() == ("1,0", "1 note")
}

test "a tab isn't made old by play in another house, or by a save of its own that failed" {
  tab = open_tab("/?house=1")
  walk(tab, "right")
  walk(open_tab("/?house=2"), "A4")
  tab.set_storage_full(true)
  walk(tab, "C3 D3")
  tab.set_storage_full(false)
  tab.click("Undo")
  expect saved_route() == ("1,0", "1 note")
}

test "when a route can't be saved, the page says so and the game goes on" {
  tab = open_tab("/")
  tab.set_storage_full(true)
  walk(tab, "right A4")
  expect tab.is_visible("This browser isn't saving your route.") and tally(tab) == "1 note"
  tab.click("Start over")
  expect tally(tab) == "0 notes"
  tab.set_storage_full(false)
  walk(tab, "right")
  expect not tab.is_visible("This browser isn't saving your route.")
}
