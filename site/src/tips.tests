// Writing a house's tip in the workshop, and where it goes from there.
import test_tabs { BrowserTab, css, open_tab, wait }
import ./builder {
  add_room, answer, change_house, click_in_card, copy_this_house, open_workshop, play_house, score,
  sentence,
}
import ./player {
  QuietSpeaker, all_saved, heard, listed, open_link, sent, tally, tip, visit_link, walk,
  whereabouts,
}
import ./sample { odd_tip }
import ./synth { Speaker }
import ./twelve { levels }
import ./waits { wait_for_save, wait_for_search, wait_for_shelf }

with test_tabs, Speaker = QuietSpeaker {}

const usual = "Get the piano to the garden."
const clue = "Four won't do. Try one more."
const three_stars: List<Text> = ["★★★", "your best 1"]

fn link_with_tip(tab: BrowserTab, text: Str) -> Text {
  tab.type("Tip", text)
  wait_for_search()
  tab.click("Copy link")
  sent(tab)
}

// A new house that has the clue, has been left in one note, and is in the workshop again.
fn finished_house() -> BrowserTab {
  tab = open_workshop()
  tab.type("Tip", clue)
  play_house(tab)
  walk(tab, "A4 right")
  change_house(tab)
  tab
}

test "a tip takes the place of the usual sentence, without the spaces round it" {
  tab = open_workshop()
  expect tab.value("Tip") == ""
  play_house(tab)
  expect tip(tab) == usual
  change_house(tab)
  tab.type("Tip", "  {clue}  ")
  expect answer(tab) == "Best possible: 1 note"
  tab.click("Play")
  for _ in 0..2 {
    expect tip(tab) == clue and not tab.is_visible(usual)
    tab.reload()
    wait_for_search()
  }
}

test "a word that's added to a tip is one change, and leaves the score and the route" {
  tab = finished_house()
  wait_for_save()
  saved = all_saved(tab)
  tab.focus("Tip")
  tab.press("end")
  for key in ["space", "P", "l", "e", "a", "s", "e", "."] {
    tab.press(key)
    expect tab.is_enabled("Play")
  }

  expect tab.value("Tip") == "{clue} Please." and score(tab) == three_stars
  tab.click("Undo")
  expect tab.value("Tip") == clue and tab.is_disabled("Undo") and all_saved(tab) == saved
  tab.click("Play")
  expect whereabouts(tab) == "1,0" and tally(tab) == "1 note"
}

test "a friend sees those very characters, keeps them, and finds them behind a finished route" {
  tab = finished_house()
  friend = open_link(link_with_tip(tab, odd_tip), browser: "friend")
  expect tip(friend) == odd_tip and friend.count(css(".tip *")) == 0
  friend.click("Keep this house")
  change_house(friend)
  expect friend.value("Tip") == odd_tip

  tab.click("Play")
  tab.click("Copy link")
  other = open_link(sent(tab), browser: "other")
  other.click("Try it yourself")
  expect tip(other) == odd_tip and other.count(css(".tip *")) == 0
}

test "a house that differs only in its tip is kept beside the other, with its score and route" {
  tab = finished_house()
  first_link = link_with_tip(tab, odd_tip)
  friend = open_link(first_link, browser: "friend")
  friend.click("Keep this house")
  walk(friend, "A4 right")
  wait_for_save()

  second_link = link_with_tip(tab, "Happy birthday!")
  friend.visit(second_link)
  expect score(friend) == ["your best 1"] and whereabouts(friend) == "1,0"
  friend.click("Keep this house")
  for link in [first_link, second_link] {
    wait_for_save()
    visit_link(friend, link)
    expect not friend.is_visible("Keep this house") and listed(friend) == ["My house", "My house"]
  }

  expect score(friend) == three_stars + three_stars
  for i, expected in ["Happy birthday!", odd_tip] {
    click_in_card(friend, i + 1, "Change")
    expect friend.value("Tip") == expected
    friend.click("My houses")
  }
}

test "a tip that's too long is refused, typing one makes no move, and it can be rubbed out" {
  tab = open_workshop()
  tab.type("Tip", "x".repeat(120))
  expect tab.count(css(".refused")) == 0
  tab.press("x")
  expect sentence(tab) == "A tip is one line of up to 120 characters."
  wait_for_save()
  tab.reload()
  wait_for_shelf()
  expect tab.value("Tip") == "x".repeat(120)

  add_room(tab, "0,1")
  before = (heard(), all_saved(tab))
  tab.type("Tip", "qwerty")
  for key in ["backspace", "left", "right", "up", "down"] { tab.press(key) }
  wait(5s)
  expect tab.value("Tip") == "qwert" and tab.count(css(".room")) == 3
  expect (heard(), all_saved(tab)) == before and whereabouts(tab) == "0,1"
  for _ in 0..5 { tab.press("backspace") }
  play_house(tab)
  expect tip(tab) == usual and tally(tab) == "0 notes"
}

test "a copy of one of the twelve has no tip, and a copy of that copy has a tip of its own" {
  tab = open_tab("/?house=7")
  copy_this_house(tab)
  expect tab.value("Tip") == ""
  tab.type("Tip", "Look upstairs.")
  play_house(tab)
  copy_this_house(tab)
  expect tab.value("Tip") == "Look upstairs."
  tab.type("Tip", "Look again.")
  for i, expected in ["Look again.", "Look upstairs."] {
    tab.click("Build")
    click_in_card(tab, i + 1, "Play")
    expect tip(tab) == expected and tab.is_visible("(best possible 4)")
  }

  tab.click("House 7, {levels[6].name}")
  expect tip(tab) == levels[6].tip
}
