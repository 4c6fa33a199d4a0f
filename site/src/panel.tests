// What the garden offers next.
import test_tabs { open_tab }
import ./player { QuietSpeaker, tally, walk }
import ./sample { solutions }
import ./synth { Speaker }

with test_tabs, Speaker = QuietSpeaker {}

test "the whole game can be played at par" {
  set_time_limit(120s)
  tab = open_tab("/")
  for i, moves in solutions {
    if i > 0 { tab.click("Next house") }
    walk(tab, moves)
    expect tab.is_visible("Out in the garden, and not a note wasted.")
  }

  expect tally(tab) == "9 notes" and not tab.is_visible("Next house")
  expect tab.is_visible("The piano has left every house, with 36 of 36 stars.")
}

test "after the last house comes the first that was skipped" {
  tab = open_tab("/?house=12")
  walk(tab, solutions[11])
  tab.click("Next house")
  expect tab.is_visible("The Gatehouse")
}
