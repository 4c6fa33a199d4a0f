import test_tabs { css, open_tab, wait }
import ./player { QuietSpeaker, heard, notice, sent, tally, walk, whereabouts }
import ./sample { solutions }
import ./synth { Speaker }

with test_tabs, Speaker = QuietSpeaker {}

test "a copied link plays the same progression for a friend" {
  tab = open_tab("/?house=5")
  walk(tab, "right A3 right C5 down B4 right")
  tab.click("Stop")
  tab.click("Copy link")
  expect tab.is_visible("The link to this route has been copied.")
  expect sent(tab) == "/?house=5&route=RjRyDxR"

  friend = open_tab(sent(tab), browser: "friend")
  already_heard = heard().size
  friend.click("Play it back")
  wait(7s)
  expect heard()[already_heard..][..5]
    == ["C4 F4 A4", "A3 C4 F4", "A3 F4 C5", "E3 C4 G4", "E3 G4 B4"]
}

test "the link from every house shows a friend the same route" {
  set_time_limit(120s)
  index = each(0..solutions.size)
  tab = open_tab("/?house={index + 1}")
  walk(tab, solutions[index])
  tab.click("Copy link")
  friend = open_tab(sent(tab), browser: "friend")
  expect friend.is_visible("Try it yourself") and friend.is_visible(css(".garden.here"))
  expect friend.texts(css("#roll li")) == tab.texts(css("#roll li"))
}

// A link that was sent has to go on working, so its letters are written out here.
test "a long link that rolls in all four directions is read as it always was" {
  tab = open_tab("/?house=12&route=RLooUyfoRtURLoDrRRoDR")
  expect whereabouts(tab) == "4,0" and tally(tab) == "9 notes"
}

const sent_links = [
  ("house=1&route=RvR", "The Gatehouse"),
  ("house=2&route=vRRoRR", "The Long Gallery"),
  ("house=3&route=RmtRR", "Nursery Cottage"),
  ("house=4&route=loRhRRR", "Two Sleepers"),
  ("house=5&route=RjRyDxR", "The Back Stairs"),
  ("house=6&route=UvDRUvDvR", "One Good Key"),
  ("house=7&route=mjUvLRDyRR", "Lost Property"),
  ("house=8&route=hlUqRRvRDxR", "Over the Top"),
  ("house=9&route=DyRfjqRUqR", "The Cellar Steps"),
  ("house=10&route=fmURDLfmURDRR", "Penrose Lodge"),
  ("house=11&route=LlRDqRLhLyqmDRRhR", "The Tall House"),
  ("house=12&route=RLooUyfoRtURLoDrRRoDR", "Cadence Manor"),
]

test "each of the twelve houses keeps its number, so a link to it goes on working" {
  (query, name) = sent_links[each(0..sent_links.size)]
  tab = open_tab("/?{query}")
  expect tab.is_visible(name) and tab.is_visible(css(".garden.here"))
}

test "a link can hold a route that wandered for hundreds of moves" {
  tab = open_tab("/?house=1&route={"RL".repeat(200)}R{"ay".repeat(50)}mrR")
  expect whereabouts(tab) == "2,0" and tally(tab) == "102 notes"
}

test "a friend's route earns no score, and the house can then be tried afresh" {
  tab = open_tab("/?house=1&route=RvR")
  tab.press("backspace")
  expect notice(tab) == ""
  walk(tab, "right")
  expect tally(tab) == "1 note" and tab.count(css(".best")) == 0
  tab.click("Try it yourself")
  tab.reload()
  expect whereabouts(tab) == "0,0"
  walk(tab, "right A4 right")
  expect tab.texts(css(".best")) == ["your best 1"]
}

test "a link whose route goes through a shut door opens the house at its start" {
  tab = open_tab("/?house=1&route=RR")
  expect whereabouts(tab) == "0,0" and tab.is_visible("Hint")
  expect notice(tab) == "That link's route can't be followed. It may have been cut short."
}
