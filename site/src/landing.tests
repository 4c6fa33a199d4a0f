// What each kind of link opens, and what the page says about one that it can't follow.
import test_tabs { BrowserTab, css, open_tab, wait }
import ./player {
  QuietSpeaker, all_saved, heard, link_to, notice, open_link, tally, tip, visit_link, walk,
  whereabouts,
}
import ./sample { odd_name, odd_tip, sleepers_code, sleepers_design, solutions, tipped_code }
import ./synth { Speaker }
import ./waits { wait_for_search }

with test_tabs, Speaker = QuietSpeaker {}

test "a link opens its house once the best possible is known, and keys do nothing until then" {
  tab = open_tab("/?plan={sleepers_code}")
  expect tab.is_visible("Working out this house's best possible…")
  tab.press("q")
  wait_for_search()
  expect tab.texts(css("h2")) == [odd_name] and tab.is_visible("(best possible 1)")
  expect tab.texts(css(".door text")) == ["3", "4", "1"]
    and tab.count(css("nav [aria-current]")) == 0
  expect tab.count(css(".best")) == 0 and all_saved(tab) == [] and heard() == []
}

test "a link's house shows its tip as plain text, or else the usual one" {
  (code, expected) = each((tipped_code, odd_tip), (sleepers_code, "Get the piano to the garden."))
  tab = open_link("/?plan={code}")
  expect tip(tab) == expected and tab.count(css(".tip *")) == 0
}

test "a house that's chosen meanwhile isn't replaced by the link's" {
  tab = open_tab("/?plan={sleepers_code}")
  tab.click("House 1, The Gatehouse")
  wait_for_search()
  expect tab.texts(css("h2")) == ["The Gatehouse"] and tab.address() == "/?house=1"
}

fn shows_first_screen(tab: BrowserTab) -> Bool {
  tab.texts(css("h2")) == ["The Long Gallery"] and whereabouts(tab) == "0,0"
}

// Its usual first screen is the second house.
fn played_tab() -> BrowserTab {
  tab = open_tab("/")
  walk(tab, solutions[0])
  tab
}

test "a link that's cut short within the house says so, and changes nothing" {
  set_time_limit(120s)
  tab = played_tab()
  saved = all_saved(tab)
  for size in 0..sleepers_code.size {
    tab.visit("/?plan={sleepers_code[..size]}")
    wait(100ms)
    expect notice(tab) == "That link's house can't be read. It may have been cut short."
    expect shows_first_screen(tab) and all_saved(tab) == saved
  }
}

// The route is a way out of the house that opens in its place.
test "a link with no way out, a broken limit or a missing number says so, and its route is dropped" {
  (link, sentence) = each(
    (link_to(sleepers_design(6)), "That link's house has no way out."),
    (
      "/?plan={sleepers_code.replace("000100030000", "0001000d0000")}",
      "That link's house can't be read. It may have been cut short.",
    ),
    ("/?house=13", "There's no such house. They're numbered from 1 to 12."),
    ("/?house=0", "There's no such house. They're numbered from 1 to 12."),
  )

  tab = played_tab()
  visit_link(tab, "{link}{each("", "&route=vRRoRR")}")
  expect notice(tab) == sentence and shows_first_screen(tab)
}

test "a built house outranks a number, even when it can't be read, and the sentence then stays" {
  tab = open_link("/?plan={sleepers_code}&house=3")
  expect tab.texts(css("h2")) == [odd_name] and notice(tab) == ""

  sentence = "That link's house can't be read. It may have been cut short."
  tab.visit("/?plan={sleepers_code[..sleepers_code.size - 1]}&house=3")
  expect tab.texts(css("h2")) == ["The Gatehouse"] and notice(tab) == sentence
  for button in ["Build", "Back to the game"] { tab.click(button) }
  expect notice(tab) == sentence and tab.address() == "/?house=1"
}

test "a route that names no house is taken for one through the first unfinished house" {
  tab = open_tab("/?route=RvR")
  expect tab.texts(css("h2")) == ["The Gatehouse"] and tab.is_visible(css(".garden.here"))
  expect tally(tab) == "1 note" and tab.count(css(".best")) == 0
  tab.click("Try it yourself")
  walk(tab, "right A4 right")
  tab.visit("/?route=RvR")
  expect shows_first_screen(tab) and tally(tab) == "0 notes"
  expect notice(tab) == "That link's route can't be followed. It may have been cut short."
}

test "a link that's cut short in its route still opens the house" {
  tab = open_link("/?plan={sleepers_code}&route=pRR")
  expect notice(tab) == "That link's route can't be followed. It may have been cut short."
  expect tab.texts(css("h2")) == [odd_name] and whereabouts(tab) == "0,0"
}

test "an address that names no house opens the first" {
  tab = open_tab("/?house={each("0", "13", "x", "-9223372036854775808")}")
  expect tab.is_visible("The Gatehouse")
}

// A link that was sent has to go on working, so its letters are written out here.
test "a long link that rolls in all four directions is read as it always was" {
  tab = open_tab("/?house=12&route=RLooUyfoRtURLoDrRRoDR")
  expect whereabouts(tab) == "4,0" and tally(tab) == "9 notes"
}

const sent_links = [
  ("house=1&route=RvR", "The Gatehouse"),
  ("house=2&route=vRRoRR", "The Long Gallery"),
  ("house=3&route=RmtRR", "Nursery Cottage"),
  ("house=4&route=loRhRRR", "Two Sleepers"),
  ("house=5&route=RjRyDxR", "The Back Stairs"),
  ("house=6&route=UvDRUvDvR", "One Good Key"),
  ("house=7&route=mjUvLRDyRR", "Lost Property"),
  ("house=8&route=hlUqRRvRDxR", "Over the Top"),
  ("house=9&route=DyRfjqRUqR", "The Cellar Steps"),
  ("house=10&route=fmURDLfmURDRR", "Penrose Lodge"),
  ("house=11&route=LlRDqRLhLyqmDRRhR", "The Tall House"),
  ("house=12&route=RLooUyfoRtURLoDrRRoDR", "Cadence Manor"),
]

test "each of the twelve houses keeps its number, so a link to it goes on working" {
  (query, name) = sent_links[each(0..sent_links.size)]
  tab = open_tab("/?{query}")
  expect tab.is_visible(name) and tab.is_visible(css(".garden.here"))
}

test "a link can hold a route that wandered for hundreds of moves" {
  tab = open_tab("/?house=1&route={"RL".repeat(200)}R{"ay".repeat(50)}mrR")
  expect whereabouts(tab) == "2,0" and tally(tab) == "102 notes"
}

test "a friend's route earns no score, and the house can then be tried afresh" {
  tab = open_tab("/?house=1&route=RvR")
  tab.press("backspace")
  expect notice(tab) == ""
  walk(tab, "right")
  expect tally(tab) == "1 note" and tab.count(css(".best")) == 0
  tab.click("Try it yourself")
  tab.reload()
  expect whereabouts(tab) == "0,0"
  walk(tab, "right A4 right")
  expect tab.texts(css(".best")) == ["your best 1"]
}

test "a link whose route goes through a shut door opens the house at its start" {
  tab = open_tab("/?house=1&route=RR")
  expect whereabouts(tab) == "0,0" and tab.is_visible("Hint")
  expect notice(tab) == "That link's route can't be followed. It may have been cut short."
}
