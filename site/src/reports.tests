// Playing a built house that came in a link.
import test_tabs { BrowserTab, css, open_tab, wait }
import ./changes { copy_of }
import ./player {
  QuietSpeaker, all_saved, heard, link_to, notice, open_link, tally, tip, visit_link, walk,
  whereabouts,
}
import ./sample {
  largest_design, odd_name, odd_tip, sleepers_code, sleepers_design, solutions, tipped_code,
}
import ./synth { Speaker }
import ./twelve { levels }
import ./waits { wait_for_search }

with test_tabs, Speaker = QuietSpeaker {}

test "a link opens its house once the best possible is known, and keys do nothing until then" {
  tab = open_tab("/?plan={sleepers_code}")
  expect tab.is_visible("Working out this house's best possible…")
  tab.press("q")
  wait_for_search()
  expect tab.texts(css("h2")) == [odd_name] and tab.is_visible("(best possible 1)")
  expect tab.texts(css(".door text")) == ["3", "4", "1"]
    and tab.count(css("nav [aria-current]")) == 0
  expect tab.count(css(".best")) == 0 and all_saved(tab) == [] and heard() == []
}

test "a link's house shows its tip as plain text, or else the usual one" {
  (code, expected) = each((tipped_code, odd_tip), (sleepers_code, "Get the piano to the garden."))
  tab = open_link("/?plan={code}")
  expect tip(tab) == expected and tab.count(css(".tip *")) == 0
}

test "a house that's chosen meanwhile isn't replaced by the link's" {
  tab = open_tab("/?plan={sleepers_code}")
  tab.click("House 1, The Gatehouse")
  wait_for_search()
  expect tab.texts(css("h2")) == ["The Gatehouse"] and tab.address() == "/?house=1"
}

test "a friend's own route and score are kept" {
  tab = open_link(link_to(sleepers_design(1)))
  walk(tab, "E♭4 right")
  tab.reload()
  wait_for_search()
  expect whereabouts(tab) == "1,0"
  walk(tab, "right right")
  expect tab.texts(css(".verdict .earned")) == ["★★★"] and not tab.is_visible("Next house")
  expect tab.texts(css(".best")) == ["your best 1"]
}

test "an exact copy shares no score or route with its house, and adds nothing to the stars" {
  tab = open_link(link_to(copy_of(levels[0].name, levels[0].house)))
  walk(tab, solutions[0])
  expect tab.count(css("nav .earned:not(:empty)")) == 0
  tab.visit("/")
  expect tab.is_visible("House 1 of 12")
    and tally(tab) == "0 notes"
    and tab.count(css(".best")) == 0
}

fn shows_first_screen(tab: BrowserTab) -> Bool {
  tab.texts(css("h2")) == ["The Long Gallery"] and whereabouts(tab) == "0,0"
}

// Its usual first screen is the second house.
fn played_tab() -> BrowserTab {
  tab = open_tab("/")
  walk(tab, solutions[0])
  tab
}

test "a link that's cut short within the house says so, and changes nothing" {
  set_time_limit(120s)
  tab = played_tab()
  saved = all_saved(tab)
  for size in 0..sleepers_code.size {
    tab.visit("/?plan={sleepers_code[..size]}")
    wait(100ms)
    expect notice(tab) == "That link's house can't be read. It may have been cut short."
    expect shows_first_screen(tab) and all_saved(tab) == saved
  }
}

// The route is a way out of the house that opens in its place.
test "a link with no way out, a broken limit or a missing number says so, and its route is dropped" {
  (link, sentence) = each(
    (link_to(sleepers_design(6)), "That link's house has no way out."),
    (
      "/?plan={sleepers_code.replace("000100030000", "0001000d0000")}",
      "That link's house can't be read. It may have been cut short.",
    ),
    ("/?house=13", "There's no such house. They're numbered from 1 to 12."),
    ("/?house=0", "There's no such house. They're numbered from 1 to 12."),
  )

  tab = played_tab()
  visit_link(tab, "{link}{each("", "&route=vRRoRR")}")
  expect notice(tab) == sentence and shows_first_screen(tab)
}

test "a built house outranks a number, even when it can't be read, and the sentence then stays" {
  tab = open_link("/?plan={sleepers_code}&house=3")
  expect tab.texts(css("h2")) == [odd_name] and notice(tab) == ""

  sentence = "That link's house can't be read. It may have been cut short."
  tab.visit("/?plan={sleepers_code[..sleepers_code.size - 1]}&house=3")
  expect tab.texts(css("h2")) == ["The Gatehouse"] and notice(tab) == sentence
  for button in ["Build", "Back to the game"] { tab.click(button) }
  expect notice(tab) == sentence and tab.address() == "/?house=1"
}

test "a route that names no house is taken for one through the first unfinished house" {
  tab = open_tab("/?route=RvR")
  expect tab.texts(css("h2")) == ["The Gatehouse"] and tab.is_visible(css(".garden.here"))
  expect tally(tab) == "1 note" and tab.count(css(".best")) == 0
  tab.click("Try it yourself")
  walk(tab, "right A4 right")
  tab.visit("/?route=RvR")
  expect shows_first_screen(tab) and tally(tab) == "0 notes"
  expect notice(tab) == "That link's route can't be followed. It may have been cut short."
}

test "a link that's cut short in its route still opens the house" {
  tab = open_link("/?plan={sleepers_code}&route=pRR")
  expect notice(tab) == "That link's route can't be followed. It may have been cut short."
  expect tab.texts(css("h2")) == [odd_name] and whereabouts(tab) == "0,0"
}

test "where stairs stand on stairs, no sign covers another" {
  set_time_limit(120s)
  tab = open_link(link_to(largest_design(1)))
  for (width, height) in [(1280, 800), (360, 740)] {
    tab.resize(width, height)
    signs = tab.bounding_boxes(css(".sign"))
    expect signs.size == 12 and signs.all(sign => signs.count(other => other.overlaps(sign)) == 1)
  }
}
