import test_tabs { BrowserTab, css, open_tab, wait }
import ./player {
  QuietSpeaker, all_saved, held, link_to, notice, open_link, tally, walk, whereabouts,
}
import ./sample { largest_design, sleepers_design }
import ./synth { Speaker }
import ./waits { wait_for_search }

with test_tabs, Speaker = QuietSpeaker {}

test "a hint points at the next move without making it, and goes when a move is made" {
  tab = open_tab("/?house=5")
  walk(tab, "right")
  tab.click("Hint")
  expect notice(tab) == "Play A3. You can still get out in 3 notes in all."
  expect tab.name_of(css(".hinted")) == "A3" and tally(tab) == "0 notes"
  walk(tab, "A3")
  expect tab.count(css(".hinted")) == 0
  tab.press("?")
  expect tab.name_of(css(".hinted")) == "Roll right"
}

test "a hint is still there after a look at the rules" {
  tab = open_tab("/")
  for button in ["Hint", "Rules", "Back to the house"] { tab.click(button) }
  expect notice(tab) == "Roll right. You can still get out in 1 note in all."
  expect tab.name_of(css(".hinted")) == "Roll right"
}

test "following the hints gets out at par, and costs no stars" {
  set_time_limit(120s)
  tab = open_tab("/?house={each(1, 4, 7, 10)}")
  for _ in 0..20 {
    if tab.is_visible("Next house") { break }
    tab.click("Hint")
    tab.click(css(".hinted"))
  }

  expect tab.is_visible("Out in the garden, and not a note wasted.")
  expect tab.texts(css("nav [aria-current] .earned")) == ["★★★"]
}

test "a hint says when par is out of reach" {
  tab = open_tab("/?house=5")
  walk(tab, "right A3 right C5 down A3 C4")
  tab.click("Hint")

  // No one key makes a 4 with A3 or C4. Two do: C5 upstairs comes down as G4, and then B4.
  expect notice(tab)
    == "Roll upstairs. That gets you out in 6 notes in all, but for 3 you'd have to undo."
}

test "a hint says when there's no way out" {
  // With only F3 and C4 left in the chord, nothing but a 7 can ever be made again.
  tab = open_tab("/?house=10")
  walk(tab, "F3 C4 F3")
  tab.click("Hint")
  expect notice(tab) == "There's no way out from here. Undo a few moves, or start over."
}

test "in the garden there's no hint, and a click on another floor says that the piano is out" {
  tab = open_tab("/?house=5")
  walk(tab, "right A3 right C5 down B4 right")
  tab.click("Stop")
  tab.press("?")
  expect tab.count(css(".hinted")) == 0 and notice(tab) == ""
  tab.click(css(".room.gallery"))
  wait(3s)
  expect notice(tab) == "The piano is already in the garden."
  expect tab.is_visible(css(".garden.here")) and held(tab) == "E3 G4 B4" and tally(tab) == "3 notes"
}

test "in a built house a hint takes a moment, and following the hints gets out at par" {
  set_time_limit(120s)
  tab = open_link(link_to(largest_design(1)))
  for _ in 0..20 {
    if tab.is_visible("Stop") { break }
    tab.click("Hint")
    expect notice(tab) == "Working out a hint…" and tab.count(css(".hinted")) == 0
    wait_for_search()
    tab.click(css(".hinted"))
  }

  expect tally(tab) == "3 notes" and tab.texts(css(".verdict .earned")) == ["★★★"]
}

test "a hint that's still being worked out is dropped when the player does something else" {
  tab = open_link(link_to(sleepers_design(1)))
  walk(tab, "right")
  tab.click("Hint")
  tab.click(each("Roll left", "Undo", "Start over", "House 1, The Gatehouse", css(".room.here")))
  wait_for_search()
  expect notice(tab) == "" and tab.count(css(".hinted")) == 0
}

test "a hint that's still being worked out arrives behind the rules" {
  tab = open_link(link_to(sleepers_design(1)))
  for button in ["Hint", "Rules"] { tab.click(button) }
  wait_for_search()
  tab.click("Back to the house")
  expect notice(tab).ends_with("You can still get out in 1 note in all.")
  expect tab.count(css(".hinted")) == 1
}

test "a hint can be for a house that takes no notes" {
  tab = open_link(link_to(sleepers_design(7)))
  tab.click("Hint")
  wait_for_search()
  expect notice(tab) == "Roll right. You can still get out in 0 notes in all."
  walk(tab, "C4")
  tab.click("Hint")
  wait_for_search()
  expect notice(tab)
    == "Roll right. That gets you out in 1 note in all, but for 0 you'd have to undo."
}

test "a held Backspace is one undo, in the garden and after starting over" {
  tab = open_tab("/?house=1")
  walk(tab, "right A4 right")
  hold(tab, "backspace", 30)
  expect whereabouts(tab) == "1,0" and held(tab) == "E4 G4 A4" and tally(tab) == "1 note"
  tab.press("backspace")
  expect whereabouts(tab) == "1,0" and held(tab) == "C4 E4 G4" and tally(tab) == "0 notes"

  walk(tab, "A4 right")
  tab.click("Start over")
  hold(tab, "backspace", 30)
  for _ in 0..2 {
    expect whereabouts(tab) == "2,0" and tally(tab) == "1 note"
    tab.reload()
  }
}

fn hold(tab: BrowserTab, key: Str, repeats: Int) {
  tab.key_down(key)
  for _ in 0..repeats { tab.key_repeat(key) }
  tab.key_up(key)
}

// The piano has open doors on both sides, unless its route has been started over.
fn open_midway(browser: Str, has_started_over: Bool) -> BrowserTab {
  tab = open_tab("/?house=2", browser: browser)
  walk(tab, "A4 right right left")
  if has_started_over { tab.click("Start over") }
  tab
}

fn outcome(tab: BrowserTab) -> (Text, List<Text?>) { (tab.screen(), all_saved(tab)) }

test "a held shortcut acts once, whatever Shift does meanwhile, but a held arrow goes on rolling" {
  command = commands[each(0..commands.size)]
  has_started_over = each(false, true)
  holder = open_midway("holder", has_started_over)
  presser = open_midway("presser", has_started_over)
  key = command.keys.strip_prefix("shift+") else command.keys
  if key != command.keys { holder.key_down("shift") }
  holder.key_down(key)
  presser.press(command.keys)
  for _ in 0..2 {
    holder.key_repeat(key)
    if command.id is :roll(_) { presser.press(key) }
  }

  expect outcome(holder) == outcome(presser)
  if key != command.keys { holder.key_up("shift") } else { holder.key_down("shift") }
  holder.key_repeat(key)
  expect outcome(holder) == outcome(presser)
}

test "Enter or Space that's held on the Undo button is one undo too" {
  tab = open_tab("/")
  walk(tab, "C3 D3 E3")
  tab.focus("Undo")
  hold(tab, each("enter", "space"), 5)
  expect tally(tab) == "2 notes"
}
