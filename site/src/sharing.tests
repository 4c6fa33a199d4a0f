// Copying a link, and what the friend who opens it gets.
import test_tabs { css, open_tab, wait }
import ./builder { finish_changed_copy, renamed_sleepers, score }
import ./player { QuietSpeaker, heard, listed, open_link, sent, tally, visit_link, walk }
import ./sample { odd_name, sleepers_code, solutions }
import ./synth { Speaker }
import ./waits { wait_for_search }

with test_tabs, Speaker = QuietSpeaker {}

test "a copied link plays the same progression for a friend" {
  tab = open_tab("/?house=5")
  walk(tab, "right A3 right C5 down B4 right")
  tab.click("Stop")
  tab.click("Copy link")
  expect tab.is_visible("The link to this route has been copied.")
  expect sent(tab) == "/?house=5&route=RjRyDxR"

  friend = open_tab(sent(tab), browser: "friend")
  already_heard = heard().size
  friend.click("Play it back")
  wait(7s)
  expect heard()[already_heard..][..5]
    == ["C4 F4 A4", "A3 C4 F4", "A3 F4 C5", "E3 C4 G4", "E3 G4 B4"]
}

test "the link from every house shows a friend the same route" {
  set_time_limit(120s)
  index = each(0..solutions.size)
  tab = open_tab("/?house={index + 1}")
  walk(tab, solutions[index])
  tab.click("Copy link")
  friend = open_tab(sent(tab), browser: "friend")
  expect friend.is_visible("Try it yourself") and friend.is_visible(css(".garden.here"))
  expect friend.texts(css("#roll li")) == tab.texts(css("#roll li"))
}

test "a link outlasts its house, and a friend gets that very name, and keeps it once" {
  tab = renamed_sleepers()
  tab.click("Copy link")
  link = sent(tab)
  expect link == "/?plan={sleepers_code}"
  for button in ["My houses", "Delete", "Delete it"] { tab.click(button) }

  friend = open_link(link, browser: "friend")
  expect friend.texts(css("h2")) == [odd_name] and friend.is_visible("(best possible 1)")
  expect score(friend) == [] and listed(friend) == []
  for _ in 0..2 {
    visit_link(friend, link)
    if friend.is_visible("Keep this house") { friend.click("Keep this house") }
    expect listed(friend) == [odd_name]
  }
}

test "a finished route's link carries its house, which a friend can then try" {
  tab = finish_changed_copy()
  tab.click("Copy link")
  friend = open_link(sent(tab), browser: "friend")
  tab.close()
  expect friend.texts(css(".sign")) == ["↑ +7", "↓ −7", "↑ +7", "↓ −7"]
  already_heard = heard().size
  friend.click("Play it back")
  wait(10s)

  // These are from the lowest note up.
  expect heard()[already_heard..][..5]
    == ["A3 C4 E4", "E4 G4 B4", "E4 G4 A4", "A3 C4 D4", "A3 D4 A4"]
  friend.click("Try it yourself")
  for _ in 0..2 {
    expect friend.is_visible("(best possible 2)") and tally(friend) == "0 notes"
    expect friend.count(css(".best")) == 0 and friend.is_visible("Hint")
    friend.reload()
    wait_for_search()
  }
}
