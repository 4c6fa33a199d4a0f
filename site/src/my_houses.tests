import test_tabs { BrowserTab, becomes_true, css, in_row, open_tab }
import ./builder { answer, click_in_card, copy_this_house, open_workshop, play_house }
import ./changes { Change }
import ./player {
  QuietSpeaker, all_saved, heard, keep, link_to, listed, open_link, sent, tip, walk,
}
import ./sample { at, odd_name, odd_tip, sleepers_code, sleepers_design, with_changes }
import ./synth { Speaker }
import ./waits { wait_for_save, wait_for_search, wait_for_shelf }

with test_tabs, Speaker = QuietSpeaker {}

test "a friend's house joins the list only when it's kept, and only once" {
  first = open_link(link_to(sleepers_design(1)))
  second = open_link(link_to(sleepers_design(1)))
  walk(first, "E♭4 right right right")
  first.click("My houses")
  expect listed(first) == [] and first.has_text(css("main"), "There's nothing here yet.")

  second.click("Keep this house")
  wait_for_save()
  first.click("Back to the game")
  expect not first.is_visible("Keep this house") and not second.is_visible("Keep this house")
  expect listed(first) == [odd_name] and first.texts(css("li .earned")) == ["★★★"]
}

test "keeping a house doesn't replace another that has its name, or its rooms" {
  tab = open_tab("/")
  for design in [
    sleepers_design(1),
    sleepers_design(7),
    with_changes(sleepers_design(1), [:name("Twin")]),
  ] {
    keep(tab, design)
  }

  expect listed(tab) == ["Twin", odd_name, odd_name]
  expect tab.texts(css(".answer b")) == ["1 note", "0 notes", "1 note"]
}

test "a copy has a built house's tip, but not that of one of the twelve" {
  (tab, expected) = if each(true, false) {
    (open_link(link_to(with_changes(sleepers_design(1), [:tip(odd_tip)]))), odd_tip)
  } else {
    (open_tab("/?house=1"), "Get the piano to the garden.")
  }

  copy_this_house(tab)
  play_house(tab)
  expect tip(tab) == expected
}

fn in_workshop(tab: BrowserTab) -> (Text, Text, Text, Text) {
  (tab.value("Name"), tab.value("Tip"), tab.value("Door to the garden"), answer(tab))
}

test "a listed house is copied as it's listed, and the game's as it was last played" {
  tab = open_workshop()
  play_house(tab)
  tab.click("Build")
  expect tab.texts(css("button.copy")) == ["Copy “My house”"]
  tab.click("Change")
  tab.type("Tip", "Look upstairs.")
  tab.type("Door to the garden", "7")
  tab.click("My houses")
  for _ in 0..2 {
    expect tab.texts(css("button.copy")) == ["Copy “My house” as last played"]
    wait_for_save()
    tab.reload()
    wait_for_search()
  }

  as_listed = ("My house", "Look upstairs.", "7", "Best possible: 0 notes")
  tab.click("Make a copy")
  expect in_workshop(tab) == as_listed
  copy_this_house(tab)
  expect in_workshop(tab) == ("My house", "", "5", "Best possible: 1 note")
  expect listed(tab).size == 3
  click_in_card(tab, 3, "Change")
  expect in_workshop(tab) == as_listed
}

test "a house can be copied with no way out, even before that's known, and the copy is its own" {
  tab = open_workshop()
  tab.type("Door to the garden", "none")
  expect answer(tab) == "There's no way out."
  tab.click("My houses")
  if each(true, false) {
    tab.reload()
    expect becomes_true(1s, () => tab.is_visible("Working out the best possible…"))
  }

  tab.click("Make a copy")
  expect answer(tab) == "There's no way out."
  tab.type("Door to the garden", "2")
  expect answer(tab) == "Best possible: 1 note"
  expect listed(tab).size == 2
    and tab.texts(css("li .answer")) == ["Best possible: 1 note", "There's no way out."]
}

fn listed_links(tab: BrowserTab) -> List<Text> {
  var links = List<Text>()
  for i in 0..listed(tab).size {
    click_in_card(tab, i + 1, "Copy link")
    links.push(sent(tab))
  }

  links
}

test "whatever the list holds, a copy is just the house that its button says, and changes no other" {
  set_time_limit(120s)
  played = with_changes(sleepers_design(1), [:tip(odd_tip)])
  changes: List<Change> = [:name("Twin"), :tip(""), :door(at(2, 0), 7), :kind(at(0, 0), :attic)]
  near_twin = with_changes(played, [changes[each(0..changes.size)]])
  is_listed = each(true, false)

  tab = open_tab("/")
  keep(tab, near_twin)
  keep(tab, played)
  walk(tab, "E♭4 right right right")
  tab.click("My houses")
  if not is_listed {
    click_in_card(tab, 1, "Delete")
    tab.click("Delete it")
  }

  (links, saved) = (listed_links(tab), all_saved(tab))
  tab.click(if is_listed { "Copy “{odd_name}”" } else { "Copy “{odd_name}” as last played" })
  expect listed_links(tab) == [link_to(played)] + links
  click_in_card(tab, links.size + 1, "Make a copy")
  expect listed_links(tab) == [link_to(near_twin), link_to(played)] + links
  expect all_saved(tab) == saved
}

test "a friend's house that was never kept is copied as last played, and one of the twelve plainly" {
  tab = open_link(link_to(sleepers_design(1)))
  expect listed(tab) == [] and tab.is_visible("Copy “{odd_name}” as last played")
  tab.click("House 1, The Gatehouse")
  expect listed(tab) == [] and tab.texts(css("button.copy")) == ["Copy “The Gatehouse”"]
}

test "a listed house is played or sent once its best possible is known, even after a reload" {
  tab = open_tab("/")
  keep(tab, sleepers_design(1))
  tab.click("House 2, The Long Gallery")
  tab.click("Build")
  tab.reload()
  expect becomes_true(1s, () => tab.is_visible("Working out the best possible…"))
  expect tab.is_disabled("Play") and tab.is_disabled("Copy link")
  wait_for_search()
  tab.click("Copy link")
  expect sent(tab) == "/?plan={sleepers_code}"
    and tab.is_visible("The link to this house has been copied.")
  tab.click("Play")
  expect tab.texts(css("h2")) == [odd_name] and heard().last() == "C4 E4 G4"
  expect not tab.is_visible("Keep this house")
}

test "deleting a house asks first, and leaves the others and its link" {
  tab = open_tab("/")
  keep(tab, sleepers_design(1))
  keep(tab, with_changes(sleepers_design(1), [:name("Twin")]))
  walk(tab, "E♭4 right right right")
  tab.click("My houses")
  tab.click(in_row(odd_name, "Delete"))
  tab.click("Cancel")
  expect listed(tab) == ["Twin", odd_name]
  tab.click(in_row(odd_name, "Delete"))
  expect tab.texts(css("dialog h2")) == ["Delete “{odd_name}”?"]
  tab.click("Delete it")
  wait_for_save()
  tab.reload()
  expect listed(tab) == ["Twin"] and tab.texts(css(".best")) == ["your best 1"]
  expect open_link(link_to(sleepers_design(1))).texts(css("h2")) == [odd_name]
}

test "two houses that differ only in their tips show them, in the list and before deleting" {
  (first, second) = ("Happy birthday!", "<b>Get well</b> & 家")
  tab = open_tab("/")
  tab.click("Build")
  for text in [first, second] {
    tab.click("New house")
    tab.type("Name", "Gift")
    tab.type("Tip", text)
    wait_for_save()
    tab.click("My houses")
  }

  expect tab.texts(css("li .tip")) == [second, first] and tab.count(css(".tip *")) == 0
  tab.click(in_row(second, "Delete"))
  expect tab.texts(css("dialog .tip")) == [second] and not tab.has_text(css("dialog"), first)
  expect tab.count(css(".tip *")) == 0
  tab.click("Delete it")
  expect listed(tab) == ["Gift"] and tab.texts(css(".tip")) == [first]
}

test "the tip that's shown is that of the house that's sent or deleted, and no tip shows none" {
  tips: List<Text> = ["", odd_tip, "W".repeat(120)]
  designs = tips.map(text => with_changes(sleepers_design(1), [:tip(text)]))
  tab = open_tab("/")
  for design in designs.reversed() { keep(tab, design) }
  expect listed_links(tab) == designs.map(link_to)

  i = each(0..tips.size)
  shown = [tips[i]].filter(text => text != "")
  expect tab.texts(css("li:nth-child({i + 1}) .tip")) == shown
  click_in_card(tab, i + 1, "Delete")
  expect tab.texts(css("dialog .tip")) == shown
  tab.click("Delete it")
  expect listed_links(tab) == designs.filter(design => design != designs[i]).map(link_to)
}

test "the question before deleting follows what another tab does to that house" {
  first = open_workshop()
  wait_for_save()
  second = open_tab("/?workshop=list")
  wait_for_shelf()
  second.click("Delete")
  first.type("Name", "Gift")
  first.type("Tip", odd_tip)
  wait_for_save()
  expect second.texts(css("dialog h2, dialog .tip")) == ["Delete “Gift”?", odd_tip]
  for button in ["My houses", "Delete", "Delete it"] { first.click(button) }
  wait_for_save()
  expect second.count(css("dialog")) == 0
}

test "a house that can't be saved is still listed, and the page says so" {
  tab = open_link(link_to(sleepers_design(1)))
  tab.set_storage_full(true)
  tab.click("Keep this house")
  wait_for_save()
  expect tab.is_visible("This browser isn't saving your houses.")
  expect listed(tab) == [odd_name] and tab.is_visible("This browser isn't saving your houses.")
}
