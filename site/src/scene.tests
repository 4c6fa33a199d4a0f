import test_tabs { css, open_tab, role, wait }
import ./player {
  QuietSpeaker, go, held, link_to, notice, open_doors, open_link, play, tally, walk, whereabouts,
}
import ./sample { largest_design }
import ./synth { Speaker }
import ./waits { wait_for_animation }

with test_tabs, Speaker = QuietSpeaker {}

test "every door opens and shuts with the chord" {
  tab = open_tab("/")
  expect tab.texts(css(".door text")) == ["4", "5"] and open_doors(tab) == ["4"]
  play(tab, "A4")
  expect open_doors(tab) == ["5"]
  play(tab, "F3")
  expect open_doors(tab) == []
}

test "a screen reader is told each door's number and whether it's open, and what stairs do" {
  tab = open_tab("/?house=5")
  expect tab.count(role(:img, "Door 9, open")) == 1 and tab.count(role(:img, "Door 3, shut")) == 1
  expect tab.name_of(css(".stairs")) == "Stairs that shift the chord by 5"
}

test "a room is marked as hushed just when no key plays in it" {
  tab = open_tab("/?house=10")
  expect tab.texts(css(".room-name"))
    == ["parlor", "bedroom · hush!", "nursery · hush!", "snug · hush!", "bedroom · hush!"]
  expect tab.count(css(".room.hushed")) == 4 and tab.count(css(".parlor.hushed")) == 0
  walk(tab, "F3 C4")
  for way in ["up", "right", "down"] {
    walk(tab, "{way} C4")
    expect notice(tab) == "Hush! Somebody is asleep in here, so no key may be played."
  }
}

test "a loose key is named in full for a screen reader" {
  expect open_tab("/?house=7").count(role(:img, "A loose key, C5")) == 1
}

test "a click on a room rolls the piano as far as the first shut door" {
  tab = open_tab("/")
  go(tab, "2,0")
  expect whereabouts(tab) == "1,0"
  expect notice(tab) == "That door is shut. It wants two notes 5 semitones apart."
  play(tab, "A4")
  expect notice(tab) == ""
  go(tab, "2,0")
  wait(5s)  // The route is played back first.
  expect whereabouts(tab) == "2,0"
}

test "a click on a far room takes a door and then stairs, or stairs and then a door, in turn" {
  tab = open_tab("/?house=5")
  walk(tab, "right A3")
  tab.click(css(".room[data-place='2,0']"))
  expect whereabouts(tab) == "2,1" and held(tab) == "C4 F4 A3"
  wait(3s)
  expect whereabouts(tab) == "2,0" and held(tab) == "G3 C4 E3"

  tab.click(css(".room[data-place='1,1']"))
  expect whereabouts(tab) == "2,1" and held(tab) == "C4 F4 A3"
  wait(3s)
  expect whereabouts(tab) == "1,1" and tally(tab) == "1 note"
}

test "a click on a room to the left rolls as far as the first shut door too" {
  tab = open_tab("/?house=2")
  walk(tab, "A4 right right D4 right")
  go(tab, "0,0")
  expect whereabouts(tab) == "2,0"
  expect notice(tab) == "That door is shut. It wants two notes 9 semitones apart."
}

test "a note that's played on the way stops the piano where it is" {
  tab = open_tab("/")
  tab.click(css(".room.garden"))
  play(tab, "A4")
  wait(3s)
  expect whereabouts(tab) == "1,0"
}

test "an undo or a hint stops a piano that's still rolling" {
  tab = open_tab("/?house=2")
  walk(tab, "A4")
  tab.click(css(".room.parlor"))
  (button, place) = each(("Undo", "0,0"), ("Hint", "1,0"))
  tab.click(button)
  wait(3s)
  expect whereabouts(tab) == place
}

test "a room can be chosen without a pointer" {
  tab = open_tab("/")
  tab.press_in(css(".room.hall"), "enter")
  expect whereabouts(tab) == "1,0"
}

test "the piano is drawn inside the room that it's in" {
  tab = open_tab("/?house=9")
  tab.press("down")
  wait_for_animation()
  room = tab.bounding_box(css(".room[data-place='0,-1'] .paper"))
  above = tab.bounding_box(css(".room[data-place='0,0'] .paper"))
  piano = tab.bounding_box(css(".piano"))
  expect room.x < piano.x and piano.x + piano.width < room.x + room.width
  expect piano.overlaps(room) and not piano.overlaps(above) and above.y < room.y
}

test "each door is drawn on the wall between the rooms that it joins" {
  tab = open_tab("/")
  door = tab.bounding_box(css(".door.open .doorway"))
  expect door.overlaps(tab.bounding_box(css(".parlor .paper")))
  expect door.overlaps(tab.bounding_box(css(".hall .paper")))
}

test "the sign for going up is at the foot of the stairs, and the one for going down at their head" {
  tab = open_tab("/?house=5")
  foot = tab.bounding_box(css(".kitchen .paper"))
  head = tab.bounding_box(css(".parlor .paper"))
  expect tab.bounding_box(css(".sign", text: "↑ +5")).overlaps(foot)
  expect tab.bounding_box(css(".sign", text: "↓ −5")).overlaps(head)
}

test "where stairs stand on stairs, no sign covers another" {
  set_time_limit(120s)
  tab = open_link(link_to(largest_design(1)))
  for (width, height) in [(1280, 800), (360, 740)] {
    tab.resize(width, height)
    signs = tab.bounding_boxes(css(".sign"))
    expect signs.size == 12 and signs.all(sign => signs.count(other => other.overlaps(sign)) == 1)
  }
}
