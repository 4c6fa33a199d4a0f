import test_tabs { css, open_tab, wait }
import ./player { QuietSpeaker, go, held, lit, notice, open_doors, play, tally, walk, whereabouts }
import ./waits { wait_for_animation }

with test_tabs, Speaker = QuietSpeaker {}

test "notes are counted, but rolls and refused moves aren't" {
  tab = open_tab("/")
  walk(tab, "left")
  expect notice(tab) == "That's a wall."
  walk(tab, "right right up")
  expect notice(tab) == "No stairs go up from here." and tally(tab) == "0 notes"
  walk(tab, "A4")
  expect tally(tab) == "1 note"
}

test "an arrow is lit only when its way is clear" {
  tab = open_tab("/")
  tab.click("Roll right")
  expect whereabouts(tab) == "1,0"
  expect tab.count(css(".clear")) == 1 and tab.name_of(css(".clear")) == "Roll left"
}

test "undo takes back one move at a time, and starting over takes back all" {
  tab = open_tab("/")
  expect tab.is_disabled("Undo")
  tab.press("backspace")
  walk(tab, "right A4 B4")
  tab.click("Undo")
  expect held(tab) == "E4 G4 A4" and tally(tab) == "1 note"
  tab.press("backspace")
  expect held(tab) == "C4 E4 G4" and whereabouts(tab) == "1,0"
  walk(tab, "A4")
  tab.click("Start over")
  expect held(tab) == "C4 E4 G4" and whereabouts(tab) == "0,0" and tally(tab) == "0 notes"
}

test "choosing the house that's already open doesn't lose the route" {
  tab = open_tab("/")
  walk(tab, "right A4")
  tab.click("House 1, The Gatehouse")
  expect tally(tab) == "1 note"
}

test "changing house stops a piano that's still rolling" {
  tab = open_tab("/?house=2")
  walk(tab, "A4")
  tab.click(css(".room.garden"))
  tab.click("House 1, The Gatehouse")
  wait(3s)
  expect whereabouts(tab) == "0,0"
}

test "no key plays in the nursery, or offers a door there" {
  tab = open_tab("/?house=3")
  walk(tab, "right C4 G4")
  walk(tab, "right C4")
  expect notice(tab) == "Hush! Somebody is asleep in here, so no key may be played."
  expect held(tab) == "E4 C4 G4" and tally(tab) == "2 notes"
  expect tab.count(css(".key .mark")) == 0
}

test "stairs shift the chord by what their signs say, onto keys that are lost too" {
  tab = open_tab("/?house=6")
  expect tab.texts(css(".sign")) == ["↑ +4", "↓ −4", "↑ +7", "↓ −7"]
  go(tab, "0,1")
  expect held(tab) == "A♭4 E4 C♯4" and lit(tab) == "C♯4 E4 A♭4"
  expect notice(tab) == "The whole chord rose by 4 semitones."
  walk(tab, "A4 down")
  expect held(tab) == "C4 A3 F4" and open_doors(tab) == ["5"]
  expect notice(tab) == "The whole chord fell by 4 semitones."
}

test "stairs that would lose a note off the keyboard say so" {
  tab = open_tab("/?house=8")
  go(tab, "0,1")
  expect notice(tab) == "Those stairs would lift a note off the top of the keyboard."
  go(tab, "3,1")
  expect notice(tab) == "This chord can't take the piano there." and whereabouts(tab) == "0,0"
}

test "so do stairs that would lose a note off its bottom" {
  tab = open_tab("/?house=12")
  walk(tab, "D4 D4 up F3 down")
  expect notice(tab) == "Those stairs would drop a note off the bottom of the keyboard."
}

test "a lost key plays only once it has been picked up" {
  tab = open_tab("/?house=7")
  expect tab.texts(css(".key:not(.missing) .name")) == ["A3", "C4", "A4"]
  expect tab.texts(css(".loose-key")) == ["C5"]
  play(tab, "C5")
  expect notice(tab) == "The piano has lost its C5." and tally(tab) == "0 notes"
  walk(tab, "C4 A3 up A4 left")
  expect notice(tab) == "The piano found its C5." and tab.count(css(".loose-key")) == 0
  play(tab, "C5")
  expect held(tab) == "D4 A4 C5"
}

test "the key that's lying in the eighth house can be fetched" {
  tab = open_tab("/?house=8")
  walk(tab, "G3 B3 up E4 right right A4 right B4 down left B4 left")
  expect notice(tab) == "The piano found its F4."
}

test "keys do nothing to the game while the rules are open" {
  tab = open_tab("/")
  tab.click("Rules")
  expect tab.is_visible("How to play")
  tab.press("z")
  tab.press("right")
  tab.press("escape")
  expect not tab.is_visible("How to play") and tally(tab) == "0 notes" and whereabouts(tab) == "0,0"
}

test "the page fits a narrow phone, with the house and the keyboard on one screen" {
  tab = open_tab("/?house={each(1, 12)}")
  tab.resize(360, 740)
  keys = tab.bounding_box(css(".keys"))
  expect not tab.overflows_horizontally(css("html")) and keys.y + keys.height <= 740.0
}

test "a phone on its side shows the keyboard while the route is played back" {
  tab = open_tab("/")
  tab.resize(740, 360)
  for key in ["right", "y", "right"] { tab.press(key) }
  wait(2s)
  keys = tab.bounding_box(css(".keys"))
  expect tab.is_visible("Stop") and keys.y + keys.height <= 360.0
}

test "on a phone on its side, the next house opens with its piano and doors above the keys" {
  tab = open_tab("/")
  tab.resize(844, 390)
  walk(tab, "right A4 right")
  tab.click("Next house")
  wait_for_animation()
  keys = tab.bounding_box(css(".keys"))
  parts = tab.bounding_boxes(css(".piano, .door"))
  expect parts.size == 5 and parts.all(part => 0.0 <= part.y and part.y + part.height <= keys.y)
}

test "an upright phone shows the first house's Hint and Undo" {
  tab = open_tab("/")
  tab.resize(360, 740)
  button = tab.bounding_box(each("Hint", "Undo"))
  expect button.y + button.height <= 740.0
}

// Phones both ways up, a page at twice its size, small laptops, and both sides of each breakpoint.
const windows = [
  (320, 480),
  (375, 553),
  (640, 400),
  (740, 360),
  (863, 600),
  (864, 511),
  (864, 512),
  (932, 350),
  (1280, 600),
  (1366, 650),
  (1920, 1000),
]

test "the whole keyboard is on the screen in any window, wherever the page is scrolled" {
  set_time_limit(120s)
  tab = open_tab(each("/?house=1", "/?house=12&route=RLooUyfoRtURLoDrRRoDR"))
  for (width, height) in windows {
    tab.resize(width, height)
    for distance in [-2000.0, 150.0, 2000.0] {
      tab.scroll_by(css(".key[data-note='C4']"), 0.0, distance)
      keys = tab.bounding_box(css(".keys"))
      expect 0.0 <= keys.y and keys.y + keys.height <= F64(height) + 0.5 and keys.height >= 120.0
    }

    expect not tab.overflows_horizontally(css("html"))
  }
}

test "random play never breaks the page" {
  set_time_limit(120s)
  tab = open_tab("/?house={each(1, 7, 12)}")
  tab.run_random_steps(60)
}
