import test_tabs { BrowserTab, css, open_tab }
import ./player { QuietSpeaker, held, lit, play }
import ./synth { Speaker }
import ./waits { wait_for_animation }

with test_tabs, Speaker = QuietSpeaker {}

fn marks_on(tab: BrowserTab, note: Str) -> List<Text> {
  tab.texts(css(".key[data-note='{note}'] .mark"))
}

test "a key pushes out the oldest note, and the keyboard shows the new chord" {
  tab = open_tab("/")
  expect held(tab) == "C4 E4 G4" and lit(tab) == "C4 E4 G4"
  expect tab.texts(css(".key.leaving .name")) == ["C4"]
  expect tab.texts(css(".brackets li")) == ["4", "3", "7"]

  play(tab, "B3")
  expect held(tab) == "E4 G4 B3" and lit(tab) == "B3 E4 G4"
  expect tab.texts(css(".key.leaving .name")) == ["E4"]
  expect tab.texts(css(".brackets li")) == ["5", "3", "8"]
  expect tab.texts(css(".brackets .marked")) == ["5"]
}

test "the held notes are labeled with what the next key will do to them" {
  tab = open_tab("/")
  expect tab.texts(css(".held small")) == ["goes next", "stays", "newest"]
  expect held(tab) == "C4 E4 G4" and tab.texts(css(".held .leaving b")) == ["C4"]
  play(tab, "B3")
  expect held(tab) == "E4 G4 B3" and tab.texts(css(".held .leaving b")) == ["E4"]
  expect tab.texts(css(".held .leaving small")) == ["goes next"]
}

test "a screen reader is told which doors a key opens, and which keys are lost" {
  tab = open_tab("/?house=5")
  expect tab.attribute(css(".key[data-note='A3']"), "aria-description") == "Opens 3"
  expect tab.attribute(css(".key[data-note='B4']"), "aria-description") is none
  expect tab.attribute(css(".key[data-note='D4']"), "aria-description") == "Lost"
}

test "a note that's held twice is lit once, and isn't shown as leaving while it will stay" {
  tab = open_tab("/")
  play(tab, "E4")
  expect held(tab) == "E4 G4 E4" and lit(tab) == "E4 G4"
  expect tab.count(css(".key.leaving")) == 0
  expect tab.texts(css(".brackets li")) == ["3"]
}

test "each key shows the doors that it would open with the two notes that stay" {
  tab = open_tab("/")
  expect marks_on(tab, "C4") == ["4"] and marks_on(tab, "A4") == ["5"]
  expect tab.texts(css(".key:has(.mark) .name"))
    == ["B3", "C4", "D4", "E♭4", "A♭4", "A4", "B4", "C5"]
}

test "a distance has the same color on its door, its bracket and the keys that make it" {
  tab = open_tab("/")
  hue = "--hue: {hue_of(4)};"
  for part in [".door.open", ".brackets .marked", ".key[data-note='C4'] .mark"] {
    expect (tab.attribute(css(part), "style") else "").contains(hue)
  }
}

test "the computer's keys play the notes that they're written on, once for each press" {
  tab = open_tab("/")
  expect not tab.is_visible(css(".key[data-note='C♯4'] kbd"))
  tab.press("z")
  expect tab.texts(css(".key[data-note='C♯4'] kbd")) == ["2"]
  tab.press("2")
  tab.key_down("i")
  tab.key_repeat("i")
  tab.key_up("i")
  tab.press("ctrl+r")
  expect held(tab) == "C3 C♯4 C5"
}

test "the Z row plays the lower octave and the Q row the upper, with the black keys above them" {
  tab = open_tab("/")
  var played = List<Text>()
  for key in "z s x d c v g b h n j m q 2 w 3 e r 5 t 6 y 7 u i".words() {
    tab.press(key)
    played.push(tab.texts(css(".held b"))[2])
  }

  expect played == tab.texts(css(".key .name"))
}

test "a bracket reaches from the middle of one held key to the middle of the other" {
  tab = open_tab("/")
  play(tab, "B♭3")
  wait_for_animation()
  bracket = tab.bounding_box(css(".brackets .outer"))
  low = tab.bounding_box(css(".key[data-note='B♭3']"))
  high = tab.bounding_box(css(".key[data-note='G4']"))
  expect (bracket.x - (low.x + low.width / 2.0)).abs() < 1.0
  expect (bracket.x + bracket.width - (high.x + high.width / 2.0)).abs() < 1.0
}
