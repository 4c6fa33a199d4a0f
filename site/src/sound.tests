import test_tabs { css, open_tab, wait }
import ./player { QuietSpeaker, heard, held, lit, notice, play, walk, whereabouts }

test "a key, a staircase, an undo and a new house each sound the chord that's lit"
    with test_tabs, Speaker = QuietSpeaker {} {
  tab = open_tab("/?house=6")
  expect heard().is_empty()
  for move in ["up", "A4", "down"] {
    walk(tab, move)
    expect heard().last() == lit(tab)
  }

  tab.click("Undo")
  tab.click("House 1, The Gatehouse")
  expect heard() == ["C♯4 E4 A♭4", "C♯4 E4 A4", "A3 C4 F4", "C♯4 E4 A4", "C4 E4 G4"]
}

test "a chord slides from where it was on the stairs" with test_tabs, Speaker = QuietSpeaker {} {
  tab = open_tab("/?house=6")
  walk(tab, "up down")
  expect Speaker.strike.calls.map(call => call.args.tones[0].slide) == [-4, 4]
}

test "a refused key and a door make no sound" with test_tabs, Speaker = QuietSpeaker {} {
  tab = open_tab("/?house=5")
  walk(tab, "D4 right right")
  expect heard().is_empty()
}

test "a hint makes no sound, whether it suggests a key or the stairs"
    with test_tabs, Speaker = QuietSpeaker {} {
  tab = open_tab("/?house=6")
  tab.click("Hint")
  expect tab.name_of(css(".hinted")) == "Roll upstairs" and heard().is_empty()
  walk(tab, "up")
  tab.click("Hint")
  expect tab.name_of(css(".hinted")) == "A4" and heard() == ["C♯4 E4 A♭4"]
}

test "turning the sound off in one tab silences another" with test_tabs, Speaker = QuietSpeaker {} {
  first = open_tab("/")
  second = open_tab("/")
  play(first, "A4")
  second.click("Turn sound off")
  play(first, "B4")
  expect heard() == ["E4 G4 A4", "", ""] and first.is_visible("Turn sound on")
}

test "turning the sound off silences what's ringing, and is remembered"
    with test_tabs, Speaker = QuietSpeaker {} {
  tab = open_tab("/")
  play(tab, "A4")
  tab.click("Turn sound off")
  tab.reload()
  play(tab, "B4")
  expect heard() == ["E4 G4 A4", ""] and held(tab) == "G4 A4 B4"
  tab.click("Turn sound on")
  play(tab, "D4")
  expect heard().last() == "D4 A4 B4"
}

test "a dialog stops the playback for good, even one that's about to begin"
    with test_tabs, Speaker = QuietSpeaker {} {
  tab = open_tab("/?house=1")
  walk(tab, "right A4 right")
  (delay, sentence) = each((0s, "The piano is out!"), (2s, ""))
  wait(delay)
  already_heard = heard().size
  tab.click("Rules")
  wait(10s)
  tab.press("escape")
  wait(10s)
  expect heard()[already_heard..] == [""]
  expect whereabouts(tab) == "2,0" and held(tab) == "E4 G4 A4" and notice(tab) == sentence

  tab.click("Play it back")
  wait(100ms)
  expect whereabouts(tab) == "0,0" and heard().last() == "C4 E4 G4"
}

test "a dialog stops a rolling piano where it is, short of the stairs"
    with test_tabs, Speaker = QuietSpeaker {} {
  tab = open_tab("/?house=5")
  walk(tab, "right A3")
  tab.click(css(".room[data-place='2,0']"))
  tab.click("Rules")
  wait(10s)
  tab.click("Back to the house")
  wait(10s)
  expect whereabouts(tab) == "2,1" and heard() == ["A3 C4 F4", ""]
}

test "the real synthesizer plays without a complaint from the browser" with test_tabs {
  tab = open_tab("/?house=6")
  walk(tab, "A4 up down")
  tab.click("Turn sound off")
  wait(1s)  // The browser may not complain at once.
  expect held(tab) == "C4 A3 A4" and tab.browser_messages().is_empty()
}
