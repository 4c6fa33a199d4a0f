import test_tabs { BrowserTab, becomes_true, css, open_tab, wait }
import ./player { QuietSpeaker, heard, held, lit, notice, open_doors, tally, walk, whereabouts }
import ./synth { Speaker }

with test_tabs, Speaker = QuietSpeaker {}

// The Back Stairs, which takes three notes and one flight of stairs.
fn finished_tab() -> BrowserTab {
  tab = open_tab("/?house=5")
  walk(tab, "right A3 right C5 down B4 right")
  tab
}

// Rooms are 200 wide, and the piano stands 122 from the left of its own.
fn is_drawn_at(tab: BrowserTab, x: Str) -> Bool {
  (tab.attribute(css(".piano"), "style") else "").contains("--x: {x}")
}

fn current_chord(tab: BrowserTab) -> List<Text> { tab.texts(css("#roll [aria-current] b")) }

test "the roll has a chord for the start, each note and each flight of stairs" {
  tab = finished_tab()
  expect tab.texts(css("#roll small")) == ["start", "A3", "C5", "down", "B4"]
  expect tab.texts(css("#roll b")) == ["F", "F", "F", "C", "Em"]
  expect tab.count(css("#roll .struck")) == 3 + 1 + 1 + 3 + 1
  expect tab.is_visible("Out in the garden, and not a note wasted.")
}

test "the roll says up for a flight up and down for a flight down, over the notes that they leave" {
  tab = open_tab("/?house=6")
  walk(tab, "up A4 down right up")
  expect tab.texts(css("#roll small")) == ["start", "up", "A4", "down", "up"]
  expect [1, 2, 3, 4, 5].map(bar => tab.name_of(css("#roll li:nth-child({bar}) .slots")))
    == ["E4 C4 A3", "A♭4 E4 C♯4", "E4 C♯4 A4", "C4 A3 F4", "G4 E4 C5"]
}

test "the garden plays the route back, and the keyboard and the house show each chord as it sounds" {
  tab = finished_tab()
  already_heard = heard().size
  wait(1500ms)
  var seen = List<Text>()
  for _ in 0..5 {
    expect heard().last() == lit(tab)
    seen.push("{lit(tab)} in {whereabouts(tab) else ""} opens {open_doors(tab).join(" ")}")
    wait(1200ms)
  }

  expect seen == [
    "C4 F4 A4 in 0,1 opens 9 4",
    "A3 C4 F4 in 1,1 opens 3",
    "A3 F4 C5 in 2,1 opens ",
    "E3 C4 G4 in 2,0 opens ",
    "E3 G4 B4 in 2,0 opens 4",
  ]

  // The last chord is struck once more, to close.
  expect heard().size == already_heard + 6 and heard().last() == lit(tab)
  expect whereabouts(tab) == "3,0" and tab.is_visible("Play it back") and tally(tab) == "3 notes"
}

test "the brackets, the piano and the loose keys are played back too" {
  tab = open_tab("/?house=7")
  walk(tab, "C4 A3 up A4 left right down C5 right right")
  expect is_drawn_at(tab, "722px") and tab.count(css(".loose-key")) == 0
  wait(1500ms)
  expect is_drawn_at(tab, "322px") and tab.texts(css(".loose-key")) == ["C5"]
  expect tab.texts(css(".key:not(.missing) .name")) == ["A3", "C4", "A4"]
  expect lit(tab) == "D4 F4 A4" and tab.texts(css(".brackets li")) == ["3", "4", "7"]
}

test "a door that's passed in playback moves the piano, and doesn't strike its chord again" {
  tab = finished_tab()
  already_heard = heard().size
  wait(1500ms)
  expect whereabouts(tab) == "0,1"
  wait(600ms)
  expect whereabouts(tab) == "1,1" and heard()[already_heard..] == ["C4 F4 A4"]
}

test "the roll marks the chord that's being played back" {
  tab = finished_tab()
  wait(1500ms + 1200ms * 3)
  expect current_chord(tab) == ["C"]
}

test "keys and arrows don't disturb the playback" {
  tab = finished_tab()
  walk(tab, "right")
  wait(1500ms)
  walk(tab, "C4 left")
  tab.click(css(".room.parlor"))
  expect held(tab) == "A4 C4 F4" and notice(tab) == "The piano plays back its way out."
  wait(10s)
  walk(tab, "C4")
  expect notice(tab) == "The piano is already in the garden." and tally(tab) == "3 notes"
}

test "whatever stops the playback, the last chord heard is the one that's lit" {
  tab = finished_tab()
  wait(3s)
  way = each("Stop", "Start over", "Next house", "backspace")
  if way == "backspace" { tab.press(way) } else { tab.click(way) }
  chords = heard()
  wait(10s)
  expect heard() == chords and chords.last() == lit(tab)
  expect not tab.is_visible("Stop")
}

test "the route can be played back again from its start" {
  tab = finished_tab()
  wait(10s)
  tab.click("Play it back")
  wait(100ms)
  expect whereabouts(tab) == "0,1" and heard().last() == "C4 F4 A4"
}

test "a longer route is told how many notes it could save" {
  tab = open_tab("/")
  walk(tab, "right C3 C4 F4 right")
  expect tab.is_visible("Out in the garden! There's a way with 2 notes fewer.")
}

test "higher notes are punched higher, and a long roll scrolls to its newest chord" {
  tab = open_tab("/")
  [low, middle, high] = tab.bounding_boxes(css("#roll i")) else panic("a chord has three slots")
  expect low.y > middle.y > high.y

  // E4 and G4 ring on, and only the new C3 starts a slot.
  walk(tab, "C3")
  expect tab.bounding_box(css("#roll [aria-current] .struck")).y > low.y

  walk(tab, "D3 E3 F3 G3 A3 B3 C4 D4")
  roll = tab.bounding_box(css("#roll"))
  expect becomes_true(3s, () => tab.bounding_box(css("#roll [aria-current]")).overlaps(roll))
}

test "the arrows scroll a long roll that has the focus, and leave the piano where it is" {
  tab = open_tab("/")
  walk(tab, "right C3 C4 E3 F3 G3 A3 B3 C4 D4 F♯4")
  roll = tab.bounding_box(css("#roll"))
  expect becomes_true(3s, () => tab.bounding_box(css("#roll [aria-current]")).overlaps(roll))
  expect not tab.bounding_box(css("#roll li:first-child")).overlaps(roll)

  for _ in 0..20 { tab.press_in(css("#roll"), "left") }
  expect becomes_true(3s, () => tab.bounding_box(css("#roll li:first-child")).overlaps(roll))
  expect whereabouts(tab) == "1,0"
}

test "a long chord name stays within its bar" {
  tab = open_tab("/")
  walk(tab, "F♯4 A♭4 A4")
  expect current_chord(tab) == ["F♯m(add9)"]
  expect not tab.overflows_horizontally(css("#roll [aria-current] b"))
}
