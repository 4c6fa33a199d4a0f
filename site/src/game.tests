// The spec's four rules, judged from the page alone. None of this calls the code of the rules.
import test_tabs { BrowserTab, css, open_tab, wait }
import ./player { QuietSpeaker, all_saved, heard, held, link_to, lit, open_link, walk, whereabouts }
import ./sample { largest_design, solutions }
import ./synth { Speaker }
import ./twelve { levels }

with test_tabs, Speaker = QuietSpeaker {}

const key_names =
  "C3 C♯3 D3 E♭3 E3 F3 F♯3 G3 A♭3 A3 B♭3 B3 C4 C♯4 D4 E♭4 E4 F4 F♯4 G4 A♭4 A4 B♭4 B4 C5"

// How many keys up the keyboard each of these notes is.
fn keys_of(names: Str) -> List<Int> {
  keyboard = key_names.words().list()
  names.words().list().map(name => keyboard.find(name) else panic("that isn't a key"))
}

// What has to be so at every moment.
fn check_page(tab: BrowserTab) {
  chord = keys_of(held(tab))
  expect chord.size == 3 and keys_of(lit(tab)) == Set.of(chord).keys().sorted()
  expect (heard().last() else lit(tab)) == lit(tab)

  // A screen reader is told the same as is drawn.
  marks = tab.texts(css(".door text"))
  open = marks.filter(mark => chord.any(low => chord.any(high => "{high - low}" == mark)))
  expect tab.texts(css(".door.open text")) == open
  expect tab.texts(css(".door[aria-label$=', open'] text")) == open
  expect tab.texts(css(".door[aria-label$=', shut'] text"))
    == marks.filter(mark => not open.has(mark))
}

fn floor_of(tab: BrowserTab) -> Int {
  place = whereabouts(tab) else panic("the piano is in a room")
  place.cut(',').1?.to_int() else panic("a room has a floor")
}

// Makes one move, which is a note or an arrow key, and checks what it did to the chord.
fn check_move(tab: BrowserTab, move: Str) {
  before = keys_of(held(tab))
  floor = floor_of(tab)
  bar_count = tab.count(css("#roll li"))
  strike_count = heard().size
  walk(tab, move)

  after = keys_of(held(tab))
  is_struck = heard().size > strike_count
  expect is_struck == (tab.count(css("#roll li")) > bar_count)
  if floor_of(tab) != floor {
    shift = after[0] - before[0]
    sign = if floor_of(tab) > floor { "↑ +{shift}" } else { "↓ −{-shift}" }
    expect is_struck
      and after == before.map(key => key + shift)
      and tab.texts(css(".sign")).has(sign)
  } else if is_struck {
    expect after == before[1..] + keys_of(move)
  } else {
    expect after == before
  }

  check_page(tab)
}

test "every house keeps the rules all the way out, and as the route is played back" {
  set_time_limit(120s)
  index = each(0..solutions.size)
  tab = open_tab("/?house={index + 1}")
  check_page(tab)
  for move in solutions[index].words() { check_move(tab, move) }
  while tab.is_visible("Stop") {
    wait(600ms)
    check_page(tab)
  }

  expect tab.is_visible(css(".garden.here"))
}

test "a built house keeps the rules too, up and down its stacked stairs and as it's played back" {
  set_time_limit(120s)
  tab = open_link(link_to(largest_design(1)))
  for move in "up up F♯4 right down down C4 E♭4 E4 right right right".words() {
    check_move(tab, move)
  }

  while tab.is_visible("Stop") {
    wait(600ms)
    check_page(tab)
  }

  expect tab.is_visible(css(".garden.here"))
}

type Act =
  | key(u8)
  | arrow(Direction)
  | click_room(u8)
  | hint
  | undo
  | start_over
  | next_house
  | stop
  | play_back
  | pause(u8)

type Acts = List<Act> where it.size <= 16

test "whatever the player does, the page keeps the rules" (house: u8, head_start: u8, acts: Acts) {
  set_time_limit(120s)
  tab = open_partway(house, head_start)
  for act in acts {
    take_turn(tab, act)
    check_page(tab)
  }
}

type Absence = reload | other_house | friends_link | other_tab
type FewActs = List<Act> where it.size <= 4

test "whatever the player has done, the route is as they left it when they come back" (
  house: u8,
  head_start: u8,
  acts: FewActs,
  absence: Absence,
) {
  set_time_limit(120s)
  tab = open_partway(house, head_start)
  for act in acts { take_turn(tab, act) }
  wait(3s)
  take_turn(tab, :stop)

  left = route_shown(tab)
  index = levels.find_where(level => tab.is_visible(level.name)) else panic("no house")
  other = (index + 1) % levels.size
  match absence {
    :reload => tab.reload()
    :other_house => {
      tab.click("House {other + 1}, {levels[other].name}")
      walk(tab, "C4 right")
      tab.click("House {index + 1}, {levels[index].name}")
    }
    :friends_link => {
      tab.visit("/?house=1&route=RLRvR")
      tab.press("backspace")
      tab.click("Try it yourself")
      tab.visit("/?house={index + 1}")
    }
    :other_tab => {
      walk(open_tab("/?house={other + 1}"), "C4 right")
      tab.reload()
    }
  }

  expect route_shown(tab) == left
}

test "whatever is under way, a dialog damps the sound and nothing follows, even once it's closed" (
  house: u8,
  head_start: u8,
  acts: FewActs,
  key: u8,
) {
  set_time_limit(120s)
  tab = open_partway(house, head_start)
  for act in acts { take_turn(tab, act) }
  roll = tab.texts(css("#roll li"))
  already_heard = heard().size

  tab.click("Rules")
  left = route_shown(tab)
  keys = ["q", "left", "right", "up", "down", "backspace", "shift+backspace"]
  tab.press(keys[Int(key) % keys.size])
  wait(10s)
  tab.press("escape")
  wait(10s)
  expect heard()[already_heard..] == [""]
  expect route_shown(tab) == left and tab.texts(css("#roll li")) == roll
  expect not tab.is_visible("Stop")
}

test "whatever the route, starting over and then undoing leaves it and the scores as they were" (
  house: u8,
  head_start: u8,
  acts: FewActs,
) {
  set_time_limit(120s)
  tab = open_partway(house, head_start)
  for act in acts { take_turn(tab, act) }
  wait(3s)
  take_turn(tab, :stop)

  // With no route to clear, the undo would be for an earlier start over.
  if tab.is_visible("Undo") and tab.is_disabled("Start over") { tab.press("backspace") }
  before = (route_shown(tab), all_saved(tab))
  tab.press("shift+backspace")
  tab.press("backspace")
  wait(2s)
  check_page(tab)
  expect (route_shown(tab), all_saved(tab)) == before and not tab.is_visible("Stop")
}

fn route_shown(tab: BrowserTab) -> (Text?, Text, List<Text>) {
  (whereabouts(tab), held(tab), tab.texts(css("#roll li")))
}

// Random play seldom gets far, so it begins at some point along a way out.
fn open_partway(house: u8, head_start: u8) -> BrowserTab {
  index = Int(house) % solutions.size
  tab = open_tab("/?house={index + 1}")
  way_out = solutions[index].words().list()
  walk(tab, way_out[..way_out.size - Int(head_start) % way_out.size].join(" "))
  tab
}

fn take_turn(tab: BrowserTab, act: Act) {
  match act {
    :key(choice) => {
      playable = tab.texts(css(".key:not(.missing) .name"))
      check_move(tab, playable[Int(choice) % playable.size])
    }
    :arrow(direction) => check_move(tab, direction.name)
    :click_room(choice) => {
      house = levels.first_where(level => tab.is_visible(level.name))?.house else panic("no house")
      place = house.rooms[Int(choice) % house.rooms.size].place
      tab.click(css(".room[data-place='{place.column},{place.floor}']"))
    }
    :hint => tab.press("?")
    :undo => tab.press("backspace")
    :start_over => tab.press("shift+backspace")
    :next_house => if tab.is_visible("Next house") { tab.click("Next house") }
    :stop => if tab.is_visible("Stop") { tab.click("Stop") }
    :play_back => if tab.is_visible("Play it back") { tab.click("Play it back") }
    :pause(length) => wait(20ms * Int(length))
  }
}
