// What the page tests do to the page, and read back from it.
import test_tabs { BrowserTab, css, open_tab, role, wait }
import ./codes
import ./design { Design }
import ./notes
import ./synth { Speaker }
import ./voicing { Tone }
import ./waits { wait_for_save, wait_for_search, wait_for_shelf }

// A link holds all that there is to a built house.
pub fn link_to(design: Design) -> Text { "/?plan={codes.write_design(design)}" }

// Opens a link to a built house in a new tab.
pub fn open_link(link: Str, browser: Str = "tab") -> BrowserTab {
  tab = open_tab(link, browser: browser)
  wait_for_search()
  tab
}

// The same, in a tab that's already open.
pub fn visit_link(tab: BrowserTab, link: Str) {
  tab.visit(link)
  wait_for_search()
}

pub fn keep(tab: BrowserTab, design: Design) {
  visit_link(tab, link_to(design))
  tab.click("Keep this house")
  wait_for_save()
}

// Goes to "My houses", and reads the names there.
pub fn listed(tab: BrowserTab) -> List<Text> {
  tab.click("Build")
  wait_for_shelf()
  tab.texts(css("li h3"))
}

// The address in the link that was last copied.
pub fn sent(tab: BrowserTab) -> Text { "/?{(tab.copied() else "").cut('?').1 else ""}" }

pub fn all_saved(tab: BrowserTab) -> List<Text?> {
  tab.stored_keys(:local).map(key => tab.stored(:local, key))
}

pub fn play(tab: BrowserTab, note: Str) { tab.click(role(:button, note)) }

// The held notes, from the oldest to the newest.
pub fn held(tab: BrowserTab) -> Text { tab.texts(css(".held b")).join(" ") }

// The keys that are lit on the keyboard, from the lowest to the highest.
pub fn lit(tab: BrowserTab) -> Text { tab.texts(css(".key[aria-pressed=true] .name")).join(" ") }

pub fn notice(tab: BrowserTab) -> Text { tab.texts(css(".desk [role=status]")).join("") }

// A room is picked by its column and floor, as in "1,0". Each roll of the way takes a moment.
pub fn go(tab: BrowserTab, place: Str) {
  tab.click(css(".room[data-place='{place}']"))
  wait(3s)
}

pub fn whereabouts(tab: BrowserTab) -> Text? { tab.attribute(css(".room.here"), "data-place") }

pub fn open_doors(tab: BrowserTab) -> List<Text> { tab.texts(css(".door.open text")) }

pub fn tip(tab: BrowserTab) -> Text { tab.texts(css(".tip")).join(" ") }

pub fn tally(tab: BrowserTab) -> Text { tab.texts(css(".tally strong")).join("") }

// Makes moves from a list of notes and arrow keys, such as "right A4 right".
pub fn walk(tab: BrowserTab, moves: Str) {
  for move in moves.words() {
    if move is "left" | "right" | "up" | "down" { tab.press(move) } else { play(tab, move) }
  }
}

pub data QuietSpeaker {}

pub QuietSpeaker is Speaker {
  fn strike(self, _tones: List<Tone>) {}
}

// Each chord that has been struck, from its lowest note to its highest. Silence is "".
pub fn heard() -> List<Text> {
  Speaker.strike.calls.map(call => {
    pitches = Set.of(call.args.tones.map(tone => tone.note))
    var names = List<Text>()
    for note in 48..=72 {
      if pitches.has(note) { names.push(notes.name(note)) }
    }

    names.join(" ")
  })
}
