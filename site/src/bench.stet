// The house that's being worked on. Each change goes straight to the shelf, and is shown from
// there.
import unicode
import extra/undo
import ./changes { Change, changed }
import ./design { Design }
import ./house { Place, Room }
import ./shelf { Entry }
import ./words

pub helper bench(entry: Entry) {
  pub live design: Design = entry.design

  // Why the last change was refused, or nothing.
  pub var refusal = ""

  var chosen = entry.design.house.start
  var history = undo.History<Design>.new(max_steps: 1 << 32)

  // The history leads up to this. If another tab has changed the house since, Undo would erase
  // that.
  var left_as = entry.design

  // What's in the name's field while it's being typed, which may not yet be a name.
  pub var typed: Text? = none

  // Whether the latest step is that typing, all of which is one change.
  var is_renaming = false

  pub live can_undo = @history.can_undo() and @design == @left_as

  // The room that the fields are about.
  pub live room: Room = indoor_room(@design, @chosen)
    else indoor_room(@design, @design.house.start)
    else panic("the piano starts in a room")

  pub fn choose(place: Place) {
    if @design.house.is_garden(place) {
      @refusal = "The garden is always on the ground, right of the last column."
    } else {
      @refusal = ""
      @chosen = place
    }
  }

  pub fn make(change: Change) {
    before = @design
    next = changed(before, change) catch flaw {
      @refusal = words.explain_flaw(flaw)
      return
    }

    @refusal = ""
    if next == before { return }
    if before != @left_as { @history.clear() }
    if not (change is :name(_) and @is_renaming and @history.can_undo()) { @history.record(before) }
    @is_renaming = change is :name(_)
    save(next)

    // A room that's added on the left becomes column 0.
    if change is :add_room(place) { @chosen = Place { ..place, column: max(place.column, 0) } }
    if change is :remove_room(_) { @chosen = next.house.start }
  }

  pub fn type_name(text: Str) {
    name = unicode.trim(text)

    // Rubbing out the whole name leaves the old one, and not its first letter.
    if name.is_empty() and @is_renaming { take_back() }
    @typed = text
    make(:name(name))
  }

  pub fn finish_name() {
    @typed = none
    @is_renaming = false
  }

  pub fn take_back() {
    if not @can_undo { return }
    var earlier = copy @design
    @history.undo(edit earlier)
    @is_renaming = false
    @refusal = ""
    save(earlier)
  }

  fn save(next: Design) {
    @left_as = next
    shelf.save(entry.id, next)
  }
}

fn indoor_room(design: Design, place: Place) -> Room? {
  if design.house.is_garden(place) { none } else { design.house.room_at(place) }
}
