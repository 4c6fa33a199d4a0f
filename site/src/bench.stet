// The house that's being worked on. Each change goes straight to the shelf, and is shown from
// there.
import extra/undo
import ./changes { Change, changed }
import ./design { Design }
import ./house { Place, Room }
import ./shelf { Entry }
import ./words

pub helper bench(entry: Entry) {
  pub live design: Design = entry.design

  // Why the last change was refused, or nothing.
  pub var refusal = ""

  var chosen = entry.design.house.start
  var history = undo.History<Design>.new(max_steps: 1 << 32)

  // The history leads up to this. If another tab has changed the house since, Undo would erase
  // that.
  var left_as = entry.design

  pub live can_undo = @history.can_undo() and @design == @left_as

  // The room that the fields are about.
  pub live room: Room = indoor_room(@design, @chosen)
    else indoor_room(@design, @design.house.start)
    else panic("the piano starts in a room")

  pub fn choose(place: Place) {
    if @design.house.is_garden(place) {
      @refusal = "The garden is always on the ground, right of the last column."
    } else {
      @refusal = ""
      @chosen = place
    }
  }

  pub fn make(change: Change) {
    before = @design
    next = changed(before, change) catch flaw {
      @refusal = words.explain_flaw(flaw)
      return
    }

    @refusal = ""
    if next == before { return }
    if before != @left_as { @history.clear() }
    @history.record(before)
    save(next)

    // A room that's added on the left becomes column 0.
    if change is :add_room(place) { @chosen = Place { ..place, column: max(place.column, 0) } }
    if change is :remove_room(_) { @chosen = next.house.start }
  }

  pub fn take_back() {
    if not @can_undo { return }
    var earlier = copy @design
    @history.undo(edit earlier)
    @refusal = ""
    save(earlier)
  }

  fn save(next: Design) {
    @left_as = next
    shelf.save(entry.id, next)
  }
}

fn indoor_room(design: Design, place: Place) -> Room? {
  if design.house.is_garden(place) { none } else { design.house.room_at(place) }
}
