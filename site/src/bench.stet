// The house that's being worked on. Each change goes straight to the shelf, and is shown from
// there.
import unicode
import extra/undo
import ./changes { Change, changed }
import ./design { Design }
import ./house { Place, Room }
import ./shelf { Entry }
import ./words

type Field = name | tip

table field_of(change: Change) -> Field? {
  :name(_) => some(:name)
  :tip(_)  => some(:tip)
  else     => none
}

pub helper bench(entry: Entry) {
  pub live design: Design = entry.design

  // Why the last change was refused, or nothing.
  pub var refusal = ""

  var chosen = entry.design.house.start
  var history = undo.History<Design>.new(max_steps: 1 << 32)

  // The history leads up to this. If another tab has changed the house since, Undo would erase
  // that.
  var left_as = entry.design

  // What's in each field while it's being typed, which may not yet be a name or a tip.
  pub var typed_name: Text? = none
  pub var typed_tip: Text? = none

  // If the latest step is that typing, all of which is one change, this is its field.
  var typing: Field? = none

  var tip_before_step = ""

  pub live can_undo = @history.can_undo() and @design == @left_as

  // The room that the fields are about.
  pub live room: Room = indoor_room(@design, @chosen)
    else indoor_room(@design, @design.house.start)
    else panic("the piano starts in a room")

  pub fn choose(place: Place) {
    if @design.house.is_garden(place) {
      @refusal = "The garden is always on the ground, right of the last column."
    } else {
      @refusal = ""
      @chosen = place
    }
  }

  pub fn make(change: Change) {
    before = @design
    next = changed(before, change) catch flaw {
      @refusal = words.explain_flaw(flaw)
      return
    }

    @refusal = ""
    if next == before { return }
    if before != @left_as { @history.clear() }
    if @typing is none or @typing != field_of(change) or not @history.can_undo() {
      @history.record(before)
      @tip_before_step = before.tip
    }

    @typing = field_of(change)
    save(next)

    // A room that's added on the left becomes column 0.
    if change is :add_room(place) { @chosen = Place { ..place, column: max(place.column, 0) } }
    if change is :remove_room(_) { @chosen = next.house.start }
  }

  pub fn type_name(text: Str) {
    name = unicode.trim(text)

    // Rubbing out the whole name leaves the old one, and not its first letter.
    if name.is_empty() and @typing == Field.name { take_back() }
    @typed_name = text
    make(:name(name))
  }

  pub fn type_tip(text: Str) {
    tip = unicode.trim(text)

    // Typing that ends where it began leaves nothing to undo.
    is_as_it_was = @typing == Field.tip and @can_undo and tip == @tip_before_step
    if is_as_it_was { take_back() } else { make(:tip(tip)) }
    @typed_tip = text
  }

  pub fn finish_typing() {
    @typed_name = none
    @typed_tip = none
    @typing = none
  }

  pub fn take_back() {
    if not @can_undo { return }
    var earlier = copy @design
    @history.undo(edit earlier)
    finish_typing()
    @refusal = ""
    save(earlier)
  }

  fn save(next: Design) {
    @left_as = next
    shelf.save(entry.id, next)
  }
}

fn indoor_room(design: Design, place: Place) -> Room? {
  if design.house.is_garden(place) { none } else { design.house.room_at(place) }
}
