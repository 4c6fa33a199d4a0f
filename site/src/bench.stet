// The house that's being worked on. Each change goes straight to the shelf, and is shown from
// there.
import unicode
import extra/undo
import ./changes { Change, changed }
import ./design { Design }
import ./house { Place, Room }
import ./shelf { Entry }
import ./typing { Field }
import ./words

// A spell of typing in one field, all of which is one step for Undo.
data Spell {
  field: Field,

  // What's in the field, which may not yet be a name or a tip.
  text: Text,

  // If the latest step is this spell's, the name or the tip before that step.
  began_as: Text?,
}

pub helper bench(entry: Entry) {
  pub live design: Design = entry.design

  // Why the last change was refused, or nothing.
  pub var refusal = ""

  var chosen = entry.design.house.start
  var history = undo.History<Design>.new(max_steps: 1 << 32)

  // The history leads up to this. If another tab has changed the house since, Undo would erase
  // that.
  var left_as = entry.design

  var spell: Spell? = none

  pub live can_undo = @history.can_undo() and @design == @left_as

  // The room that the fields are about.
  pub live room: Room = indoor_room(@design, @chosen)
    else indoor_room(@design, @design.house.start)
    else panic("the piano starts in a room")

  pub fn choose(place: Place) {
    if @design.house.is_garden(place) {
      @refusal = "The garden is always on the ground, right of the last column."
    } else {
      @refusal = ""
      @chosen = place
    }
  }

  pub fn make(change: Change) {
    next = try_out(change) else return
    begin_step()
    save(next)

    // Any further typing is a step of its own.
    if edit @spell is some(spell) { spell.began_as = none }

    // A room that's added on the left becomes column 0.
    if change is :add_room(place) { @chosen = Place { ..place, column: max(place.column, 0) } }
    if change is :remove_room(_) { @chosen = next.house.start }
  }

  pub fn text_in(field: Field) -> Text { spell_in(field)?.text else field.text_in(@design) }

  pub fn type_in(field: Field, text: Str) {
    trimmed = unicode.trim(text)
    outcome = try_out(field.change_to(trimmed))
    var began_as = spell_in(field)?.began_as
    if @can_undo and began_as is some(first) and field.is_called_off(trimmed, first) {
      step_back()
      began_as = none
    } else if outcome is some(next) {
      if began_as is none or not @can_undo {
        begin_step()
        began_as = field.text_in(@design)
      }

      save(next)
    }

    @spell = Spell { field, text, began_as }
  }

  pub fn finish_typing() { @spell = none }

  fn spell_in(field: Field) -> Spell? {
    if @spell?.field == field { @spell } else { none }
  }

  pub fn take_back() {
    if not @can_undo { return }
    finish_typing()
    @refusal = ""
    step_back()
  }

  // The house as this change would leave it. It's none if that's no different, or if the change is
  // refused, and then `refusal` says why.
  fn try_out(change: Change) -> Design? {
    next = changed(@design, change) catch flaw {
      @refusal = words.explain_flaw(flaw)
      return none
    }

    @refusal = ""
    if next == @design { none } else { next }
  }

  fn begin_step() {
    if @design != @left_as { @history.clear() }
    @history.record(@design)
  }

  fn step_back() {
    var earlier = copy @design
    @history.undo(edit earlier)
    save(earlier)
  }

  fn save(next: Design) {
    @left_as = next
    shelf.save(entry.id, next)
  }
}

fn indoor_room(design: Design, place: Place) -> Room? {
  if design.house.is_garden(place) { none } else { design.house.room_at(place) }
}
