// What the page says about the piano's moves, and about a builder's changes.
import ./design { Flaw }
import ./house { Direction, House, Place }
import ./moves { Move, Position, Refusal, attempt }
import ./notes

pub fn explain(refusal: Refusal) -> Text {
  match refusal {
    :hushed => "Hush! Somebody is asleep in here, so no key may be played."
    :missing_key(note) => "The piano has lost its {notes.name(note)}."
    :no_passage(direction) => dead_end(direction)
    :shut_door(mark) => "That door is shut. It wants two notes {semitones(mark)} apart."
    :off_keyboard(shift) if shift > 0 =>
      "Those stairs would lift a note off the top of the keyboard."
    :off_keyboard(_) => "Those stairs would drop a note off the bottom of the keyboard."
    :already_out => "The piano is already in the garden."
  }
}

table dead_end(direction: Direction) -> Str {
  :left or :right => "That's a wall."
  :up             => "No stairs go up from here."
  :down           => "No stairs go down from here."
}

// Why a room on another floor can't be reached. If it's straight above or below, the stairs may be
// the reason.
pub fn no_way_to(house: House, from: Position, place: Place) -> Text {
  if house.is_garden(from.place) { return explain(:already_out) }
  for direction in Direction.all {
    if from.place.toward(direction) == place
        and attempt(house, from, :roll(direction)) is :refused(why) {
      return explain(why)
    }
  }

  "This chord can't take the piano there."
}

// What's worth saying about a move that was made, which is often nothing.
pub fn describe(house: House, before: Position, after: Position) -> Text {
  shift = after.chord.newest - before.chord.newest
  if house.is_garden(after.place) {
    "The piano is out!"
  } else if house.room_at(after.place)?.loose_key is some(note) and not before.keys.has(note) {
    "The piano found its {notes.name(note)}."
  } else if after.place.floor > before.place.floor {
    "The whole chord rose by {semitones(shift)}."
  } else if after.place.floor < before.place.floor {
    "The whole chord fell by {semitones(-shift)}."
  } else if house.is_hushed(after.place) {
    "Somebody is asleep in here. The piano holds its chord."
  } else {
    ""
  }
}

// Gives away the first move of the best route that's left, and says what that route comes to.
pub fn advise(route: [Move], notes_played: Int, par: Int) -> Text {
  advice = match route[0] {
    :play(note) => "Play {notes.name(note)}."
    :roll(direction) => "{roll_label(direction)}."
  }

  total = notes_played + route.count(move => move is :play(_))
  if total <= par {
    return "{advice} You can still get out in {par.with_noun("note", "notes")} in all."
  }

  "{advice} That gets you out in {total.with_noun("note", "notes")} in all, but for {par} you'd have to undo."
}

pub table roll_label(direction: Direction) -> Str {
  :left  => "Roll left"
  :right => "Roll right"
  :up    => "Roll upstairs"
  :down  => "Roll downstairs"
}

pub fn verdict(note_count: Int, par: Int) -> Text {
  if note_count <= par { return "Out in the garden, and not a note wasted." }
  "Out in the garden! There's a way with {(note_count - par).with_noun("note", "notes")} fewer."
}

pub table explain_flaw(flaw: Flaw) -> Str {
  :bad_name              => "A name has 1 to 30 characters."
  :bad_tip               => "A tip is one line of up to 120 characters."
  :too_wide              => "A house is at most four rooms across."
  :too_high              => "A house is at most three floors high, counting its cellar."
  :too_deep              => "A house can go only one cellar deep."
  :nothing_on_the_ground => "A house needs a room on the ground."
  :no_starting_room      => "The piano starts in that room, so it can't be removed."
  :leads_nowhere         => "A door or a staircase has to lead somewhere."
  :too_many_loose_keys   => "At most three lost keys can lie about."
  :key_is_not_lost       => "A key can't both be on the piano and lie in a room."
  :key_lies_twice        => "That key is already lying in another room."
  :key_at_the_start      => "No key can lie in the room where the piano starts."
  :misdrawn              => "A house can't be laid out that way."
}

fn semitones(count: Int) -> Text { count.with_noun("semitone", "semitones") }
