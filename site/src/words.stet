// What the page says when a move can't be made.
import ./house { Direction }
import ./moves { Refusal }
import ./notes

pub fn explain(refusal: Refusal) -> Text {
  match refusal {
    :hushed => "Hush! Somebody is asleep in here, so no key may be played."
    :missing_key(note) => "The piano has lost its {notes.name(note)}."
    :no_passage(direction) => dead_end(direction)
    :shut_door(mark) =>
      "That door is shut. It wants two notes {mark.with_noun("semitone", "semitones")} apart."
    :off_keyboard(shift) if shift > 0 =>
      "Those stairs would lift a note off the top of the keyboard."
    :off_keyboard(_) => "Those stairs would drop a note off the bottom of the keyboard."
    :already_out => "The piano is already in the garden."
  }
}

table dead_end(direction: Direction) -> Str {
  :left or :right => "That's a wall."
  :up             => "No stairs go up from here."
  :down           => "No stairs go down from here."
}
