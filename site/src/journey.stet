// The route that the piano has taken through a house so far.
import ./chord { Chord }
import ./house { House }
import ./moves { Move, Position, Refusal, attempt, starting_position }

pub data Step { move: Move, to: Position }

// Other files can't write the steps, so whatever the page does, a journey follows the rules.
pub type Journey { pub readonly house: House, pub readonly steps: List<Step> }
  claim every i, step in @steps {
    attempt(@house, position_after(@house, @steps, i), step.move) == :moved(step.to)
  }
  // Only a note or a flight of stairs changes the chord.
  claim every i, step in @steps {
    cause_of(step.move) is not none or step.to.chord == position_after(@house, @steps, i).chord
  }

fn position_after(house: House, steps: [Step], count: Int) -> Position {
  if count == 0 { starting_position(house) } else { steps[count - 1].to }
}

pub fn Journey.new(take house: House) -> Journey {
  // The piano starts where the house says, with its chord and with no other keys.
  claim result.house == house and result.steps.is_empty()
  claim result.position() == Position { place: house.start, chord: house.chord, keys: house.keys }

  Journey { house, steps: [] }
}

// Where the piano was once it had taken that many steps.
pub fn Journey.position_at(self, count: Int) -> Position { position_after(@house, @steps, count) }

pub fn Journey.position(self) -> Position { @position_at(@steps.size) }

pub fn Journey.is_over(self) -> Bool { @house.is_garden(@position().place) }

pub fn Journey.notes_played(self) -> Size { @steps.count(step => step.move is :play(_)) }

// Makes the move, or returns why it can't be made.
pub fn Journey.make(edit self, move: Move) -> Refusal? {
  claim match attempt(old @house, old @position(), move) {
    :moved(to) => result is none and @steps == old @steps + [Step { move, to }]
    :refused(why) => result == some(why) and identical(self, old self)
  }

  claim identical(@house, old @house)

  // Only a note that sounds is counted, so rolling and mistakes are free.
  claim @notes_played()
    == old @notes_played() + (if result is none and move is :play(_) { 1 } else { 0 })

  match attempt(@house, @position(), move) {
    :moved(to) => @steps.push(Step { move, to })
    :refused(why) => return why
  }

  none
}

pub fn Journey.undo(edit self) {
  claim @steps == (old @steps)[..max((old @steps).size - 1, 0)]
  claim identical(@house, old @house)

  _ = @steps.pop()
}

// What brought a chord about.
pub type Cause = opening | note | stairs_up | stairs_down

// One chord of the progression. It began once the piano had taken `step_count` steps.
pub data Bar { key step_count: Int, chord: Chord, cause: Cause }

// Rolling through a door leaves the chord as it was, so it has no cause.
pub table cause_of(move: Move) -> Cause? {
  :play(_)     => :note
  :roll(:up)   => :stairs_up
  :roll(:down) => :stairs_down
  :roll(_)     => none
}

spec fn only_doors(steps: [Step], from: Int, to: Int) -> Bool {
  every i in from..to { cause_of(steps[i].move) is none }
}

// The route as a chord progression: the opening chord, and one for each note and flight of stairs.
pub fn Journey.progression(self) -> List<Bar> {
  claim result.size == 1 + @steps.count(step => cause_of(step.move) is not none)
  claim every bar in result {
    0 <= bar.step_count <= @steps.size and bar.chord == @position_at(bar.step_count).chord
  }

  claim every i in 1..result.size { result[i - 1].step_count < result[i].step_count }

  // It opens at the start, and each later bar names the move that brought it about.
  claim result[0].step_count == 0 and result[0].cause == :opening
  claim every bar in result[1..] {
    bar.step_count > 0 and cause_of(@steps[bar.step_count - 1].move) == some(bar.cause)
  }

  // No note or flight of stairs is left out, between two bars or after the last.
  claim every i in 1..result.size {
    only_doors(@steps, result[i - 1].step_count, result[i].step_count - 1)
  }

  claim only_doors(@steps, result[result.size - 1].step_count, @steps.size)

  var bars: List<Bar> = [Bar { step_count: 0, chord: @house.chord, cause: :opening }]
  for i, step in @steps {
    if cause_of(step.move) is some(cause) {
      bars.push(Bar { step_count: i + 1, chord: step.to.chord, cause })
    }
  }

  bars
}

// So the progression leaves out no change of chord.
pub proof fn only_a_cause_changes_the_chord(house: House, from: Position, move: Move) {
  claim if cause_of(move) is none and attempt(house, from, move) is :moved(to) {
    to.chord == from.chord
  }
}

// A move is called a flight up just when it climbs, which raises the chord, and likewise down.
pub proof fn a_cause_says_which_way(house: House, from: Position, move: Move) {
  claim if attempt(house, from, move) is :moved(to) {
    (cause_of(move) == Cause.stairs_up) == (to.place.floor > from.place.floor)
      and (cause_of(move) == Cause.stairs_down) == (to.place.floor < from.place.floor)
      and (cause_of(move) != Cause.stairs_up or to.chord.newest > from.chord.newest)
      and (cause_of(move) != Cause.stairs_down or to.chord.newest < from.chord.newest)
  }
}
