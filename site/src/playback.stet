// The timing of a route when it's played back.
import ./journey { Journey, cause_of }

pub const beat_ms = 300
const beats_to_a_bar = 4

// For `hold_ms`, show the piano as it was after `step_count` steps. A bar starts with a new chord.
pub data Frame { step_count: Int, starts_bar: Bool, hold_ms: Int }

// The route opens with a chord, and each note and flight of stairs makes another.
spec fn is_new_chord(journey: Journey, step_count: Int) -> Bool {
  step_count == 0 or cause_of(journey.steps[step_count - 1].move) is not none
}

// Every chord gets one bar, so that the progression keeps time. The rolls through doors that were
// made with a chord share its bar.
pub fn frames(journey: Journey) -> List<Frame> {
  // Every step is shown, once and in order.
  claim result.size == journey.steps.size + 1
  claim every i, frame in result { frame.step_count == i }

  claim every i, frame in result { frame.starts_bar == is_new_chord(journey, i) }

  bars = journey.progression()
  var found = List<Frame>()
  for i, bar in bars {
    end = bars.get(i + 1)?.step_count else journey.steps.size + 1

    // A bar begins with a new chord, and the rest of its steps are doors.
    prove is_new_chord(journey, bar.step_count)
    prove every at in bar.step_count + 1..end { not is_new_chord(journey, at) }
    hold_ms = beat_ms * beats_to_a_bar / (end - bar.step_count)
    for step_count in bar.step_count..end {
      invariant found.size == step_count
      invariant every at, frame in found { frame.starts_bar == is_new_chord(journey, at) }

      found.push(Frame { step_count, starts_bar: step_count == bar.step_count, hold_ms })
    }
  }

  found
}

// In playback, the keyboard never changes to a chord that isn't struck.
pub proof fn every_change_of_chord_is_struck(journey: Journey, count: Size) {
  require 1 <= count <= journey.steps.size

  claim if frames(journey) returns shown and not shown[count].starts_bar {
    journey.position_at(count).chord == journey.position_at(count - 1).chord
  }
}
