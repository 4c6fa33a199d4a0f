// The timing of a route when it's played back.
import ./journey { Journey }

pub const beat_ms = 300
const beats_to_a_bar = 4

// For `hold_ms`, show the piano as it was after `step_count` steps. A bar starts with a new chord.
pub data Frame { step_count: Int, starts_bar: Bool, hold_ms: Int }

// Every chord gets one bar, so that the progression keeps time. The rolls through doors that were
// made with a chord share its bar.
pub fn frames(journey: Journey) -> List<Frame> {
  bars = journey.progression()
  var found = List<Frame>()
  for i, bar in bars {
    end = bars.get(i + 1)?.step_count else journey.steps.size + 1
    hold_ms = beat_ms * beats_to_a_bar / (end - bar.step_count)
    for step_count in bar.step_count..end {
      found.push(Frame { step_count, starts_bar: step_count == bar.step_count, hold_ms })
    }
  }

  found
}
