// A piano's sound, made from oscillators with Web Audio.
import browser
import random
import ./voicing { Tone, frequency }

// The page's only way to make sound, so that a test can listen in its place.
pub port Speaker {
  // Damps whatever is ringing, and strikes these tones. With none, it falls silent.
  strike(tones: List<Tone>)
}

pub data WebSpeaker {}

pub WebSpeaker is Speaker {
  fn strike(self, tones: List<Tone>) { strike_chord(tones) }
}

const ring_seconds = 7.0

// The strength of each harmonic, after the constant term.
const harmonics = [0.0, 1.0, 0.55, 0.3, 0.2, 0.11, 0.07, 0.03, 0.03, 0.015, 0.01]

data Studio { context: AudioContext, input: AudioNode, wave: PeriodicWave }

// A browser allows sound only after a click or a key press, so this is made for the first chord.
var studio: Studio? = none

// The chord that's ringing passes through this, which lets the next one damp it.
var damper: GainNode? = none

fn strike_chord(tones: [Tone]) {
  if @studio is none and not tones.is_empty() and window.supports("AudioContext") {
    @studio = build_studio()
  }

  Studio { context, input, wave } = @studio else return
  if context.state != :running { wake(context) }

  // The clock runs on while the strings are set up, so it's read once to keep them in step.
  now = context.current_time
  if @damper is some(ringing) { ringing.gain.set_target_at_time(0.0, now, 0.04) }

  output = GainNode(context)
  output.connect(input)
  @damper = output
  for tone in tones { strike_string(context, wave, output, tone, now) }
}

// A phone suspends the sound when the page is put away.
action wake(context: AudioContext) {
  overlap if running

  // If the browser refuses, the game goes on in silence and the next chord asks again.
  await context.resume() catch _ {}
}

// If the browser refuses, the game goes on in silence and the next chord asks again.
fn build_studio() -> Studio? {
  context = AudioContext() catch _ { return none }
  limiter = DynamicsCompressorNode(context, threshold: -10, ratio: 8)
  limiter.connect(context.destination)

  input = GainNode(context, gain: 0.17)
  hall = ConvolverNode(context, buffer: echo(context))
  wetness = GainNode(context, gain: 0.35)
  input.connect(limiter)
  input.connect(hall)
  hall.connect(wetness)
  wetness.connect(limiter)
  Studio { context, input, wave: PeriodicWave(context, imag: harmonics) }
}

// The echo of an empty house, which is a burst of noise that dies away.
fn echo(context: AudioContext) -> AudioBuffer {
  length = (context.sample_rate * 1.4).to_int() else panic("a sample rate is a number")
  buffer = context.create_buffer(2, length, context.sample_rate)
  var noise = random.new(88)
  for channel in 0..2 {
    samples = List.filled_by(length, i => {
      fade = (-7.0 * F64(i) / F64(length)).exp()
      F32((noise.float() - 0.5) * fade)
    })

    buffer.copy_to_channel(samples, channel)
  }

  buffer
}

// A hammered string starts loud and bright, drops quickly, and then lingers as it darkens.
fn strike_string(
  context: AudioContext,
  wave: PeriodicWave,
  output: AudioNode,
  tone: Tone,
  now: F64,
) {
  pitch = frequency(tone.note)

  // The delay is a whole number of cycles. Otherwise a note that's struck twice in one chord could
  // cancel itself out, and leave only the octave above.
  cycles = (pitch * F64(tone.delay_ms) / 1000.0).round()
  start = now + 0.01 + cycles / pitch

  volume = GainNode(context, gain: 0)
  volume.gain.set_value_at_time(0.0, start)
  volume.gain.linear_ramp_to_value_at_time(tone.loudness, start + 0.005)
  volume.gain.exponential_ramp_to_value_at_time(tone.loudness * 0.4, start + 0.35)
  volume.gain.exponential_ramp_to_value_at_time(0.001, start + ring_seconds)
  volume.connect(output)

  brightness = BiquadFilterNode(context, type: :lowpass, q: -3)
  brightness.frequency.set_value_at_time(pitch * (4.0 + 8.0 * tone.loudness), start)
  brightness.frequency.set_target_at_time(pitch * 2.2, start, 0.5)
  brightness.connect(volume)

  // Two strings that are a little out of tune with each other beat slowly, as a piano's do. One is
  // weaker, or they would cancel out at each beat.
  for (cents, strength) in [(0, 1.5), (3, 0.4)] {
    string = OscillatorNode(context, frequency: pitch, periodic_wave: wave)
    string.detune.set_value_at_time(cents + tone.slide * 100, start)
    string.detune.linear_ramp_to_value_at_time(cents, start + 0.22)
    level = GainNode(context, gain: strength)
    string.connect(level)
    level.connect(brightness)
    string.start(start)
    string.stop(start + ring_seconds)
  }
}
