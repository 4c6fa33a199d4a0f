// Sounding a chord, and the switch that turns the sound off.
import icons { Icon }
import storage
import ./chord { Chord }
import ./synth { Speaker }
import ./voicing { Touch, voice }

live is_muted = storage.slot("piano-muted", false, on.outside_change: silence())

pub fn ring(chord: Chord, touch: Touch) {
  // What's struck is this chord: all of its notes, and no others.
  claim before Speaker.strike(tones) {
    tones.all(tone => chord.notes().has(tone.note))
      and chord.notes().all(note => tones.any(tone => tone.note == note))
  }

  if not @is_muted.value { Speaker.strike(voice(chord, touch)) }
}

pub fn silence() {
  claim before Speaker.strike(tones) { tones.is_empty() }

  Speaker.strike([])
}

fn toggle() {
  @is_muted.set(not @is_muted.value)
  silence()
}

pub view SoundSwitch() {
  <button
    class="ghost icon"
    aria-label={if @is_muted.value { "Turn sound on" } else { "Turn sound off" }}
    on.click={toggle()}
  >
    <Icon name={if @is_muted.value { icons.volume_x } else { icons.volume_2 }}/>
  </button>
}
