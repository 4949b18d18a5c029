// A little wooden xylophone. Its scale has five notes, so whatever overlaps is in tune.
import browser
import storage
import ./scene/cues { Cue }

const lowest_pitch = 196.0
const semitones = [0, 2, 4, 7, 9]

// Notes are counted up the scale, and `gap` is the seconds between them.
data Phrase { notes: List<Int>, gap: F64 = 0.07, loudness: F64 = 0.14 }

live setting = storage.slot("sound", true)
pub live is_on = @setting.value

var audio: AudioContext? = none

pub fn toggle() { @setting.set(not @is_on) }

// Some browsers only let sound be started during a press, so each jump calls this.
pub fn wake() {
  if @audio is none and window.supports("AudioContext") { @audio = AudioContext() }
}

// A phone may not allow sound until a press finishes. A request that's refused is never answered,
// so the next mustn't wait for it.
pub action resume() {
  restart if running

  context = @audio else return
  if context.state is not :suspended | :interrupted { return }

  // The game goes on in silence, and the next press asks again.
  await context.resume() catch _ { return }
}

pub fn play(cue: Cue) {
  if not @is_on { return }
  context = @audio else return
  phrase = phrase_for(cue)
  for beat, note in phrase.notes {
    strike(context, pitch_of(note), context.current_time + F64(beat) * phrase.gap, phrase.loudness)
  }
}

fn phrase_for(cue: Cue) -> Phrase {
  match cue {
    :leap => Phrase { notes: [3, 5] }
    :glint(height) => Phrase { notes: [4 + (height / 55).clamp(0, 15)], loudness: 0.03 }
    :landing => Phrase { notes: [0, 8], gap: 0.02 }
    :spice => Phrase { notes: [12, 13, 15], gap: 0.06, loudness: 0.09 }
    :fall => Phrase { notes: [4, 2, 1], gap: 0.14, loudness: 0.1 }
    :supper => Phrase { notes: [5, 7, 8, 10, 9, 10, 12, 15], gap: 0.11 }
  }
}

fn pitch_of(note: Int) -> F64 {
  lowest_pitch * (F64(note / 5) + F64(semitones[note % 5]) / 12.0).exp2()
}

expect pitch_of(10) == 784.0

fn strike(context: AudioContext, pitch: F64, start: F64, loudness: F64) {
  tone = OscillatorNode(context, frequency: pitch, type: :triangle)
  volume = GainNode(context, gain: 0.0)
  volume.gain.set_value_at_time(0.0, start)
  volume.gain.linear_ramp_to_value_at_time(loudness, start + 0.006)
  volume.gain.exponential_ramp_to_value_at_time(0.0005, start + 0.5)
  tone.connect(volume)
  volume.connect(context.destination)
  tone.start(start)
  tone.stop(start + 0.5)
}
