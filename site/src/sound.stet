// Plays notes, unless the sound has been turned off.
import browser
import storage
import ./tune { Note }

live muted = storage.slot("muted", false)

pub live is_on = not @muted.value

// A browser allows sound only after a click or a key press, so this is made for the first note.
var audio: AudioContext? = none

const middle_c = 261.63

pub fn toggle() { @muted.set(@is_on) }

pub fn play(notes: [Note], beat_seconds: F64) {
  if not @is_on or notes.is_empty() { return }
  if @audio is none and window.supports("AudioContext") { @audio = AudioContext() }
  context = @audio else return
  for note in notes {
    strike(context, note, context.current_time + note.delay * beat_seconds)
  }
}

fn strike(context: AudioContext, note: Note, start: F64) {
  (loudness, seconds) = if note.is_chime { (0.09, 0.45) } else { (0.04, 0.09) }
  frequency = middle_c * F64(2).pow(F64(note.pitch) / 12.0)
  tone = OscillatorNode(context, frequency: frequency, type: :triangle)
  volume = GainNode(context)
  volume.gain.set_value_at_time(loudness, start)
  volume.gain.exponential_ramp_to_value_at_time(0.001, start + seconds)
  tone.connect(volume)
  volume.connect(context.destination)
  tone.start(start)
  tone.stop(start + seconds)
}
