// Plays the cues, unless the player has turned the sound off.
import browser
import storage
import ./cues { Cue }

live muted = storage.slot("muted", false)
pub live is_on = not @muted.value

var audio: AudioContext? = none

pub fn toggle() { @muted.set(@is_on) }

// A browser allows sound only if it's set up during a press, so every press calls this.
pub fn wake() {
  if @audio is none and window.supports("AudioContext") { @audio = AudioContext() }
}

pub fn play(cue: Cue) {
  if not @is_on { return }
  context = @audio else return
  (start, end) = (context.current_time, context.current_time + cue.length)
  tone = OscillatorNode(context, type: if cue.is_harsh { :sawtooth } else { :triangle })
  tone.frequency.set_value_at_time(cue.from, start)
  tone.frequency.exponential_ramp_to_value_at_time(cue.to, end)
  volume = GainNode(context)
  volume.gain.set_value_at_time(cue.volume, start)
  volume.gain.exponential_ramp_to_value_at_time(0.001, end)
  tone.connect(volume)
  volume.connect(context.destination)
  tone.start(start)
  tone.stop(end)
}
