// A real meter clicks in the hydrographer's headset at each turn of its cups.
import browser

pub var is_on = false
var audio: AudioContext? = none

// A browser only allows sound after a click or a key press, so this is where it's set up.
pub fn toggle() {
  @is_on = not @is_on
  if @audio is none and window.supports("AudioContext") { @audio = AudioContext() }
  click()
}

pub fn click() {
  if not @is_on { return }
  context = @audio else return
  now = context.current_time
  tone = OscillatorNode(context, frequency: 1400.0, type: :square)
  volume = GainNode(context)
  volume.gain.set_value_at_time(0.08, now)
  volume.gain.exponential_ramp_to_value_at_time(0.001, now + 0.012)
  tone.connect(volume)
  volume.connect(context.destination)
  tone.start(now)
  tone.stop(now + 0.012)
}
