// Each finished sign sounds like a drop falling in the bucket. The notes are pentatonic, so a busy
// square plays a tune of its own.
import browser
import storage
import ./rules/kinds { Kind }

live setting = storage.slot("sound", true)
pub live is_on = @setting.value

var audio: AudioContext? = none

table pitch(kind: Kind) -> F64 {
  :hush   => 293.66
  :canopy => 349.23
  :gather => 392.0
  :spring => 440.0
  :pupil  => 523.25
  :echo   => 587.33
  :crane  => 783.99
}

pub fn toggle() {
  @setting.set(not @is_on)
  prepare()
}

// A browser only lets sound start during a click or a key press, so call this from one.
pub fn prepare() {
  if @is_on and @audio is none and window.supports("AudioContext") { @audio = AudioContext() }
}

pub fn drip(kind: Kind) {
  if not @is_on or not Window.is_visible() { return }
  context = @audio else return
  now = context.current_time
  tone = OscillatorNode(context, type: :sine)
  tone.frequency.set_value_at_time(0.75 * pitch(kind), now)
  tone.frequency.exponential_ramp_to_value_at_time(pitch(kind), now + 0.04)
  volume = GainNode(context)
  volume.gain.set_value_at_time(0.001, now)
  volume.gain.exponential_ramp_to_value_at_time(0.1, now + 0.015)
  volume.gain.exponential_ramp_to_value_at_time(0.001, now + 1.2)
  tone.connect(volume)
  volume.connect(context.destination)
  tone.start(now)
  tone.stop(now + 1.2)
}
