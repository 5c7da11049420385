// Each coin rings at its own pitch as it lands, and one that falls short goes plop.
import browser
import storage
import ./rules/coins { Coin }
import ./rules/money { Toss }

const seconds_in_the_air = 0.76

live wanted = storage.slot("sound", true)
pub live is_on = @wanted.value

// A browser allows sound only after a click or a key press, so this is made for the first toss.
var audio: AudioContext? = none

// These are notes of a pentatonic scale, so any handful is in tune.
table pitch(coin: Coin) -> F64 {
  :one    => 2093.0
  :two    => 1760.0
  :holed  => 784.0
  :five   => 1568.0
  :ten    => 1318.5
  :twenty => 1046.5
}

pub fn toggle() { @wanted.set(not @is_on) }

pub fn play(toss: Toss) {
  if not @is_on { return }
  caught = toss.caught().list()
  for i, coin in caught {
    delay = seconds_in_the_air + 0.2 * F64(i) / F64(caught.size)
    note(pitch(coin), pitch(coin), delay, seconds: if coin == :holed { 2.5 } else { 0.5 })
  }

  if toss.short is not none { note(180.0, 700.0, seconds_in_the_air, seconds: 0.18) }
}

fn note(from_pitch: F64, to_pitch: F64, delay: F64, seconds: F64) {
  if @audio is none and window.supports("AudioContext") { @audio = AudioContext() }
  context = @audio else return
  start = context.current_time + delay
  tone = OscillatorNode(context)
  tone.frequency.set_value_at_time(from_pitch, start)
  tone.frequency.exponential_ramp_to_value_at_time(to_pitch, start + seconds)
  volume = GainNode(context)
  volume.gain.set_value_at_time(0.08, start)
  volume.gain.exponential_ramp_to_value_at_time(0.001, start + seconds)
  tone.connect(volume)
  volume.connect(context.destination)
  tone.start(start)
  tone.stop(start + seconds)
}
