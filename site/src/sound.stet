// The sounds of paper, which are all made from filtered noise.
import browser
import random
import storage
import ./game { Move }

const sample_rate = 22_050

live muted = storage.slot("muted", false)
pub live is_on = not @muted.value

var audio: AudioContext? = none

// Times are in seconds.
data Rustle { pitch: F64, volume: F64, length: F64, delay: F64 = 0.0 }

pub fn toggle() { @muted.set(@is_on) }

fn rustles(move: Move) -> List<Rustle> {
  match move {
    :slide(_, :tuck) => [Rustle { pitch: 2400.0, volume: 0.25, length: 0.25 }]
    :slide(_, :withdraw) => [Rustle { pitch: 3600.0, volume: 0.2, length: 0.25 }]
    :clamp(_) =>
      [0.0, 0.08, 0.16].map(delay => Rustle { pitch: 900.0, volume: 0.5, length: 0.05, delay })

    // The rip is timed for the moment when books.css flings the books apart.
    :pull => [
      Rustle { pitch: 160.0, volume: 0.9, length: 1.0 },
      Rustle { pitch: 1700.0, volume: 0.6, length: 0.7, delay: 0.7 },
    ]
  }
}

// A browser allows sound only after a click or a key press, so call this from a player's own move.
pub fn wake() {
  if @is_on and @audio is none and window.supports("AudioContext") { @audio = AudioContext() }
}

pub fn play(move: Move) {
  if not @is_on { return }
  context = @audio else return
  for rustle in rustles(move) { schedule(context, rustle) }
}

fn schedule(context: AudioContext, rustle: Rustle) {
  start = context.current_time + rustle.delay
  source = AudioBufferSourceNode(context, buffer: noise())
  filter = BiquadFilterNode(context, type: :bandpass, frequency: rustle.pitch)
  volume = GainNode(context)
  volume.gain.set_value_at_time(rustle.volume, start)
  volume.gain.exponential_ramp_to_value_at_time(0.005, start + rustle.length)
  source.connect(filter)
  filter.connect(volume)
  volume.connect(context.destination)
  source.start(start)
  source.stop(start + rustle.length)
}

// One second of white noise.
fn noise() -> AudioBuffer {
  var rng = random.new(1), samples = List<F32>()
  for _ in 0..sample_rate { samples.push(F32(2.0 * rng.float() - 1.0)) }
  buffer = AudioBuffer(length: sample_rate, sample_rate: sample_rate)
  buffer.copy_to_channel(samples, 0)
  buffer
}
