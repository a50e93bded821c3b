// The rush of air and the splash, both made from filtered noise. It's off until it's asked for.
import browser
import icons { Icon }
import ./art/splash { splash_of }
import ./playback
import ./rules/naming { name_of }

const noise_samples = 22_050

var is_on = false

// A browser allows sound only after a click, so these are made when it's first turned on.
var audio: (AudioContext, AudioBuffer)? = none

pub view SoundButton() {
  <button class="ghost small" aria-label="Sound" aria-pressed={@is_on} on.click={toggle()}>
    <Icon name={if @is_on { icons.volume_2 } else { icons.volume_x }}/>
    <span class="wide-only">"Sound"</span>
  </button>
}

fn toggle() {
  @is_on = not @is_on
  if @audio is none and window.supports("AudioContext") { @audio = (AudioContext(), white_noise()) }
}

fn white_noise() -> AudioBuffer {
  buffer = AudioBuffer(length: noise_samples, sample_rate: noise_samples)
  samples = List.filled_by(noise_samples, _ => F32(Random.below(2001) - 1000) / 1000.0)
  buffer.copy_to_channel(Float32Array(samples), 0)
  buffer
}

live half_somersaults = name_of(playback.fall.flight).half_somersaults
live half_twists = name_of(playback.fall.flight).half_twists

// Each half turn swishes, so the player can count them by ear.
task swish_for_somersault {
  restart on @half_somersaults

  if playback.phase == :falling { hiss(pitch: 700.0, volume: 0.25, seconds: 0.35) }
}

task swish_for_twist {
  restart on @half_twists

  if playback.phase == :falling { hiss(pitch: 2200.0, volume: 0.12, seconds: 0.2) }
}

// A rip is short and high, and a flop is long and low.
task splash {
  run while playback.phase == :plunging

  mess = splash_of(playback.fall.flight).mess
  hiss(pitch: 3200.0 - 2500.0 * mess, volume: 0.3 + 0.6 * mess, seconds: 0.5 + 1.5 * mess)
}

// Plays a burst of noise that falls in pitch as it dies away.
fn hiss(pitch: F64 = 1000.0, volume: F64 = 0.2, seconds: F64 = 0.3) {
  if not @is_on { return }
  (context, noise) = @audio else return
  (start, end) = (context.current_time, context.current_time + seconds)
  source = AudioBufferSourceNode(context, buffer: noise, loop_value: true)
  filter = BiquadFilterNode(context, type: :bandpass)
  filter.frequency.set_value_at_time(pitch, start)
  filter.frequency.exponential_ramp_to_value_at_time(pitch / 2.5, end)
  loudness = GainNode(context)
  loudness.gain.set_value_at_time(0.001, start)
  loudness.gain.exponential_ramp_to_value_at_time(volume, start + 0.04)
  loudness.gain.exponential_ramp_to_value_at_time(0.001, end)
  source.connect(filter)
  filter.connect(loudness)
  loudness.connect(context.destination)
  source.start(start)
  source.stop(end)
}
