// Makes the game's sounds from tones and noise.
import browser
import random

pub type Sound = knot | breath | heartbeat | daylight

pub fn make(context: AudioContext, sound: Sound) {
  match sound {
    :knot => for (delay, pitch) in [(0.0, 520.0), (0.07, 780.0)] {
      tone(context, delay, pitch, 0.14, 0.12)
    }
    :breath => {
      hiss(context, 0.0, 1700.0, 1.2, 0.035)
      hiss(context, 1.4, 330.0, 1.6, 0.16)
    }
    :heartbeat => for delay in [0.0, 0.17, 0.77, 0.94, 1.54, 1.71] {
      tone(context, delay, 74.0, 0.2, 0.5)
    }
    :daylight => for i, pitch in [261.6, 392.0, 523.3, 659.3, 784.0] {
      tone(context, F64(i) * 0.16, pitch, 2.4, 0.09)
    }
  }
}

fn tone(context: AudioContext, delay: F64, pitch: F64, seconds: F64, loudness: F64) {
  start = context.current_time + delay
  wave = OscillatorNode(context, frequency: pitch, type: :triangle)
  wave.connect(swell(context, start, 0.01, seconds, loudness))
  wave.start(start)
  wave.stop(start + seconds)
}

fn hiss(context: AudioContext, delay: F64, pitch: F64, seconds: F64, loudness: F64) {
  start = context.current_time + delay
  var rng = random.new(1)
  samples = List.filled_by(16_000, _ => F32(rng.float() * 2.0 - 1.0))
  buffer = context.create_buffer(1, samples.size, 8000.0)
  buffer.copy_to_channel(samples, 0)

  noise = AudioBufferSourceNode(context, buffer: buffer)
  filter = BiquadFilterNode(context, type: :bandpass, frequency: pitch)
  noise.connect(filter)
  filter.connect(swell(context, start, seconds * 0.4, seconds, loudness))
  noise.start(start)
  noise.stop(start + seconds)
}

// A way to the speakers that gets loud, and then dies away.
fn swell(context: AudioContext, start: F64, rise: F64, seconds: F64, loudness: F64) -> GainNode {
  volume = GainNode(context, gain: 0.0)
  volume.gain.set_value_at_time(0.0, start)
  volume.gain.linear_ramp_to_value_at_time(loudness, start + rise)
  volume.gain.exponential_ramp_to_value_at_time(0.001, start + seconds)
  volume.connect(context.destination)
  volume
}
