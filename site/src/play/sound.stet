// The game's sounds, all made on the spot: the wind, and a few notes.
import browser
import random

data Speaker { context: AudioContext, wind_pitch: BiquadFilterNode, wind_volume: GainNode }

var speaker: Speaker? = none

// A browser only allows sound to start from a click or a key press.
pub fn wake() {
  if @speaker is not none or not window.supports("AudioContext") { return }
  context = AudioContext()
  var rng = random.new(1)
  hiss = AudioBuffer(length: 88_200, sample_rate: 44_100)
  hiss.copy_to_channel(List.filled_by(88_200, _ => F32(rng.float() * 2.0 - 1.0)), 0)

  wind = AudioBufferSourceNode(context, buffer: hiss, loop_value: true)
  wind_pitch = BiquadFilterNode(context, type: :lowpass, frequency: 400)
  wind_volume = GainNode(context, gain: 0)
  wind.connect(wind_pitch)
  wind_pitch.connect(wind_volume)
  wind_volume.connect(context.destination)
  wind.start()
  @speaker = Speaker { context, wind_pitch, wind_volume }
}

// The wind dies away by itself, unless this is called again soon.
pub fn blow(speed: F64) {
  out = @speaker else return
  now = out.context.current_time
  out.wind_pitch.frequency.set_target_at_time(120.0 + 7.0 * speed * speed, now, 0.08)
  out.wind_volume.gain.cancel_scheduled_values(now)
  out.wind_volume.gain.set_target_at_time(0.016 * speed, now, 0.08)
  out.wind_volume.gain.set_target_at_time(0.0, now + 0.25, 0.1)
}

// Each pass rings one step higher up a pentatonic scale.
pub fn chime(step: Int) { ring(note(step), note(step), 0.0) }

pub fn fanfare() {
  for i, step in [0, 2, 3, 5] { ring(note(step), note(step), F64(i) * 0.09) }
}

pub fn groan() { ring(330.0, 200.0, 0.0) }

pub fn thud() { ring(150.0, 35.0, 0.0, volume: 0.5) }

fn note(step: Int) -> F64 {
  semitones = [0, 2, 4, 7, 9][step % 5] + 12 * (step / 5)
  523.25 * (F64(semitones) / 12.0).exp2()
}

expect note(0) == 523.25 and note(5) == 1046.5

fn ring(from: F64, to: F64, delay: F64, volume: F64 = 0.14) {
  context = @speaker?.context else return
  start = context.current_time + delay
  tone = OscillatorNode(context, type: :triangle)
  tone.frequency.set_value_at_time(from, start)
  tone.frequency.exponential_ramp_to_value_at_time(to, start + 0.25)
  fade = GainNode(context, gain: 0)
  fade.gain.set_value_at_time(volume, start)
  fade.gain.exponential_ramp_to_value_at_time(0.001, start + 0.55)
  tone.connect(fade)
  fade.connect(context.destination)
  tone.start(start)
  tone.stop(start + 0.6)
}
