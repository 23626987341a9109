// The game's sounds. Good steps climb a pentatonic scale, so a well trodden patch makes a tune.
import browser
import ./rules/potato { Patch }
import ./rules/season { Outcome }
import ./saved_progress

// A minor, in hertz.
const scale = [293.66, 329.63, 392.0, 440.0, 523.25, 587.33, 659.25, 783.99, 880.0]

// A browser allows sound only after a click or a key press, so this is made for the first note.
var audio: AudioContext? = none

pub fn step(patch: Patch, outcome: Outcome) {
  drum(120.0)
  match outcome {
    :good(steps_left) => pipe(patch % 5 + 3 - min(steps_left, 3))
    :forgiven => pipe(patch % 5)
    :cracked => play(:square, 1900.0, 700.0, volume: 0.05, seconds: 0.08)
    :bruised | :crushed => play(:sawtooth, 130.0, 70.0, volume: 0.12, seconds: 0.2)
  }
}

pub fn gather(delay: F64) {
  for knock in 0..3 {
    drum(200.0 + 40.0 * F64(knock), delay: delay + 0.65 + 0.13 * F64(knock))
  }
}

pub fn sunrise() { phrase([3, 4, 6]) }

pub fn sunset() { phrase([6, 4, 3, 1]) }

pub fn harvest_home(delay: F64) { phrase([3, 4, 5, 6, 7, 6, 8], delay: delay + 1.2) }

fn phrase(notes: [Int], delay: F64 = 0.0) {
  for beat, note in notes { pipe(note, delay: delay + 0.17 * F64(beat)) }
}

// A pipe's note starts a little flat.
fn pipe(note: Int, delay: F64 = 0.0) {
  play(:triangle, 0.97 * scale[note], scale[note], volume: 0.16, seconds: 0.55, delay: delay)
}

fn drum(pitch: F64, delay: F64 = 0.0) {
  play(:sine, pitch, 0.45 * pitch, volume: 0.25, seconds: 0.14, delay: delay)
}

fn play(wave: OscillatorType, from: F64, to: F64, volume: F64, seconds: F64, delay: F64 = 0.0) {
  if not saved_progress.has_sound { return }
  if @audio is none and window.supports("AudioContext") { @audio = AudioContext() }
  context = @audio else return

  start = context.current_time + delay
  tone = OscillatorNode(context, type: wave)
  tone.frequency.set_value_at_time(from, start)
  tone.frequency.exponential_ramp_to_value_at_time(to, start + 0.08)
  loudness = GainNode(context)
  loudness.gain.set_value_at_time(0.001, start)
  loudness.gain.exponential_ramp_to_value_at_time(volume, start + 0.012)
  loudness.gain.exponential_ramp_to_value_at_time(0.001, start + seconds)
  tone.connect(loudness)
  loudness.connect(context.destination)
  tone.start(start)
  tone.stop(start + seconds)
}
