// Turns the script into sound. A sample is a number from -1 to 1.
import math { pi, tau }
import ./phones { Speaker }
import ./poses { Pose, Shape }
import ./script
import ./span { Span, samples_per_ms, seconds }
import ./voice { Noise, Voice }
import ./word { Word }

const room_noise = 0.0004

// The mouth moves slowly, so its filters are tuned once for this many samples.
const block_size = 16

pub fn recording() -> List<F64> {
  var noise = Noise(0)
  var samples = List.filled_by(script.length, _ => room_noise * noise.next())
  for word in script.words {
    for i, sample in say(word) { samples[word.span.start + i] += sample }
  }

  samples
}

// Returns the samples of the word's span.
fn say(word: Word) -> List<F64> {
  all = poses.poses(word)
  var voice = Voice(word.speaker, word.index + 1), sound = List<F64>()
  for at in word.span.start..word.span.end by block_size {
    next = all.partition_point(pose => pose.at <= at)
    pose = all[next - 1].toward(all[next], at)
    consonant = if at < word.nucleus.middle() { word.syllable.onset } else { word.syllable.coda }
    voice.narrow_at(consonant.place)
    voice.shape_mouth(pose.shape, is_breathy: pose.breath > pose.voice)
    pitch = pitch_at(word, at)
    is_creaky = word.delivery == :creaky and mishap_span(word).has(at)
    for _ in 0..block_size { sound.push(voice.next(pose, pitch, is_creaky)) }
  }

  set_peak(edit sound, if word.delivery == :whispered { 0.25 } else { 0.55 + 0.22 * whim(word) })
  if word.delivery == :squeak { add_squeak(edit sound, word) }
  sound
}

// Half a second of the vowel that has these two formants, whether or not any language uses it.
pub fn lone_vowel(speaker: Speaker, f1: F64, f2: F64) -> List<F64> {
  shape = Shape { f1, f2, f3: max(2450.0 * speaker.scale, f2 + 600.0) }
  size = 500 * samples_per_ms
  var voice = Voice(speaker, 1), sound = List<F64>()
  voice.shape_mouth(shape, is_breathy: false)
  for at in 0..size {
    part = F64(at) / F64(size)
    pose = Pose { at, shape, voice: min(4.0 * (pi * part).sin(), 1.0) }
    sound.push(voice.next(pose, speaker.pitch * (1.08 - 0.2 * part), false))
  }

  set_peak(edit sound, 0.6)
  sound
}

// The pitch rises a little and then falls, as it does in a word that's said by itself.
pub fn pitch_at(word: Word, at: Int) -> F64 {
  part = F64(at - word.span.start) / F64(word.span.size())
  contour = 1.0 + 0.11 * (pi * (0.1 + 1.3 * part)).sin() - 0.06 * part
  word.speaker.pitch * (0.92 + 0.1 * whim(word)) * contour
}

// A number from 0 to 1 that differs from each word to the next.
fn whim(word: Word) -> F64 { (F64(word.index) * 0.618).floor_mod(1.0) }

// A creak or a squeak lands on the middle of the vowel, which is where students measure first.
pub fn mishap_span(word: Word) -> Span {
  reach = (if word.delivery == :creaky { 50 } else { 32 }) * samples_per_ms
  Span { start: word.nucleus.middle() - reach, end: word.nucleus.middle() + reach }
}

// The squeak lies between the first two formants, so that a tracker takes it for one of them.
fn add_squeak(edit sound: [F64], word: Word) {
  shape = poses.target(word)
  frequency = (shape.f1 + shape.f2) / 2.0
  span = mishap_span(word)
  for i in 0..span.size() {
    swell = (pi * F64(i) / F64(span.size())).sin().sqrt()
    sound[span.start - word.span.start + i] += 0.2 * swell * (tau * frequency * seconds(i)).sin()
  }
}

fn set_peak(edit sound: [F64], peak: F64) {
  var loudest = 1e-9
  for sample in sound { loudest = max(loudest, sample.abs()) }
  for edit sample in sound { sample *= peak / loudest }
}
