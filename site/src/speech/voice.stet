// A source and filter synthesizer, after Klatt (1980). The larynx buzzes or breathes, and a chain
// of resonators shapes that into a vowel.
import math { pi, tau }
import ./phones { Place, Speaker }
import ./poses { Pose, Shape }
import ./span { sample_rate }

const rate = F64(sample_rate)

// One resonance, as a filter with two poles. It leaves the lowest frequencies as they are.
type Resonator { gain: F64 = 1.0, b: F64 = 0.0, c: F64 = 0.0, last: F64 = 0.0, before: F64 = 0.0 }

fn Resonator.tune(edit self, frequency: F64, bandwidth: F64) {
  radius = (-pi * bandwidth / rate).exp()
  @b = 2.0 * radius * (tau * frequency / rate).cos()
  @c = -radius * radius
  @gain = 1.0 - @b - @c
}

fn Resonator.pass(edit self, input: F64) -> F64 {
  output = @gain * input + @b * @last + @c * @before
  @before = @last
  @last = output
  output
}

// White noise from a fixed seed. `random` has better numbers, but a page needs millions of these,
// and its 64-bit arithmetic is slow in JavaScript.
pub type Noise { state: u32 }

pub fn Noise.new(seed: Int) -> Noise { Noise { state: (u32.wrap(seed) *% 2_654_435_761) | 1 } }

// Returns a number from -1 to 1.
pub fn Noise.next(edit self) -> F64 {
  @state ^= @state <<% 13
  @state ^= @state >> 17
  @state ^= @state <<% 5
  F64(@state) / 2_147_483_648.0 - 1.0
}

pub type Voice {
  speaker: Speaker,
  noise: Noise,
  tract: List<Resonator>,
  hisser: Resonator = Resonator {},
  hiss_gain: F64 = 0.0,
  earlier_hiss: F64 = 0.0,
  // How far the vocal folds are through their cycle, from 0 to 1.
  phase: F64 = 0.0,
  is_odd_cycle: Bool = false,
  smoothed: F64 = 0.0,
}

pub fn Voice.new(speaker: Speaker, seed: Int) -> Voice {
  var tract = List.filled(speaker.formant_count, Resonator {})

  // The formants above the third hardly move. They're those of a plain tube.
  for i in 3..tract.size {
    tract[i].tune((F64(i) + 0.5) * 1000.0 * speaker.scale, 70.0 * F64(i))
  }

  Voice { speaker, noise: Noise(seed), tract }
}

pub fn Voice.shape_mouth(edit self, shape: Shape, is_breathy: Bool) {
  // An open glottis damps the first formant.
  @tract[0].tune(shape.f1, if is_breathy { 200.0 } else { 75.0 * @speaker.scale })
  @tract[1].tune(shape.f2, 90.0 * @speaker.scale)
  @tract[2].tune(shape.f3, 130.0 * @speaker.scale)
}

pub fn Voice.narrow_at(edit self, place: Place) {
  @hisser.tune(place.hiss * @speaker.scale.sqrt(), place.hiss_width)
  @hiss_gain = place.loudness * 0.25 * (1.0 + @hisser.c).sqrt() / @hisser.gain
}

// Makes the next sample. In a creaky voice every other pulse is weak, which halves the pitch.
pub fn Voice.next(edit self, pose: Pose, pitch: F64, is_creaky: Bool) -> F64 {
  strength = if is_creaky and @is_odd_cycle { 0.2 } else { 1.0 }
  source = pose.voice * strength * @pulse(pitch / rate)
    + (pose.breath * 0.09 + pose.voice * 0.008) * @noise.next()

  // Real sources are weaker toward the top of the spectrum.
  @smoothed = source + 0.9 * @smoothed
  var sound = @smoothed
  for edit resonator in @tract { sound = resonator.pass(sound) }
  sound + pose.hiss * @hiss()
}

// Each cycle has one click, as the folds snap shut. It's shared between two samples, since the
// cycle isn't a whole number of them.
fn Voice.pulse(edit self, step: F64) -> F64 {
  @phase += step
  if @phase >= 1.0 { @phase -= 1.0 }
  if @phase - step < 0.5 <= @phase { @is_odd_cycle = not @is_odd_cycle }
  distance = min(@phase, 1.0 - @phase) / step

  // Taking away the average keeps the sound centered on zero.
  step - max(1.0 - distance, 0.0)
}

fn Voice.hiss(edit self) -> F64 {
  noise = @noise.next()
  change = noise - @earlier_hiss
  @earlier_hiss = noise
  @hiss_gain * @hisser.pass(change)
}
