// Finds the pitch of a short piece of sound, by how well it matches a delayed copy of itself
// (McLeod and Wyvill, 2005).
import ../speech/span { sample_rate }

const lowest_pitch = 50
const highest_pitch = 450

// The search runs on every second sample, which is four times quicker.
const search_rate = sample_rate / 2

// Below this mean square, which is 50 dB under full scale, a sound counts as silence.
const silence = 0.00001

// A match of 1 is a perfect repeat. Noise stays well under this.
const least_match = 0.75

// Returns the pitch in hertz, or none for silence, for noise and for too few samples.
pub fn pitch_of(samples: [F64]) -> F64? {
  if is_silent(samples) { return none }
  period = try best_period(matches_by_delay(muffled(samples)))
  F64(search_rate) / period
}

pub fn is_silent(samples: [F64]) -> Bool {
  claim if (every sample in samples { sample == 0.0 }) { result }

  var energy = 0.0
  for sample in samples { energy += sample * sample }
  energy <= silence * F64(samples.size)
}

// Halves the rate, and takes off the upper formants, whose ringing could pass for a period.
fn muffled(samples: [F64]) -> List<F64> {
  var low = List<F64>()
  for end in 12..samples.size by 2 {
    var sum = 0.0
    for i in 0..12 { sum += samples[end - i] * F64(min(i + 1, 12 - i)) }
    low.push(sum)
  }

  low
}

fn matches_by_delay(samples: [F64]) -> List<F64> {
  longest = min(search_rate / lowest_pitch, samples.size * 2 / 3)
  List.filled_by(longest, delay => match_at(samples, delay))
}

// How alike the sound and its delayed copy are, from -1 to 1.
fn match_at(samples: [F64], delay: Size) -> F64 {
  var product = 0.0, energy = 1e-12
  for i in delay..samples.size {
    now = samples[i]
    earlier = samples[i - delay]
    product += now * earlier
    energy += now * now + earlier * earlier
  }

  2.0 * product / energy
}

// Every multiple of the period matches too, so this takes the first peak that's nearly the best.
fn best_period(matches: [F64]) -> F64? {
  var peaks = List<Int>()
  for delay in search_rate / highest_pitch..matches.size - 1 {
    here = matches[delay]
    if here > matches[delay - 1] and here >= matches[delay + 1] { peaks.push(delay) }
  }

  best = try peaks.map(delay => matches[delay]).max()
  if best < least_match { return none }
  peak = try peaks.first_where(delay => matches[delay] >= 0.93 * best)

  // The true period is at the top of the parabola through the peak and its neighbors.
  (before, top, after) = (matches[peak - 1], matches[peak], matches[peak + 1])
  F64(peak) + 0.5 * (before - after) / (before - 2.0 * top + after)
}
