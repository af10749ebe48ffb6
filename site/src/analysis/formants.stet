// Finds a sound's resonances by linear prediction: it fits a filter with a given number of
// resonances to the sound, and reads their frequencies from the filter's poles.
import math { pi, tau }
import ../speech/span { sample_rate }
import ./complex

// How many resonances to fit between 0 and 8 kHz.
pub type FormantCount = Int where 3 <= it <= 12

// A pole that's wider than this, in hertz, describes the slope of the spectrum and not a peak.
const widest_formant = 1000.0
const lowest_formant = 150.0

// Returns the resonances in hertz, from the lowest up.
pub fn formants_of(samples: [F64], count: FormantCount) -> List<F64> {
  var found = List<F64>()
  for pole in complex.roots(fit(samples, count).coefficients) {
    frequency = pole.angle() / tau * F64(sample_rate)
    bandwidth = -pole.norm().ln() / tau * F64(sample_rate)
    if lowest_formant < frequency < F64(sample_rate / 2) - lowest_formant
        and bandwidth < widest_formant {
      found.push(frequency)
    }
  }

  found.sorted()
}

// `error` is the energy that the filter doesn't predict.
pub data Filter { coefficients: List<F64>, error: F64 }

// Levinson and Durbin's recursion, which adds a pole at a time. A resonance takes two, and
// two more are left over for the slope of the spectrum.
pub fn fit(samples: [F64], count: FormantCount) -> Filter {
  poles = 2 * count + 2
  shaped = brightened_and_tapered(samples)
  likeness = List.filled_by(poles + 1, delay => autocorrelation(shaped, delay))
  var filter = Filter { coefficients: [1.0], error: likeness[0] + 1e-12 }
  for order in 1..=poles {
    var leftover = 0.0
    for i, coefficient in filter.coefficients { leftover += coefficient * likeness[order - i] }
    reflection = -leftover / filter.error
    padded = filter.coefficients + [0.0]
    filter = Filter {
      coefficients: List.filled_by(order + 1, i => padded[i] + reflection * padded[order - i]),
      error: filter.error * (1.0 - reflection * reflection),
    }
  }

  filter
}

// Lifts the high frequencies, which a voice makes weakly, and fades the ends with a Hann window.
pub fn brightened_and_tapered(samples: [F64]) -> List<F64> {
  List.filled_by(samples.size, i => {
    fade = (pi * F64(i) / F64(samples.size)).sin()
    (samples[i] - 0.94 * samples[max(i - 1, 0)]) * fade * fade
  })
}

fn autocorrelation(samples: [F64], delay: Size) -> F64 {
  var sum = 0.0
  for i in delay..samples.size { sum += samples[i] * samples[i - delay] }
  sum
}
