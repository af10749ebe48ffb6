// The spectrum of the measuring window, and the smooth curve that the tracker fits to it.
import math { tau }
import ../analysis/complex
import ../analysis/formants { FormantCount }
import ../speech/span { sample_rate }
import ./fourier { Transform }
import ./spectrogram { top_hertz }

const transform_size = 1024
const range_db = 50.0

// Both are SVG paths in a box that's 100 wide, with loudness to the right. Its height is the
// spectrogram's, in hertz down from the top.
pub data Slice { spectrum: Text, curve: Text }

pub fn slice_of(samples: [F64], count: FormantCount) -> Slice {
  bins = transform_size * top_hertz / sample_rate + 1
  var transform = Transform(transform_size)
  transform.load(formants.brightened_and_tapered(samples))
  spectrum = List.filled_by(bins, bin => transform.power(bin))

  filter = formants.fit(samples, count)
  curve = List.filled_by(bins, bin => {
    frequency = complex.polar(1.0, tau * F64(bin) / F64(transform_size))
    filter.error / complex.evaluate(filter.coefficients, frequency).norm()
  })

  loudest = (spectrum + curve).max() else panic("there are bins")
  Slice {
    spectrum: "M0,{top_hertz} {points(spectrum, loudest)} 0,0Z",
    curve: "M{points(curve, loudest)}",
  }
}

fn points(powers: [F64], loudest: F64) -> Text {
  pairs = List.filled_by(powers.size, bin => {
    level = max(1.0 + 10.0 * (powers[bin] / loudest).log10() / range_db, 0.0)
    "{(100.0 * level).to_fixed(1)},{top_hertz - bin * sample_rate / transform_size}"
  })

  pairs.join(" ")
}
