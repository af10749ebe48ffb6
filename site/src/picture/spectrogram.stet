// The picture of frequencies over time, in which darker is louder. It's only for looking at, and
// no measurement is read from it.
import math { pi }
import ../speech/span { sample_rate, samples_per_ms }
import ./fourier { Transform }
import ./viewport { Viewport }

pub const top_hertz = 5000
pub const columns = 1000

// A short window shows each pulse of the voice, and a long one shows each harmonic. No window can
// show both. `black_db` is the level that's drawn in solid ink.
pub table Sharpness | label: Str        | window_ms: Size | transform_size: Size | black_db: F64 {
  timing            | "Sharp timing"    | 6               | 256                  | -30.0
  frequency         | "Sharp frequency" | 40              | 1024                 | -34.0
}

pub fn Sharpness.rows(self) -> Size { @transform_size * top_hertz / sample_rate }

// Anything this much quieter than black is left as paper.
const range_db = 44.0

const paper = [252.0, 249.0, 241.0]
const ink = [24.0, 22.0, 34.0]

// Four bytes for each pixel, a row at a time from the top, as a canvas takes them.
pub fn pixels(samples: [F64], viewport: Viewport, sharpness: Sharpness) -> List<u8> {
  rows = sharpness.rows()
  taper = hann(sharpness.window_ms * samples_per_ms)
  var transform = Transform(sharpness.transform_size)
  var image = List.filled(4 * rows * columns, u8(255))
  for column in 0..columns {
    at = viewport.moment_at((F64(column) + 0.5) / F64(columns))
    transform.load(excerpt(samples, at, taper))
    for row in 0..rows {
      // A row reaches from one bin's frequency to the next one's.
      decibels = 10.0 * (transform.power(row) + transform.power(row + 1) + 1e-20).log10()
      darkness = (1.0 + (decibels - sharpness.black_db) / range_db).clamp(0.0, 1.0)
      paint(edit image, (rows - 1 - row) * columns + column, darkness * darkness)
    }
  }

  image
}

fn paint(edit image: List<u8>, pixel: Size, darkness: F64) {
  for channel in 0..3 {
    level = paper[channel] + (ink[channel] - paper[channel]) * darkness
    image[4 * pixel + channel] = u8(level.to_int_clamped(0, 255))
  }
}

// A smooth hump whose weights add up to 1.
fn hann(size: Size) -> List<F64> {
  List.filled_by(size, i => (pi * F64(i) / F64(size)).sin().powi(2) * 2.0 / F64(size))
}

// The high frequencies are lifted, as is usual, so that the upper formants show.
fn excerpt(samples: [F64], middle: Int, taper: [F64]) -> List<F64> {
  start = middle - taper.size / 2
  List.filled_by(taper.size, i => {
    at = start + i
    if 1 <= at < samples.size { taper[i] * (samples[at] - 0.8 * samples[at - 1]) } else { 0.0 }
  })
}
