// The picture of frequencies over time, in which darker is louder. It's only for looking at, and
// no measurement is read from it.
import math { pi }
import ../speech/span { sample_rate, samples_per_ms }
import ./fourier { Transform }
import ./viewport { Viewport }

pub const top_hertz = 5000

// A short window shows each pulse of the voice, and a long one shows each harmonic. No window can
// show both. `black_db` is the level that's drawn in solid ink.
pub table Sharpness | label: Str | window_ms: Size | transform_size: Size | columns: Size
    | black_db: F64 {
  timing    | "Sharp timing"    | 6  | 256  | 1200 | -30.0
  frequency | "Sharp frequency" | 40 | 1024 | 500  | -34.0
}

pub fn Sharpness.rows(self) -> Size { @transform_size * top_hertz / sample_rate }

// Anything this much quieter than black is left as paper.
const range_db = 44.0

// Half of the recording is pauses, which are fainter than this and aren't worth transforming.
const faintest = 0.0005

// Four bytes for each pixel, a row at a time from the top, as a canvas takes them. The pixels are
// all black, and their opacity shows the loudness.
pub fn pixels(samples: [F64], viewport: Viewport, sharpness: Sharpness) -> List<u8> {
  (rows, columns) = (sharpness.rows(), sharpness.columns)
  taper = hann(sharpness.window_ms * samples_per_ms)
  var transform = Transform(sharpness.transform_size)
  var image = List.filled(4 * rows * columns, u8(0))
  for column in 0..columns {
    at = viewport.moment_at((F64(column) + 0.5) / F64(columns))
    piece = excerpt(samples, at, taper)
    if piece.sum(sample => sample.abs()) < faintest { continue }
    transform.load(piece)
    for row in 0..rows {
      // A row reaches from one bin's frequency to the next one's.
      decibels = 10.0 * (transform.power(row) + transform.power(row + 1) + 1e-20).log10()
      darkness = (1.0 + (decibels - sharpness.black_db) / range_db).clamp(0.0, 1.0)
      pixel = (rows - 1 - row) * columns + column
      image[4 * pixel + 3] = u8((235.0 * darkness * darkness).to_int_clamped(0, 255))
    }
  }

  image
}

// A smooth hump whose weights add up to 1.
fn hann(size: Size) -> List<F64> {
  List.filled_by(size, i => (pi * F64(i) / F64(size)).sin().powi(2) * 2.0 / F64(size))
}

// The high frequencies are lifted, as is usual, so that the upper formants show.
fn excerpt(samples: [F64], middle: Int, taper: [F64]) -> List<F64> {
  start = middle - taper.size / 2
  List.filled_by(taper.size, i => {
    at = start + i
    if 1 <= at < samples.size { taper[i] * (samples[at] - 0.8 * samples[at - 1]) } else { 0.0 }
  })
}
