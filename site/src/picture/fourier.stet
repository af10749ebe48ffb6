// The fast Fourier transform, which splits a piece of sound into its frequencies.
import math { tau }

// A picture needs a thousand transforms of one size, so they share these tables and buffers.
pub type Transform {
  cosines: List<F64>,
  sines: List<F64>,
  bit_reversed: List<Int>,
  re: List<F64>,
  im: List<F64>,
}

// The size has to be a power of two.
pub fn Transform.new(size: Size) -> Transform {
  var bit_reversed: List<Int> = [0]
  while bit_reversed.size < size {
    bit_reversed = bit_reversed.map(i => 2 * i) + bit_reversed.map(i => 2 * i + 1)
  }

  Transform {
    cosines: List.filled_by(size / 2, i => (tau * F64(i) / F64(size)).cos()),
    sines: List.filled_by(size / 2, i => (tau * F64(i) / F64(size)).sin()),
    bit_reversed,
    re: List.filled(size, 0.0),
    im: List.filled(size, 0.0),
  }
}

// Analyzes the samples, as if zeros followed them up to the transform's size.
pub fn Transform.load(edit self, samples: [F64]) {
  @re.fill(0.0)
  @im.fill(0.0)
  for i, sample in samples { @re[@bit_reversed[i]] = sample }

  var half = 1
  while half < @re.size {
    merge(edit @re, edit @im, @cosines, @sines, half)
    half *= 2
  }
}

// The power at `bin` cycles in the transform's size.
pub fn Transform.power(self, bin: Size) -> F64 { @re[bin] * @re[bin] + @im[bin] * @im[bin] }

// Joins each two neighboring transforms of `half` samples into one.
fn merge(edit re: List<F64>, edit im: List<F64>, cosines: [F64], sines: [F64], half: Size) {
  stride = cosines.size / half
  for k in 0..half {
    cosine = cosines[k * stride]
    sine = sines[k * stride]
    for even in k..re.size by 2 * half {
      odd = even + half
      turned_re = re[odd] * cosine + im[odd] * sine
      turned_im = im[odd] * cosine - re[odd] * sine
      re[odd] = re[even] - turned_re
      im[odd] = im[even] - turned_im
      re[even] += turned_re
      im[even] += turned_im
    }
  }
}

test "it agrees with the transform's definition" (bytes: [i8; 13]) {
  samples = bytes.map(byte => F64(byte))
  var transform = Transform(16)
  transform.load(samples)
  for bin in 0..16 {
    var re = 0.0, im = 0.0
    for i, sample in samples {
      re += sample * (tau * F64(bin * i) / 16.0).cos()
      im += sample * (tau * F64(bin * i) / 16.0).sin()
    }

    expect transform.power(bin).is_near(re * re + im * im, 1e-6)
  }
}
