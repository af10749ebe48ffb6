// Means and standard deviations, in whole hertz. They use only integers, so a half is exact.
import ../analysis/reading { Hertz }

pub fn rounded_mean(values: [Hertz]) -> Int? {
  // It's the nearest whole number, and a half goes up.
  claim (result is none) == values.is_empty()
  claim if result is some(mean) {
    (2 * mean - 1) * values.size <= 2 * total(values) < (2 * mean + 1) * values.size
  }

  if values.is_empty() { return none }
  (2 * total(values) + values.size) / (2 * values.size)
}

// The variance is `scatter / (n * (n - 1))`, and the SD is its root.
pub fn rounded_sd(values: [Hertz]) -> Int? {
  spec divisor = values.size * (values.size - 1)
  claim (result is none) == (values.size < 2)
  claim if result is some(sd) {
    (sd == 0 or (2 * sd - 1) * (2 * sd - 1) * divisor <= 4 * scatter(values))
      and 4 * scatter(values) < (2 * sd + 1) * (2 * sd + 1) * divisor
  }

  if values.size < 2 { return none }
  twice = (4 * scatter(values) / (values.size * (values.size - 1))).isqrt()
  (twice + 1) / 2
}

fn total(values: [Hertz]) -> Int { values.sum(value => Int(value)) }

// The sum of the squared distances from the mean, times the number of values.
fn scatter(values: [Hertz]) -> Int {
  values.size * values.sum(value => value * value) - total(values) * total(values)
}

test rounded_mean {
  []              => none
  [396, 397]      => 397
  [396, 396, 397] => 396
}

test rounded_sd {
  []                   => none
  [305]                => none
  [305, 305]           => 0
  [100, 120]           => 14
  [100, 100, 100, 101] => 1  // It's just 0.5.
  [100, 100, 100, 105] => 3  // It's just 2.5.
  [1, 8000]            => 5656
}
