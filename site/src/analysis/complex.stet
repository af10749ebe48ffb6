// Complex numbers, and the roots of a polynomial.
import math { tau }

pub data Complex { re: F64, im: F64 = 0.0 }

pub fn polar(radius: F64, angle: F64) -> Complex {
  Complex { re: radius * angle.cos(), im: radius * angle.sin() }
}

pub fn Complex.norm(self) -> F64 { @re * @re + @im * @im }

pub fn Complex.angle(self) -> F64 { @im.atan2(@re) }

fn Complex.minus(self, other: Complex) -> Complex {
  Complex { re: @re - other.re, im: @im - other.im }
}

fn Complex.times(self, other: Complex) -> Complex {
  Complex { re: @re * other.re - @im * other.im, im: @re * other.im + @im * other.re }
}

fn Complex.over(self, other: Complex) -> Complex {
  norm = other.norm()
  Complex {
    re: (@re * other.re + @im * other.im) / norm,
    im: (@im * other.re - @re * other.im) / norm,
  }
}

// The coefficients run from the highest power down.
pub fn evaluate(coefficients: [F64], x: Complex) -> Complex {
  var re = 0.0, im = 0.0
  for coefficient in coefficients {
    next_re = re * x.re - im * x.im + coefficient
    im = re * x.im + im * x.re
    re = next_re
  }

  Complex { re, im }
}

// Finds all the roots at once, by Durand and Kerner's method. The first coefficient has to be 1,
// and the first guesses suit roots near the unit circle.
pub fn roots(coefficients: [F64]) -> List<Complex> {
  count = coefficients.size - 1
  var guesses = List.filled_by(count, i => polar(0.95, tau * (F64(i) + 0.3) / F64(count)))
  for _ in 0..100 {
    var largest_step = 0.0
    for i in 0..count {
      step = evaluate(coefficients, guesses[i]).over(distance_product(guesses, i))
      guesses[i] = guesses[i].minus(step)
      largest_step = max(largest_step, step.norm())
    }

    if largest_step < 1e-12 { break }
  }

  guesses
}

fn distance_product(guesses: [Complex], from: Size) -> Complex {
  var product = Complex { re: 1.0 }
  for i, other in guesses {
    if i != from { product = product.times(guesses[from].minus(other)) }
  }

  product
}

test "the roots of (x - 0.5)(x² + 0.81) are 0.5 and ±0.9i" {
  found = roots([1.0, -0.5, 0.81, -0.405])
  for root in [Complex { re: 0.5 }, Complex { re: 0.0, im: 0.9 }, Complex { re: 0.0, im: -0.9 }] {
    expect found.count(guess => guess.minus(root).norm() < 1e-12) == 1
  }
}
