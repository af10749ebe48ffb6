import math { tau }
import ../speech/span { seconds }
import ../speech/voice { Noise }

// Forty milliseconds of a tone whose second harmonic is louder than its first.
fn buzz(pitch: F64, volume: F64) -> List<F64> {
  List.filled_by(640, i => {
    angle = tau * pitch * seconds(i)
    volume * (0.3 * angle.sin() + 0.5 * (2.0 * angle).sin() + 0.2 * (3.0 * angle).sin())
  })
}

test "a buzz's pitch is found to within half a percent" {
  pitch = F64(each(60, 85, 110, 147, 200, 263, 330, 420))
  expect pitch_of(buzz(pitch, 0.5)) is some(found) and found.is_near(pitch, pitch * 0.005)
}

test "silence has no pitch, and nor has a hum that's too faint to be a voice" {
  expect pitch_of(List.filled(640, 0.0)) is none
  expect pitch_of(buzz(120.0, 0.002)) is none
}

test "silence ends 50 dB under full scale" {
  expect is_silent(List.filled(640, 0.0031)) and is_silent(List.filled(640, -0.0031))
  expect not is_silent(List.filled(640, 0.0032))
}

test "noise has no pitch" (seed: u16) {
  var noise = Noise(seed)
  expect pitch_of(List.filled_by(640, _ => noise.next())) is none
}

test "a scrap of sound has no pitch" {
  expect pitch_of(buzz(200.0, 0.5)[..each(0, 1, 13, 50)]) is none
}
