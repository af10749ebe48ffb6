import ../speech/poses
import ../speech/script
import ../speech/synthesis

// A 100 Hz sawtooth in a tube whose echo comes back upside down after a millisecond, so that it
// resonates at 500 Hz, 1,500 Hz and so on. This shares no code with the synthesizer.
fn buzzing_tube() -> List<F64> {
  var sound = List<F64>()
  for i in 0..1280 {
    echo = if i < 16 { 0.0 } else { sound[i - 16] }
    sound.push(F64(i % 160) / 160.0 - 0.5 - 0.75 * echo)
  }

  sound[640..]
}

test "the resonances of a plain tube are found" {
  found = formants_of(buzzing_tube(), 8)
  expect found.size == 8
  for i, frequency in found { expect frequency.is_near(500.0 + 1000.0 * F64(i), 15.0) }
}

test "silence has no formants" { expect formants_of(List.filled(640, 0.0), 8).is_empty() }

test "in every plain vowel, the formants are those that the synthesizer was given" {
  samples = synthesis.recording()
  for word in script.words.filter(word => word.delivery == :plain) {
    middle = word.nucleus.middle()
    found = formants_of(samples[middle - 320..middle + 320], word.speaker.formant_count)
    given = poses.target(word)

    // Linear prediction pulls a formant toward the nearest harmonic, so it's less exact for a
    // higher voice.
    tolerance = word.speaker.pitch * 0.3
    expect found[0].is_near(given.f1, tolerance)
    expect found[1].is_near(given.f2, tolerance)
    expect found[2].is_near(given.f3, tolerance)
  }
}
