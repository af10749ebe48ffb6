// Puts the speakers on one scale, by how far each formant is from the middle of their own vowels.
import ../analysis/reading { nearest_hertz }
import ../speech/phones { Speaker, Vowel }
import ./counting { Judged }
import ./spread
import ./vowel_space { Position, Spot }

// The mean and the SD of a speaker's ten vowel means, in hertz.
pub data Norm { mean: Position, sd: Position }

pub type Obstacle = lacks(List<Vowel>) | no_spread

pub type Outcome = ready(Norm) | blocked(Obstacle)

pub fn outcome(judged: [Judged], speaker: Speaker) -> Outcome {
  // The vowels that it names as missing are just those that have no counted measurement.
  claim every vowel: Vowel {
    counting.counted(judged, speaker, vowel).is_empty()
      == (result is :blocked(:lacks(named)) and named.has(vowel))
  }

  outcome_for(groups(judged, speaker))
}

// The speaker's counted measurements of each vowel, in order.
fn groups(judged: [Judged], speaker: Speaker) -> List<List<Judged>> {
  Vowel.all.map(vowel => counting.counted(judged, speaker, vowel))
}

fn outcome_for(by_vowel: [List<Judged>]) -> Outcome {
  missing = Vowel.all.filter(vowel => by_vowel[Int(vowel)].is_empty())
  if not missing.is_empty() { return :blocked(:lacks(missing)) }
  means = by_vowel.map(counted => mean_of(counted))

  // The means are compared, since rounding can give ten equal ones an SD that's just above zero.
  if means.all(mean => mean.f1 == means[0].f1) or means.all(mean => mean.f2 == means[0].f2) {
    return :blocked(:no_spread)
  }

  :ready(Norm { mean: spread.mean(means), sd: spread.sd(means) })
}

fn mean_of(counted: [Judged]) -> Position {
  spread.mean(counted.map(one => one.token.spot().position()))
}

pub fn Outcome.norm(self) -> Norm? {
  if self is :ready(norm) { norm } else { none }
}

pub fn Norm.z(self, spot: Spot) -> Position {
  Position { f1: (F64(spot.f1) - @mean.f1) / @sd.f1, f2: (F64(spot.f2) - @mean.f2) / @sd.f2 }
}

// Far enough out, z-scores stand for no frequency that a voice could have.
pub fn Norm.spot_at(self, z: Position) -> Spot? {
  Spot {
    f1: try nearest_hertz(@mean.f1 + z.f1 * @sd.f1),
    f2: try nearest_hertz(@mean.f2 + z.f2 * @sd.f2),
  }
}

pub fn z_text(z: F64) -> Text {
  text = z.to_fixed(2)
  if text == "-0.00" { "0.00" } else { text }
}

// Neither another speaker's measurements nor a left-out one can change a speaker's z-scores.
pub proof fn uses_only_own_counted(one: [Judged], other: [Judged], speaker: Speaker) {
  require every vowel: Vowel {
    identical(counting.counted(one, speaker, vowel), counting.counted(other, speaker, vowel))
  }

  claim if outcome(one, speaker) returns first {
    if outcome(other, speaker) returns second { identical(first, second) }
  }
}
